for n in 0..400 { _ = tree.learn([:number(F64(n)), :category("clear")], ["sail", "stay"][n / 100 % 2]) }
Console.print("{tree.predict([:number(1.0), :category("clear")])?.confidence() else 0.0}")
for rule in tree.rules() { Console.print("{rule}") }
Console.print("{tree.accuracy() else 0.0} {tree.correct} {tree.examples}")
Console.print("{tree.node_count()} {tree.leaf_count()} {tree.active_leaves()}")
Console.print("{tree.fields().size} {tree.labels().size}")
tree.add_category("sky", "fog")
tree.set_max_tally_bytes(1 << 20)
Console.print("{tree.save().size} {tree.save_light().size}")
tree = Tree.restore(tree.save())
tree = Tree.restore(tree.save_light(), 1 << 16)
