// Changes real saves at random, and puts their check for damage right. Each has to be refused, or
// give a tree that keeps its rules as it goes on learning.

import hoeffding { Field, Options, Tree }
import random

import ./helpers/rule_matching { expect_rules_to_agree }
import ./helpers/save_writer { bits, resealed }
import ./helpers/streams { all_days }

// Every name is a word long, so that all of a save's words are in line.
const skies: List<Text> = ["sunshine", "overcast", "drizzles", "blizzard"]
const labels: List<Text> = ["sets off", "stays in"]
const fields: List<Field> = [Field.numeric("the wind"), Field.categorical("overhead", skies)]

fn learn_noise(edit tree: Tree, edit rng: random.Rng, examples: Int) {
  for _ in 0..examples {
    _ = tree.learn(
      [:number(F64(rng.below(8))), :category(skies[rng.below(4)])],
      labels[rng.below(2)],
    )
    expect tree.node_count() <= tree.options.max_nodes and tree.correct < tree.examples
    expect tree.active_leaves() * tree.leaf_bytes <= tree.options.max_tally_bytes
  }
}

fn tamper(edit save: List<u8>, edit rng: random.Rng) {
  words = save.size / 8
  (at, other) = (8 * rng.between(3, words - 1), 8 * rng.between(3, words - 1))
  was = save.load_le64(at)
  save.store_le64(at, match rng.below(6) {
    0 => was +% 1
    1 => was -% 1
    2 => u64(rng.below(5))
    3 => u64.wrap(bits(F64(rng.below(18) - 2) / 2.0))
    4 => (u64(1) << rng.below(64)) -% u64(rng.below(2))
    else => save.load_le64(other)
  })

  if rng.chance(0.2) { save.store_le64(other, was) }
}

test "a save that's been tampered with is refused, or gives a tree that keeps its rules" {
  var rng = random.new(each(0..12))
  var original = Tree(fields, labels, Options { check_every: 6, tie_limit: 100.0, bins: 3 })
  original.set_max_tally_bytes(4 * original.leaf_bytes)
  learn_noise(edit original, edit rng, 60)

  var accepted = 0
  for _ in 0..400 {
    var save = if rng.chance(0.7) { original.save() } else { original.save_light() }
    for _ in 0..rng.between(1, 2) { tamper(edit save, edit rng) }

    budget: Size? = if rng.chance(0.5) { rng.between(1, 6) * original.leaf_bytes } else { none }
    var tree = Tree.restore(resealed(save), budget) catch _ { continue }
    if tree.fields() != fields or tree.labels() != labels { continue }

    accepted += 1
    learn_noise(edit tree, edit rng, 60)
    expect_rules_to_agree(tree, all_days(List.filled_by(10, n => F64(n - 1)), skies))
    expect Tree.restore(tree.save()).save() == tree.save()
  }

  expect 20 < accepted < 200
}
