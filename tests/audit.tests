// Teaches the real tree and the plain one side by side, and checks each of the real one's
// decisions.

import hoeffding { BinLimit, BudgetTooSmall, Field, Options, Prediction, Tree, Value }
import hoeffding { activity, place_of, question_at, tallied_by_leaf }
import random

import ./helpers/plain_tree { Ask, Audit, Example, PlainLeaf }

const colors: List<Text> = ["red", "green", "blue"]
const grades: List<Text> = ["a", "b", "c"]

fn grading(options: Options, color_count: Size = 3) -> Tree {
  Tree(
    [Field.numeric("x"), Field.numeric("y"), Field.categorical("color", colors[..color_count])],
    grades,
    options,
  )
}

// A stream's numbers are one of a few steps, or measurements that outnumber a leaf's bins.
type Numbers = steps | measurements

fn draw_example(
  edit rng: random.Rng,
  numbers: Numbers,
  noise: F64,
  color_count: Size,
) -> (Example, List<Value>) {
  (x, y) = match numbers {
    :steps => (F64(rng.below(5) - 2), F64(rng.below(4)) / 10.0)
    :measurements => (rng.normal(), F64(rng.below(80)) / 200.0)  // The second has repeats.
  }

  color = rng.below(color_count)
  truth = if x < 0.0 { 0 } else if color == 1 { 1 } else if y > 0.15 { 2 } else { 0 }
  label = if rng.chance(noise) { rng.below(3) } else { truth }
  (
    Example { values: [x, y, F64(color)], label },
    [:number(x), :number(y), :category(colors[color])],
  )
}

fn ask_at(tree: Tree, node: Size) -> Ask {
  (field, value) = question_at(tree, node)
  Ask { field, value }
}

fn expect_reviewed(tree: Tree, edit plain: Audit, capacity: Int) {
  is_full = tree.node_count() + 2 > tree.options.max_nodes
  plain.review(activity(tree), if is_full { 0 } else { capacity })
}

// Teaches both trees an example, and returns whether they split.
fn learn_audited(edit tree: Tree, edit plain: Audit, example: Example, values: [Value]) -> Bool {
  at = plain.leaf_of(example)
  votes = plain.leaves[at].votes()
  most = votes.max() else 0
  expected = if most == 0 {
    none
  } else {
    some(Prediction { label: grades[votes.find(most) else 0], votes: most, examples: votes.sum() })
  }

  (nodes, correct, node) = (tree.node_count(), tree.correct, place_of(tree, values).node)
  expect tree.learn(values, grades[example.label]) == expected
  expect tree.correct == correct + Int(expected?.label == grades[example.label])

  plain.learn(example)
  leaf = plain.leaves[at]
  splits = leaf.is_active
    and leaf.tallied.size % tree.options.check_every == 0
    and nodes + 2 <= tree.options.max_nodes
    and leaf.deserves_split(plain.bins, tree.options.doubt, tree.options.tie_limit)

  expect tree.node_count() == nodes + if splits { 2 } else { 0 }
  if splits { plain.split(at, ask_at(tree, node)) }
  splits
}

// The colors that the tree doesn't start with are added along the way.
fn audit_stream(
  edit rng: random.Rng,
  options: Options,
  numbers: Numbers,
  is_saved: Bool = false,
  first_colors: Size = 3,
) {
  noise = [0.0, 0.1, 0.5][rng.below(3)]
  var tree = grading(options, first_colors), plain = Audit { bins: options.bins }
  var capacity = 100, last_review = 0, color_count = first_colors
  expect_reviewed(tree, edit plain, capacity)
  for now in 1..=1500 {
    (example, values) = draw_example(edit rng, numbers, noise, color_count)
    if learn_audited(edit tree, edit plain, example, values) or now == last_review + 1000 {
      expect_reviewed(tree, edit plain, capacity)
      last_review = now
    }

    if rng.chance(0.002) {
      capacity = rng.between(1, 6)
      tree.set_max_tally_bytes(capacity * tree.leaf_bytes)
      expect_reviewed(tree, edit plain, capacity)
      last_review = now
    }

    if color_count < colors.size and rng.chance(0.003) {
      room = tree.options.max_tally_bytes
        / grading(Options { bins: options.bins }, color_count + 1).leaf_bytes
      if room == 0 {
        expect tree.add_category("color", colors[color_count]) fails BudgetTooSmall { .. }
      } else {
        tree.add_category("color", colors[color_count])
        (capacity, color_count) = (room, color_count + 1)
        plain.make_room(activity(tree), capacity)
      }
    }

    // The plain tree hears nothing of a full save.
    if is_saved and rng.chance(0.1) { tree = Tree.restore(tree.save()) }

    if is_saved and rng.chance(0.004) {
      capacity = rng.between(1, 6)
      tree = Tree.restore(tree.save(), capacity * tree.leaf_bytes)
      expect_reviewed(tree, edit plain, capacity)
      last_review = now
    }

    if is_saved and rng.chance(0.002) {
      tree = Tree.restore(tree.save_light())
      for edit leaf in plain.leaves { leaf.is_active = false }
      expect_reviewed(tree, edit plain, capacity)
      last_review = now
    }

    expect activity(tree) == plain.leaves.map(leaf => leaf.is_active)
  }

  expect tallied_by_leaf(tree) == plain.leaves.map(leaf => Int(leaf.own.size))
}

test "each prediction, split and suspension is what the plain tree calls for" {
  var rng = random.new(each(0..40))
  options = Options {
    doubt: [0.5, 0.05, 0.001][rng.below(3)],
    tie_limit: [0.0, 0.2, 0.5][rng.below(3)],
    check_every: rng.between(5, 40),
    max_nodes: rng.between(3, 60),
  }

  audit_stream(edit rng, options, :steps)
}

test "a tree whose leaves have to merge their bins agrees with the plain tree" {
  bins = each(2, 3, 7, 32, 50)
  var rng = random.new(100 * bins + each(0..4))
  options = Options {
    doubt: [0.5, 0.05, 0.001][rng.below(3)],
    tie_limit: [0.0, 0.2, 0.5][rng.below(3)],
    check_every: rng.between(60, 100),
    bins: BinLimit(bins),
  }

  audit_stream(edit rng, options, :measurements)
}

test "a tree that's saved and restored along the way, in every manner, agrees with the plain tree" {
  var rng = random.new(each(0..20))
  options = Options {
    doubt: [0.5, 0.05, 0.001][rng.below(3)],
    tie_limit: [0.0, 0.2, 0.5][rng.below(3)],
    check_every: rng.between(20, 80),
    bins: [2, 3, 7, 32][rng.below(4)],
    max_nodes: rng.between(3, 60),
  }

  audit_stream(edit rng, options, Numbers.all[rng.below(2)], is_saved: true)
}

test "a tree that's given categories, with memory to spare or not, agrees with the plain tree" {
  var rng = random.new(each(0..40))
  options = Options {
    doubt: [0.5, 0.05][rng.below(2)],
    tie_limit: [0.2, 0.5][rng.below(2)],
    check_every: rng.between(10, 60),
    bins: [2, 3, 7, 32][rng.below(4)],
    max_nodes: rng.between(3, 100),
  }

  audit_stream(edit rng, options, Numbers.all[rng.below(2)], rng.chance(0.5), first_colors: 1)
}

// With no extra examples every question gains nothing. With one, the gains run from nothing to some
// billionths of a bit, so that some count as equal and some just don't.
test "the first of the best questions is asked, when all their gains are equal or nearly so" {
  (extra, seed) = (each(0, 1), each(0..30))
  var rng = random.new(seed)
  (size, ratio) = if extra == 0 { (rng.between(10, 60), rng.between(1, 4)) } else { (300, 1) }

  // Each field's three values share out the first label's examples, and the second's in proportion.
  shares = List.filled_by(3, _ => {
    (low, high) = (rng.between(-size / 6, size / 6), rng.between(-size / 6, size / 6))
    [size + low, size - low - high, size + high]
  })

  var examples = List<Example>()
  for label in 0..2 {
    columns = shares.map(counts => [0, 1, 2].flat_map(value => {
      List.filled(if label == 0 { counts[value] } else { ratio * counts[value] + extra }, value)
    }))

    for n in 0..columns[0].size {
      examples.push(Example { values: columns.map(column => F64(column[n])), label })
    }
  }

  var tree = grading(Options { tie_limit: 100.0, check_every: examples.size })
  for example in examples {
    [x, y, color] = example.values else panic("an example has three values")
    name = colors[color.to_int() else panic("a color is a position")]
    _ = tree.learn([:number(x), :number(y), :category(name)], grades[example.label])
  }

  var plain = Audit { bins: tree.options.bins, leaves: [PlainLeaf { tallied: examples }] }
  plain.split(0, ask_at(tree, 0))
}
