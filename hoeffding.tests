import random

import ./tests/helpers/short_of_memory {
  contested, for_batches, learn_batches_until, learn_rainy_day, nodes_at_the_end,
  with_the_rainy_leaf_suspended,
}
import ./tests/helpers/streams { day, sailing }

// Whether each leaf is active, by its number.
pub fn activity(tree: Tree) -> List<Bool> { tree.leaves.map(leaf => leaf.is_active()) }

pub fn tallied_by_leaf(tree: Tree) -> List<Int> { tree.leaves.map(leaf => Int(leaf.tallied)) }

pub fn total_votes(tree: Tree) -> Int { tree.leaves.sum(leaf => leaf.votes.sum()) }

pub fn place_of(tree: Tree, values: [Value]) -> Place fails BadExample {
  tree.shape.find(tree.schema.read(values))
}

// The field that a branch asks about, and its cut or its category's position.
pub fn question_at(tree: Tree, node: Size) -> (Size, F64) {
  :branch(question, _, _) = tree.shape.nodes[node] else panic("the leaf that split is a branch")
  match question.test {
    :at_most(cut) => (question.field, cut)
    :equals(category) => (question.field, F64(category))
  }
}

pub fn are_equal_but_for_tallies(first: Tree, second: Tree) -> Bool {
  first.suspended() == second.suspended()
}

// All that a tree holds besides its tallies and when they began.
fn Tree.suspended(self) -> Tree {
  var tree = copy self
  for edit leaf in tree.leaves {
    leaf.suspend()
    leaf.activate(@schema, @options.bins, 0)
    leaf.suspend()
  }

  tree
}

test "a new tree has no prediction and no accuracy" {
  tree = sailing()
  expect tree.predict(day(5.0, "clear")) is none and tree.accuracy() is none
}

test "a tree tells its fields, categories and labels, in order" {
  tree = sailing()
  expect tree.fields() == [Field.numeric("wind"), Field.categorical("sky", ["clear", "rain"])]
  expect tree.labels() == ["sail", "stay"]
}

test "the default options are those in the README" {
  expect sailing().options == Options {
    doubt: 1e-7,
    tie_limit: 0.05,
    check_every: 200,
    bins: 32,
    max_nodes: 10_000,
    max_tally_bytes: 32 * 1024 * 1024,
  }
}

test "an example is tested before it's learned" {
  var tree = sailing()
  expect tree.learn(day(5.0, "clear"), "stay") is none
  expect tree.learn(day(5.0, "clear"), "sail")
    == Prediction { label: "stay", votes: 1, examples: 1 }
  expect tree.accuracy() == 0.0

  // The labels are level now, so the one that was declared first wins.
  expect tree.learn(day(5.0, "clear"), "sail")?.label == "sail"
  expect tree.correct == 1 and tree.examples == 3 and tree.accuracy() == 1.0 / 3.0
  expect tree.predict(day(5.0, "clear"))?.confidence() == 2.0 / 3.0
}

test "a refused example changes nothing" {
  var tree = sailing()
  _ = tree.learn(day(5.0, "clear"), "sail")
  before = tree
  expect tree.learn(day(5.0, "clear"), "swim") fails :unknown_label("swim")
  expect tree.learn(day(5.0, "fog"), "sail") fails :unknown_category("sky", "fog")
  expect tree.learn(day(F64.nan(), "rain"), "sail") fails :not_finite("wind")
  expect tree.predict([]) fails :wrong_size(2, 0)
  expect tree == before
}

// Teaches that a day is for sailing if it's clear and the wind is from 5 to 25, but gives the wrong
// label with a chance of `noise`.
fn Tree.learn_days(edit self, count: Size, noise: F64 = 0.0, seed: Int = 1) {
  var rng = random.new(seed)
  for _ in 0..count {
    wind = 40.0 * rng.float()
    is_clear = rng.chance(0.7)
    sails = (is_clear and 5.0 <= wind <= 25.0) != rng.chance(noise)
    _ = @learn(
      day(wind, if is_clear { "clear" } else { "rain" }),
      if sails { "sail" } else { "stay" },
    )
  }
}

test "it learns a rule about a number and a category, despite noise" {
  var tree = sailing()
  tree.learn_days(30_000, noise: 0.1)
  expect tree.predict(day(each(6.0, 15.0, 24.0), "clear"))?.label == "sail"
  expect tree.predict(day(4.0, "clear"))?.label == "stay"
  expect tree.predict(day(26.0, "clear"))?.label == "stay"
  expect tree.predict(day(15.0, "rain"))?.label == "stay"
  expect tree.accuracy() is some(accuracy) and 0.87 < accuracy < 0.91
}

test "a leaf splits at its first check, and its children predict from its counts" {
  var tree = sailing()
  for n in 0..200 {
    expect tree.node_count() == 1
    _ = tree.learn(
      day(5.0, if n % 4 == 0 { "rain" } else { "clear" }),
      if n % 4 == 0 { "stay" } else { "sail" },
    )
  }

  expect tree.node_count() == 3
  expect tree.predict(day(5.0, "rain")) == Prediction { label: "stay", votes: 50, examples: 50 }
  expect tree.predict(day(5.0, "clear")) == Prediction { label: "sail", votes: 150, examples: 150 }
}

test "a leaf waits for its check, however far off that is" {
  check_every = each(201, 70_000)
  var tree = sailing(Options { check_every })
  for n in 0..check_every {
    expect tree.node_count() == 1
    _ = tree.learn(day(F64(n % 2), "rain"), if n % 2 == 0 { "sail" } else { "stay" })
  }

  expect tree.node_count() == 3
}

test "a tree of many fields and labels finds the one field that matters" {
  (telling, labels) = (each(0, 6, 11), List.filled_by(12, n => "{n}"))
  var tree = Tree(labels.map(name => Field.numeric(name)), labels), rng = random.new(1)
  for _ in 0..8000 {
    numbers = List.filled_by(12, _ => rng.below(12))
    _ = tree.learn(numbers.map(number => Value.number(F64(number))), labels[numbers[telling]])
  }

  expect tree.rules().map(rule => rule.prediction.label) == labels
  expect tree.rules().all(rule => rule.conditions.map(one => one.field) == [labels[telling]])
}

test "a tie at no gain splits too, so two fields that only matter together are learned" {
  var tree = sailing()
  for n in 0..4000 {
    is_windy = n % 2 == 0
    is_clear = n % 4 < 2
    values = day(if is_windy { 30.0 } else { 10.0 }, if is_clear { "clear" } else { "rain" })
    _ = tree.learn(values, if is_windy == is_clear { "sail" } else { "stay" })
  }

  expect tree.node_count() == 7
  expect tree.predict(day(30.0, "clear"))?.confidence() == 1.0
}

// Makes a tree that splits once, after this many examples, whatever they are.
fn splitting_after(examples: Positive, take fields: List<Field>) -> Tree {
  options = Options { doubt: 0.5, tie_limit: 100.0, check_every: examples, max_nodes: 3 }
  Tree(fields, ["a", "b"], options)
}

test "of two fields that gain nothing, the first is asked about" {
  var tree = splitting_after(125, [Field.numeric("x"), Field.numeric("z")])
  for x in [0.0, 0.0, 0.0, 0.0, 1.0] {
    for z in [0.0, 0.0, 1.0, 1.0, 1.0] {
      for label in ["a", "a", "a", "a", "b"] { _ = tree.learn([:number(x), :number(z)], label) }
    }
  }

  expect tree.predict([:number(0.0), :number(0.0)])
    == Prediction { label: "a", votes: 80, examples: 100 }
}

// Teaches one field's three values 25, 25 and 75 times, each with the label b one time in five.
// Returns the prediction for the first value.
fn first_of_three(take field: Field, values: [Value]) -> Prediction? {
  var tree = splitting_after(125, [field])
  for at, times in [25, 25, 75] {
    for n in 0..times {
      _ = tree.learn(values[at..=at], if n % 5 == 4 { "b" } else { "a" })
    }
  }

  tree.predict(values[..1])
}

test "of two cuts that gain nothing, the lower is asked about" {
  expect first_of_three(Field.numeric("x"), [:number(0.0), :number(1.0), :number(2.0)])
    == Prediction { label: "a", votes: 20, examples: 25 }
}

test "of three categories that gain nothing, the first that was declared is asked about" {
  field = Field.categorical("x", ["p", "q", "r"])
  expect first_of_three(field, [:category("p"), :category("q"), :category("r")])
    == Prediction { label: "a", votes: 20, examples: 25 }
}

test "a stream of one label never splits" {
  var tree = sailing(Options { check_every: 1, tie_limit: 100.0 })
  for n in 0..1000 { _ = tree.learn(day(F64(n), "rain"), "stay") }
  expect tree.node_count() == 1 and tree.correct == 999
}

test "the tree fills its node budget, and then goes on counting" {
  max_nodes = each(1..=8)
  var tree = sailing(Options { max_nodes, check_every: 10, tie_limit: 100.0 })
  tree.learn_days(1000, noise: 0.3)
  expect tree.node_count() == if max_nodes % 2 == 1 { max_nodes } else { max_nodes - 1 }
  expect tree.examples == 1000 and tree.active_leaves() == 0
}

test "a tree with memory for one leaf's tallies still learns the rule" {
  var tree = sailing(Options { max_tally_bytes: sailing().leaf_bytes })
  tree.learn_days(30_000, noise: 0.1)
  expect tree.active_leaves() == 1 and tree.leaf_count() >= 4
  expect tree.accuracy() is some(accuracy) and accuracy > 0.87
}

// A machine is mostly idle, with a load of 0 and a label that's down to chance. When it's working,
// its load decides the label. At each of the `strays`, it reports some small load while it's idle.
fn machine(strays: [Int], seed: Int) -> Tree {
  var tree = Tree([Field.numeric("load")], ["off", "standby", "smooth", "rough"])
  var rng = random.new(seed)
  tree.set_max_tally_bytes(tree.leaf_bytes)
  for n in 0..30_000 {
    if strays.has(n) { _ = tree.learn([:number(F64(n) / 1e6)], "off") }
    if rng.chance(0.7) {
      _ = tree.learn([:number(0.0)], if rng.chance(0.6) { "off" } else { "standby" })
    } else {
      load = rng.between(1, 8)
      _ = tree.learn([:number(F64(load))], label_under(load))
    }
  }

  tree
}

fn label_under(load: Int) -> Str {
  if (load - 1) % 4 < 2 { "smooth" } else { "rough" }
}

fn Tree.knows_the_machine(self) -> Bool {
  List
    .filled_by(8, n => n + 1)
    .all(load => @predict([:number(F64(load))])?.label == label_under(load))
}

test "one stray example doesn't stop a tree that's short of memory from learning" {
  expect machine([], 1).knows_the_machine()
  expect machine([1500], 1).knows_the_machine()
}

test "nor do a few, whenever they come" {
  seed = each(0..24)
  var rng = random.new(seed)
  strays = List.filled_by(rng.between(1, 4), _ => rng.below(4000))
  expect machine(strays, seed).knows_the_machine()
}

test "a suspended leaf that starts to make mistakes resumes at the next review" {
  var tree = with_the_rainy_leaf_suspended()

  // The rainy leaf is suspended, so it can't split, however plainly the wind now matters.
  for n in 0..1000 {
    expect activity(tree) == [true, false]
    learn_rainy_day(edit tree, n)
  }

  expect activity(tree) == [false, true] and tree.node_count() == 3
}

test "in a larger tree it waits for twice the node count, and does so again and again" {
  nodes = each(499, 501, 2001)
  var tree = sailing(Options { check_every: 8, tie_limit: 100.0, bins: 4 }), seed = 0
  while tree.node_count() < nodes {
    seed += 1
    tree.learn_days(1, noise: 0.5, seed: seed)
  }

  // No leaf splits from here on, since each one is left alone as soon as it's active.
  tree.set_max_tally_bytes(tree.leaf_bytes)

  // The second leaf makes four times the first one's mistakes, so that it takes its place.
  for (wind, period) in [(-100.0, 8), (100.0, 2)] {
    leaf = tree.shape.find(tree.schema.read(day(wind, "rain"))).leaf
    for n in 0..max(1000, 2 * nodes) {
      expect not tree.leaves[leaf].is_active()
      _ = tree.learn(day(wind + F64(n % 2), "rain"), if n % period == 0 { "sail" } else { "stay" })
    }

    expect tree.leaves[leaf].is_active() and tree.node_count() == nodes
  }
}

fn accuracy_in_batches(batch: Int, room: Size) -> F64? {
  var tree = for_batches(room)
  learn_batches_until(edit tree, 400_000, batch)
  tree.accuracy()
}

test "examples in batches don't stop a tree that's short of memory from learning" {
  expect accuracy_in_batches(each(500, 1000, 2000), 4) is some(accuracy) and accuracy > 0.88
}

test "nor one with room for all its leaves" {
  expect accuracy_in_batches(1000, 100) is some(accuracy) and 0.925 < accuracy < 0.935
}

test "leaves of about equal promise all get to split, whatever the length of their shifts" {
  var rng = random.new(each(0..24))
  sites = List.filled_by(rng.between(2, 4), n => "s{n}")
  (shift, room) = (rng.between(300, 1500), rng.between(1, sites.size - 1))
  var tree = Tree(
    [Field.categorical("site", sites), Field.numeric("x")],
    sites + ["fault"],
    Options { check_every: 2000 },
  )

  // Each site gets a leaf of its own, before there are any faults to learn about.
  for n in 0..2000 * sites.size * sites.size {
    site = sites[n % sites.size]
    _ = tree.learn([:category(site), :number(0.0)], site)
  }

  expect tree.leaf_count() == sites.size
  tree.set_max_tally_bytes(room * tree.leaf_bytes)
  for n in 0..60_000 {
    (site, x) = (sites[n / shift % sites.size], rng.below(10))
    _ = tree.learn([:category(site), :number(F64(x))], if x < 3 { "fault" } else { site })
  }

  expect sites.all(site => tree.predict([:category(site), :number(1.0)])?.label == "fault")
}

fn with_room_for_one(take tree: Tree) -> Tree {
  tree.set_max_tally_bytes(tree.leaf_bytes)
  tree
}

test "an active leaf stays against twice its promise, and gives way to more" {
  expect nodes_at_the_end(with_room_for_one(contested(1, 40))) == 5
  expect nodes_at_the_end(with_room_for_one(contested(1, 41))) == 3
}

test "when the budget shrinks, the less promising of two active leaves goes" {
  expect nodes_at_the_end(with_room_for_one(contested(2, 21))) == 3
  expect nodes_at_the_end(with_room_for_one(contested(2, 19))) == 5
}

test "the memory budget can be lowered and raised" {
  var tree = sailing()
  tree.learn_days(5000)
  leaves = tree.leaf_count()
  prediction = tree.predict(day(15.0, "rain"))
  expect leaves >= 4 and tree.active_leaves() == leaves

  tree.set_max_tally_bytes(3 * tree.leaf_bytes - 1)
  expect tree.active_leaves() == 2 and tree.predict(day(15.0, "rain")) == prediction
  tree.set_max_tally_bytes(1 << 20)
  expect tree.active_leaves() == leaves
}

test "a memory budget with no room for one leaf is refused" {
  var tree = sailing()
  before = tree
  expect sailing(Options { max_tally_bytes: tree.leaf_bytes - 1 }) fails BudgetTooSmall { .. }
  expect tree.set_max_tally_bytes(tree.leaf_bytes - 1) fails BudgetTooSmall {
    needed_bytes: tree.leaf_bytes,
  }

  expect tree == before
  expect sailing(Options { bins: 1 << 56 }) fails BudgetTooSmall { .. }
}
