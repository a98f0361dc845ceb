// Keeping to the memory budget, by suspending leaves and activating them again.

import hoeffding { BudgetTooSmall, Field, Options, Tree, activity, place_of }
import random

import ./helpers/short_of_memory {
  contested, for_batches, learn_batches_until, learn_rainy_day, nodes_at_the_end,
  with_the_rainy_leaf_suspended,
}
import ./helpers/streams { day, learn_days, sail_until, sailing }

test "a tree with memory for one leaf's tallies still learns the rule" {
  var tree = sailing(Options { max_tally_bytes: sailing().leaf_bytes })
  learn_days(edit tree, 30_000, noise: 0.1)
  expect tree.active_leaves() == 1 and tree.leaf_count() >= 4
  expect tree.accuracy() is some(accuracy) and accuracy > 0.87
}

// A machine is mostly idle, with a load of 0 and a label that's down to chance. When it's working,
// its load decides the label. At each of the `strays`, it reports some small load while it's idle.
fn machine(strays: [Int], seed: Int) -> Tree {
  var tree = Tree([Field.numeric("load")], ["off", "standby", "smooth", "rough"])
  var rng = random.new(seed)
  tree.set_max_tally_bytes(tree.leaf_bytes)
  for n in 0..30_000 {
    if strays.has(n) { _ = tree.learn([:number(F64(n) / 1e6)], "off") }
    if rng.chance(0.7) {
      _ = tree.learn([:number(0.0)], if rng.chance(0.6) { "off" } else { "standby" })
    } else {
      load = rng.between(1, 8)
      _ = tree.learn([:number(F64(load))], label_under(load))
    }
  }

  tree
}

fn label_under(load: Int) -> Str {
  if (load - 1) % 4 < 2 { "smooth" } else { "rough" }
}

fn knows_the_machine(tree: Tree) -> Bool {
  List
    .filled_by(8, n => n + 1)
    .all(load => tree.predict([:number(F64(load))])?.label == label_under(load))
}

test "one stray example doesn't stop a tree that's short of memory from learning" {
  expect knows_the_machine(machine([], 1))
  expect knows_the_machine(machine([1500], 1))
}

test "a few stray examples, whenever they come, don't stop a tree that's short of memory" {
  seed = each(0..24)
  var rng = random.new(seed)
  strays = List.filled_by(rng.between(1, 4), _ => rng.below(4000))
  expect knows_the_machine(machine(strays, seed))
}

test "a suspended leaf that starts to make mistakes resumes at the next review" {
  var tree = with_the_rainy_leaf_suspended()

  // The rainy leaf is suspended, so it can't split, however plainly the wind now matters.
  for n in 0..1000 {
    expect activity(tree) == [true, false]
    learn_rainy_day(edit tree, n)
  }

  expect activity(tree) == [false, true] and tree.node_count() == 3
}

test "in a large tree, a suspended leaf waits twice the node count for each review" {
  nodes = each(499, 501, 2001)
  var tree = sailing(Options { check_every: 8, tie_limit: 100.0, bins: 4 }), seed = 0
  while tree.node_count() < nodes {
    seed += 1
    learn_days(edit tree, 1, noise: 0.5, seed: seed)
  }

  // No leaf splits from here on, since each one is left alone as soon as it's active.
  tree.set_max_tally_bytes(tree.leaf_bytes)

  // The second leaf makes four times the first one's mistakes, so that it takes its place.
  for (wind, period) in [(-100.0, 8), (100.0, 2)] {
    leaf = place_of(tree, day(wind, "rain")).leaf
    for n in 0..max(1000, 2 * nodes) {
      expect not activity(tree)[leaf]
      _ = tree.learn(day(wind + F64(n % 2), "rain"), if n % period == 0 { "sail" } else { "stay" })
    }

    expect activity(tree)[leaf] and tree.node_count() == nodes
  }
}

fn accuracy_in_batches(batch: Int, room: Size) -> F64? {
  var tree = for_batches(room)
  learn_batches_until(edit tree, 400_000, batch)
  tree.accuracy()
}

test "examples in batches don't stop a tree that's short of memory from learning" {
  expect accuracy_in_batches(each(500, 1000, 2000), 4) is some(accuracy) and accuracy > 0.88
}

test "examples in batches don't stop a tree with room for all its leaves from learning" {
  expect accuracy_in_batches(1000, 100) is some(accuracy) and 0.925 < accuracy < 0.935
}

test "leaves of about equal promise all get to split, whatever the length of their shifts" {
  var rng = random.new(each(0..24))
  sites = List.filled_by(rng.between(2, 4), n => "s{n}")
  (shift, room) = (rng.between(300, 1500), rng.between(1, sites.size - 1))
  var tree = Tree(
    [Field.categorical("site", sites), Field.numeric("x")],
    sites + ["fault"],
    Options { check_every: 2000 },
  )

  // Each site gets a leaf of its own, before there are any faults to learn about.
  for n in 0..2000 * sites.size * sites.size {
    site = sites[n % sites.size]
    _ = tree.learn([:category(site), :number(0.0)], site)
  }

  expect tree.leaf_count() == sites.size
  tree.set_max_tally_bytes(room * tree.leaf_bytes)
  for n in 0..60_000 {
    (site, x) = (sites[n / shift % sites.size], rng.below(10))
    _ = tree.learn([:category(site), :number(F64(x))], if x < 3 { "fault" } else { site })
  }

  expect sites.all(site => tree.predict([:category(site), :number(1.0)])?.label == "fault")
}

fn with_room_for_one(take tree: Tree) -> Tree {
  tree.set_max_tally_bytes(tree.leaf_bytes)
  tree
}

test "an active leaf stays against twice its promise, and gives way to more" {
  expect nodes_at_the_end(with_room_for_one(contested(1, 40))) == 5
  expect nodes_at_the_end(with_room_for_one(contested(1, 41))) == 3
}

test "when the budget shrinks, the less promising of two active leaves goes" {
  expect nodes_at_the_end(with_room_for_one(contested(2, 21))) == 3
  expect nodes_at_the_end(with_room_for_one(contested(2, 19))) == 5
}

test "the memory budget can be lowered and raised" {
  var tree = sailing()
  learn_days(edit tree, 5000)
  leaves = tree.leaf_count()
  prediction = tree.predict(day(15.0, "rain"))
  expect leaves >= 4 and tree.active_leaves() == leaves

  tree.set_max_tally_bytes(3 * tree.leaf_bytes - 1)
  expect tree.active_leaves() == 2 and tree.predict(day(15.0, "rain")) == prediction
  tree.set_max_tally_bytes(1 << 20)
  expect tree.active_leaves() == leaves
}

test "a memory budget with no room for one leaf is refused" {
  var tree = sailing()
  before = tree
  expect sailing(Options { max_tally_bytes: tree.leaf_bytes - 1 }) fails BudgetTooSmall { .. }
  expect tree.set_max_tally_bytes(tree.leaf_bytes - 1) fails BudgetTooSmall {
    needed_bytes: tree.leaf_bytes,
  }

  expect tree == before
  expect sailing(Options { bins: 1 << 56 }) fails BudgetTooSmall { .. }
}

test "a full tree activates no leaf, but its memory budget still has to hold one" {
  var tree = sailing(Options { max_nodes: 3 })
  sail_until(edit tree, 10_000)
  expect tree.correct == 7163 and tree.active_leaves() == 0

  tree.set_max_tally_bytes(1 << 30)
  expect tree.active_leaves() == 0
  expect tree.set_max_tally_bytes(2520) succeeds
  expect tree.set_max_tally_bytes(2519) fails BudgetTooSmall { needed_bytes: 2520 }
}
