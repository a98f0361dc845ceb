// Saves that pass the check for damage, but describe a tree that breaks its own rules.

import hoeffding { BudgetTooSmall, Field, Options, Tree }

import ./helpers/save_writer { ForgedLeaf, ForgedTallies, Forgery, category, cut, leaf }

// It has split at 5, and its first leaf has had four examples since.
fn just_split() -> Tree {
  fields: List<Field> = [Field.numeric("x"), Field.categorical("sky", ["sun", "fog", "rain"])]
  var tree = Tree(fields, ["a", "b"], Options { bins: 2 })
  for _ in 0..100 {
    _ = tree.learn([:number(0.0), :category("sun")], "a")
    _ = tree.learn([:number(10.0), :category("sun")], "b")
  }

  for (x, sky, label) in [
    (1.0, "fog", "a"),
    (2.0, "sun", "a"),
    (0.0, "sun", "a"),
    (4.0, "rain", "b"),
  ] {
    _ = tree.learn([:number(x), :category(sky)], label)
  }

  tree
}

fn Forgery.light(self) -> Forgery { Forgery { ..self, weight: 0, tallies: [] } }

// It's damaged whatever budget is given, so even if the tallies at fault wouldn't have been kept.
fn expect_full_damaged(forgery: Forgery) {
  expect Tree.restore(forgery.bytes()) fails :damaged
  for budget in [Size(0), just_split().leaf_bytes, 1 << 30] {
    expect Tree.restore(forgery.bytes(), budget) fails :damaged
  }
}

fn expect_damaged(forgery: Forgery) {
  expect_full_damaged(forgery)
  expect Tree.restore(forgery.light().bytes()) fails :damaged
}

test "a save is laid out as its format says" {
  expect just_split().save() == Forgery {}.bytes()
  expect just_split().save_light() == Forgery {}.light().bytes()
}

test "a save in the next format is refused as newer" {
  expect Tree.restore(Forgery { format: 2 }.bytes()) fails :newer_format(2)
}

test "declarations and options that no tree could have are refused" {
  expect_damaged(
    each(
      Forgery { fields: [] },
      Forgery { fields: [("x", []), ("x", ["sun", "fog", "rain"])] },
      Forgery { fields: [("x", []), ("sky", ["sun", "fog", "sun"])] },
      Forgery { labels: ["a", "a"] },
      Forgery { doubt: 1.0 },
      Forgery { doubt: F64.nan() },
      Forgery { tie_limit: -1.0 },
      Forgery { check_every: 0 },
      Forgery { bins: 1 },
      Forgery { bins: 1 << 40 },
      Forgery { max_nodes: 2 },
      Forgery { max_tally_bytes: just_split().leaf_bytes - 1 },
      Forgery { after: [0] },
    )
  )
}

test "a save whose tree's counts don't add up is refused" {
  expect_damaged(
    each(
      Forgery { correct: 205 },
      Forgery { correct: 204 },
      Forgery { correct: -1 },
      Forgery { examples: 205 },
      Forgery { retired: 199 },
      Forgery { next_review: 204 },
      Forgery { next_review: 1205 },
      Forgery { examples: (1 << 56) - 1, retired: (1 << 56) - 5, next_review: 1 << 56 },
    )
  )
}

test "a save whose leaf's counts don't add up is refused" {
  var forgery = Forgery {}
  forgery.leaves[0] = each(
    ForgedLeaf { votes: [104, 1], tallied: 4 },
    ForgedLeaf { votes: [3, 1], tallied: 4 },
    ForgedLeaf { votes: [2, 1], tallied: 4 },
    ForgedLeaf { votes: [1 << 56, 1 << 56], tallied: 4 },
    ForgedLeaf { votes: [103, 1], tallied: 2 },
    ForgedLeaf { votes: [103, 1], tallied: 4, lead: 6 },
    ForgedLeaf { votes: [103, 1], tallied: 4, lead: 1 },
    ForgedLeaf { votes: [103, 1], tallied: 4, since: 101 },
    ForgedLeaf { votes: [103, 1], tallied: 4, since: 205 },
  )

  expect_damaged(forgery)
}

test "a save that has retired examples but has never split is refused" {
  expect_damaged(Forgery { nodes: [leaf(0)], leaves: Forgery {}.leaves[..1] })
}

test "a stated count of a trillion nodes is refused, even if the node budget has room" {
  stated_nodes = 1_000_000_000_000 + each(0, 1)
  expect_damaged(Forgery { stated_nodes, max_nodes: each(10_000, 1 << 56) })
}

// A tree that's just made these nodes, with a vote in each leaf.
fn shaped(take nodes: List<List<Int>>) -> Forgery {
  leaves = List.filled((nodes.size + 1) / 2, ForgedLeaf { votes: [1, 0] })
  tallies = List.filled_by(leaves.size, at => ForgedTallies { leaf: at })
  Forgery { nodes, leaves, tallies, retired: 204 }
}

test "nodes that aren't a tree are refused" {
  (first, second) = (cut(0, 5.0, 1, 2), category(1, 0, 3, 4))
  expect Tree.restore(shaped([first, second, leaf(1), leaf(0), leaf(2)]).bytes()).node_count() == 5
  expect_damaged(
    each(
      shaped([]),
      shaped([cut(0, 5.0, 0, 2), leaf(0), leaf(1)]),
      shaped([cut(0, 5.0, 1, 1), leaf(0), leaf(1)]),
      shaped([cut(0, 5.0, 1, 3), leaf(0), leaf(1)]),
      shaped([first, category(1, 0, 0, 4), leaf(1), leaf(0), leaf(2)]),
      shaped([first, category(1, 0, 2, 4), leaf(1), leaf(0), leaf(2)]),
      shaped([leaf(0), leaf(1), leaf(1)]),
      shaped([first, leaf(0), leaf(0)]),
      shaped([first, leaf(0), leaf(2)]),
      shaped([first, leaf(0), leaf(1), leaf(2)]),
      shaped([first, leaf(0), [3, 1]]),
    )
  )
}

test "a question that doesn't suit the declarations is refused" {
  question = each(
    cut(0, F64.nan(), 1, 2),
    cut(0, F64.infinity(), 1, 2),
    cut(0, -F64.infinity(), 1, 2),
    cut(0, F64.max_value(), 1, 2),
    cut(1, 5.0, 1, 2),
    cut(2, 5.0, 1, 2),
    category(0, 0, 1, 2),
    category(1, 3, 1, 2),
  )

  expect_damaged(shaped([question, leaf(0), leaf(1)]))
}

test "a question that the path to it has already answered is refused" {
  (at_five, is_sun) = (cut(0, 5.0, 1, 2), category(1, 0, 1, 2))
  expect_damaged(
    each(
      shaped([at_five, cut(0, 5.0, 3, 4), leaf(1), leaf(0), leaf(2)]),
      shaped([at_five, cut(0, 6.0, 3, 4), leaf(1), leaf(0), leaf(2)]),
      shaped([at_five, leaf(0), cut(0, 5.0, 3, 4), leaf(1), leaf(2)]),
      shaped([
        at_five,
        leaf(0),
        category(1, 0, 3, 4),
        leaf(1),
        cut(0, 4.0, 5, 6),
        leaf(2),
        leaf(3),
      ]),
      shaped([is_sun, category(1, 1, 3, 4), leaf(1), leaf(0), leaf(2)]),
      shaped([is_sun, leaf(0), category(1, 0, 3, 4), leaf(1), leaf(2)]),
      shaped([
        is_sun,
        leaf(0),
        category(1, 1, 3, 4),
        leaf(1),
        category(1, 2, 5, 6),
        leaf(2),
        leaf(3),
      ]),
    )
  )
}

test "a save may ask the same question on both sides of a branch" {
  nodes = each(
    [cut(0, 5.0, 1, 2), category(1, 0, 3, 4), category(1, 0, 5, 6)],
    [category(1, 0, 1, 2), cut(0, 5.0, 3, 4), cut(0, 5.0, 5, 6)],
  )

  expect Tree.restore(shaped(nodes + [leaf(0), leaf(2), leaf(1), leaf(3)]).bytes()).node_count()
    == 7
}

test "a save has as many active leaves as a review would leave, and names none twice" {
  [first, second] = Forgery {}.tallies else panic("both leaves are active")
  room_for_one = just_split().leaf_bytes
  expect Tree.restore(Forgery { max_tally_bytes: room_for_one, tallies: [second] }.bytes())
      .active_leaves()
    == 1
  expect_full_damaged(
    each(
      Forgery { max_tally_bytes: room_for_one },
      Forgery { max_nodes: 4 },
      Forgery { tallies: [first] },
      Forgery { tallies: [first, first] },
      Forgery { tallies: [first, ForgedTallies { leaf: 2 }] },
      Forgery { weight: 0 },
      Forgery { weight: 2 },
    )
  )
}

test "tallies that their leaf couldn't have are refused" {
  var forgery = Forgery {}
  real = copy forgery.tallies[0]
  [low, high] = real.bins else panic("the leaf has two bins")
  forgery.tallies[0] = each(
    ForgedTallies { ..real, since: 201 },
    ForgedTallies { ..real, since: 99 },
    ForgedTallies { ..real, counts: [2, 2] },
    ForgedTallies { ..real, skies: [[2, 0], [1, 0], [1, 0]] },
    ForgedTallies { ..real, skies: [[5, 0], [-2, 0], [0, 1]] },
    ForgedTallies { ..real, skies: [[2, 0], [1, 1]] },
    ForgedTallies { ..real, skies: [[2, 0], [1, 0], [0, 1], [0, 0]] },
    ForgedTallies { ..real, bins: [low] },
    ForgedTallies { ..real, bins: [high, low] },
    ForgedTallies { ..real, bins: [low, (1.0, 4.0, [1, 1])] },
    ForgedTallies { ..real, bins: [low, (4.0, 2.0, [1, 1])] },
    ForgedTallies { ..real, bins: [low, (2.0, F64.nan(), [1, 1])] },
    ForgedTallies { ..real, bins: [(-F64.infinity(), 1.0, [2, 0]), high] },
    ForgedTallies { ..real, bins: [(0.0, 0.0, [0, 0]), (2.0, 4.0, [3, 1])] },
    ForgedTallies { ..real, bins: [(0.0, 1.0, [1, 0]), (2.0, 4.0, [2, 1])] },
    ForgedTallies { ..real, bins: [(0.0, 4.0, [3, 1])] },
    ForgedTallies { ..real, bins: [(-2.0, -2.0, [1, 0]), (0.0, 0.0, [1, 0]), (2.0, 2.0, [1, 1])] },
    // These agree with themselves, but count more of a label than the leaf has, or more in all.
    ForgedTallies {
      leaf: 0,
      counts: [0, 2],
      bins: [(0.0, 0.0, [0, 2])],
      skies: [[0, 2], [0, 0], [0, 0]],
    },
    ForgedTallies {
      leaf: 0,
      since: 150,
      counts: [5, 0],
      bins: [(0.0, 0.0, [5, 0])],
      skies: [[5, 0], [0, 0], [0, 0]],
    },
  )

  expect_full_damaged(forgery)
}

test "tallies with a value that would have gone to another leaf are refused" {
  expect Tree.restore(Forgery { nodes: [cut(0, 4.0, 1, 2), leaf(0), leaf(1)] }.bytes()).examples
    == 204
  expect_full_damaged(Forgery {
    nodes: each(
      [cut(0, 3.9, 1, 2), leaf(0), leaf(1)],
      [cut(0, 0.0, 1, 2), leaf(1), leaf(0)],
      [category(1, 0, 1, 2), leaf(0), leaf(1)],
      [category(1, 0, 1, 2), leaf(1), leaf(0)],
    ),
  })
}

test "a budget that's given is a ceiling on what a save can ask for" {
  vast = Forgery { bins: 1 << 40, max_tally_bytes: 1 << 56 }.light()
  expect Tree.restore(vast.bytes(), 32 << 20) fails BudgetTooSmall { .. }
}
