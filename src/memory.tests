import ./schema { Field }

fn one_number() -> Schema { Schema([Field.numeric("x")], ["a", "b"]) }

fn active_after(edit leaves: List<Leaf>, capacity: Size) -> List<Bool> {
  share_out(edit leaves, capacity, one_number(), 4, 1000)
  leaves.map(leaf => leaf.is_active())
}

test "the leaves that make the fewest mistakes are suspended first" {
  var leaves: List<Leaf> = [Leaf([500, 0], 0), Leaf([30, 40], 0), Leaf([400, 10], 0)]
  expect active_after(edit leaves, 3) == [true, true, true]
  expect active_after(edit leaves, 2) == [false, true, true]
  expect active_after(edit leaves, 1) == [false, true, false]
  expect active_after(edit leaves, 0) == [false, false, false]
}

test "a young leaf is judged by its rate of mistakes, and not their number" {
  var leaves: List<Leaf> = [Leaf([300, 50], 0), Leaf([30, 10], 900)]
  expect active_after(edit leaves, 1) == [false, true]
}

test "an active leaf keeps its tallies against up to twice its promise, and loses them to more" {
  var leaves: List<Leaf> = [Leaf([9, 1], 0), Leaf([9, 2], 0)]
  expect active_after(edit leaves, 1) == [false, true]
  leaves[1].tally([:number(1.0)], 0)
  leaves[1].tally([:number(2.0)], 0)
  leaves[0].tally([:number(1.0)], 0)
  leaves[0].tally([:number(2.0)], 1)
  expect active_after(edit leaves, 1) == [false, true] and leaves[1].tallies?.counts == [2, 0]

  // The active leaf has made two mistakes, and these are the other's third and fourth.
  for x in [3.0, 4.0] {
    leaves[0].tally([:number(x)], 1)
    expect active_after(edit leaves, 1) == [false, true] and leaves[1].tallies?.counts == [2, 0]
  }

  leaves[0].tally([:number(5.0)], 1)
  expect active_after(edit leaves, 1) == [true, false] and leaves[0].tallies?.counts == [0, 0]
}

test "a leaf has no promise while its examples are all alike" {
  var leaves: List<Leaf> = [Leaf([50, 50], 0), Leaf([99, 1], 0)]
  for label in 0..2 { leaves[0].tally([:number(1.0)], label) }
  expect active_after(edit leaves, 1) == [false, true]
  leaves[0].tally([:number(2.0)], 0)
  expect active_after(edit leaves, 1) == [true, false]
}

fn active_after_cut(edit leaves: List<Leaf>, capacity: Size) -> List<Bool> {
  cut_back(edit leaves, capacity, 1000)
  leaves.map(leaf => leaf.is_active())
}

test "cutting back suspends the least promising active leaves, and resumes none" {
  var leaves: List<Leaf> = [Leaf([400, 400], 0), Leaf([9, 0], 0), Leaf([9, 2], 0), Leaf([9, 1], 0)]
  for edit leaf in leaves[1..] { leaf.activate(one_number(), 4, 0) }
  leaves[2].tally([:number(1.0)], 0)
  leaves[2].tally([:number(2.0)], 0)

  // The first leaf has by far the most promise, and the second has none.
  expect active_after_cut(edit leaves, 4) == [false, true, true, true]
  expect active_after_cut(edit leaves, 3) == [false, true, true, true]
  expect active_after_cut(edit leaves, 2) == [false, false, true, true]
  expect active_after_cut(edit leaves, 1) == [false, false, true, false]
  expect leaves[2].tallies?.counts == [2, 0]
}
