// Decides which leaves may keep tallies, when there isn't memory for them all.

import ./histogram { BinLimit }
import ./leaf { Leaf }
import ./schema { Schema }

// Makes the `capacity` most promising leaves active, and suspends the rest.
pub fn share_out(edit leaves: [Leaf], capacity: Size, schema: Schema, bins: BinLimit, now: Size) {
  claim leaves.count(leaf => leaf.is_active()) <= capacity

  // Suspending a leaf costs it nothing but its tallies.
  claim every at, leaf in leaves {
    leaf.votes == (old leaves)[at].votes and leaf.tallied == (old leaves)[at].tallied
  }

  claim leaves.sum(leaf => leaf.tallied) == (old leaves).sum(leaf => leaf.tallied)

  chosen = most_promising(leaves, capacity, now)

  // Memory is freed before more is taken, so that the budget holds in between too.
  for at in 0..leaves.size {
    if not chosen[at] { leaves[at].suspend() }
  }

  for at in 0..leaves.size {
    if chosen[at] { leaves[at].activate(schema, bins, now) }
  }
}

// Among equals, an active leaf comes first, since suspending it would throw its tallies away.
fn most_promising(leaves: [Leaf], capacity: Size, now: Size) -> List<Bool> {
  claim result.size == leaves.size and result.count(is_chosen => is_chosen) <= capacity

  if leaves.size <= capacity { return List.filled(leaves.size, true) }

  var ranking =
    List.filled_by(leaves.size, at => (-leaves[at].promise(now), not leaves[at].is_active(), at))
  ranking.sort()

  var chosen = List.filled(leaves.size, false)
  for (_, _, at) in ranking[..capacity] { chosen[at] = true }
  chosen
}
