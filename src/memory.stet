// Decides which leaves may keep tallies, when there isn't memory for them all.

import ./histogram { BinLimit }
import ./leaf { Leaf }
import ./schema { Schema }

// Makes the `capacity` most promising leaves active, and suspends the rest.
pub fn share_out(edit leaves: [Leaf], capacity: Size, schema: Schema, bins: BinLimit, now: Size) {
  chosen = most_promising(leaves, capacity, now)

  // Memory is freed before more is taken, so that the budget holds in between too.
  for at in 0..leaves.size {
    if not chosen[at] { leaves[at].suspend() }
  }

  for at in 0..leaves.size {
    if chosen[at] { leaves[at].activate(schema, bins, now) }
  }
}

// Among equals, an active leaf comes first, since suspending it would throw its tallies away.
fn most_promising(leaves: [Leaf], capacity: Size, now: Size) -> List<Bool> {
  if leaves.size <= capacity { return List.filled(leaves.size, true) }

  var ranking =
    List.filled_by(leaves.size, at => (-leaves[at].promise(now), not leaves[at].is_active(), at))
  ranking.sort()

  var chosen = List.filled(leaves.size, false)
  for (_, _, at) in ranking[..capacity] { chosen[at] = true }
  chosen
}
