// Decides which leaves may keep tallies, when there isn't memory for them all.

import ./histogram { BinLimit }
import ./leaf { Leaf }
import ./schema { Schema }

// Makes the `capacity` most promising leaves active, and suspends the rest.
pub fn share_out(edit leaves: [Leaf], capacity: Size, schema: Schema, bins: BinLimit, now: Size) {
  claim leaves.count(leaf => leaf.is_active()) == min(capacity, leaves.size)
  claim every kept, active in leaves {
    every dropped, suspended in leaves {
      if active.is_active() and not suspended.is_active() {
        may_be_preferred((old leaves)[kept], (old leaves)[dropped], now)
      }
    }
  }

  // However they began, no suspended leaf has more than twice the promise of an active one.
  claim every kept, active in leaves {
    every dropped, suspended in leaves {
      if active.is_active() and not suspended.is_active() {
        (old leaves)[dropped].promise(now) <= 2.0 * (old leaves)[kept].promise(now)
      }
    }
  }

  // Suspending a leaf costs it nothing but its tallies.
  claim every at, leaf in leaves {
    leaf.votes == (old leaves)[at].votes and leaf.tallied == (old leaves)[at].tallied
  }

  // A leaf that stays active keeps its tallies, and one that resumes starts with empty ones.
  claim every at, leaf in leaves {
    if leaf.is_active() { identical(leaf.seen(), (old leaves)[at].seen()) }
  }

  claim every at, leaf in leaves {
    if (old leaves)[at].is_made_for(schema, bins) { leaf.is_made_for(schema, bins) }
  }

  claim leaves.sum(leaf => leaf.tallied) == (old leaves).sum(leaf => leaf.tallied)

  // Memory is freed before more is taken, so that the budget holds in between too.
  claim before Leaf.suspend(_) { Leaf.activate never called }

  chosen = most_promising(leaves, capacity, now)
  for at in 0..leaves.size {
    if not chosen[at] { leaves[at].suspend() }
  }

  for at in 0..leaves.size {
    if chosen[at] { leaves[at].activate(schema, bins, now) }
  }
}

// Whether a review may give the memory to one leaf and not another, as they were when it began.
spec fn may_be_preferred(kept: Leaf, dropped: Leaf, now: Size) -> Bool {
  if kept.is_active() == dropped.is_active() {
    kept.promise(now) >= dropped.promise(now)
  } else if kept.is_active() {
    2.0 * kept.promise(now) >= dropped.promise(now)
  } else {
    kept.promise(now) > 2.0 * dropped.promise(now)
  }
}

// Among equals, an active leaf comes first, since suspending it would throw its tallies away.
fn most_promising(leaves: [Leaf], capacity: Size, now: Size) -> List<Bool> {
  claim result.size == leaves.size
  claim result.count(is_chosen => is_chosen) == min(capacity, leaves.size)
  claim every kept in 0..leaves.size {
    every dropped in 0..leaves.size {
      if result[kept] and not result[dropped] {
        may_be_preferred(leaves[kept], leaves[dropped], now)
      }
    }
  }

  if leaves.size <= capacity { return List.filled(leaves.size, true) }

  var ranking =
    List.filled_by(leaves.size, at => (-leaves[at].promise(now), not leaves[at].is_active(), at))
  spec unsorted = ranking
  ranking.sort()
  prove ranking.all_distinct(entry => entry.2)
  prove every entry in ranking {
    0 <= entry.2 < leaves.size and identical(entry.0, -leaves[entry.2].promise(now))
  }

  prove every entry in ranking { not entry.0.is_nan() }
  prove every j in 0..ranking.size {
    every i in 0..j { ranking[i].0 <= ranking[j].0 }
  }

  prove every at in 0..leaves.size {
    any entry in ranking { entry.2 == at }
  } by {
    prove unsorted[at].2 == at
  }

  var chosen = List.filled(leaves.size, false)
  for rank in 0..capacity {
    invariant chosen.count(is_chosen => is_chosen) == rank
    invariant every place, entry in ranking { chosen[entry.2] == (place < rank) }

    chosen[ranking[rank].2] = true
  }

  chosen
}
