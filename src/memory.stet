// Decides which leaves may keep tallies, when there isn't memory for them all.

import ./histogram { BinLimit }
import ./leaf { Leaf, Share }
import ./schema { Schema }

// Makes the `capacity` most promising leaves active, and suspends the rest. A leaf that's active
// already is ranked as if its promise were doubled.
pub fn share_out(edit leaves: [Leaf], capacity: Size, schema: Schema, bins: BinLimit, now: Size) {
  claim leaves.count(leaf => leaf.is_active()) == min(capacity, leaves.size)
  claim every kept, active in leaves {
    every dropped, suspended in leaves {
      if active.is_active() and not suspended.is_active() {
        (winner, loser) = ((old leaves)[kept], (old leaves)[dropped])
        may_be_preferred(
          Standing { promise: winner.promise(now), is_active: winner.is_active() },
          Standing { promise: loser.promise(now), is_active: loser.is_active() },
        )
      }
    }
  }

  // However they began, no suspended leaf has more than twice the promise of an active one.
  claim every kept, active in leaves {
    every dropped, suspended in leaves {
      if active.is_active() and not suspended.is_active() {
        (old leaves)[dropped].promise(now) <= 2.0 * (old leaves)[kept].promise(now)
      }
    }
  }

  claim every at, leaf in leaves { leaf.is_kept_from((old leaves)[at]) }
  claim every at, leaf in leaves {
    if (old leaves)[at].is_made_for(schema, bins) { leaf.is_made_for(schema, bins) }
  }

  claim leaves.sum(leaf => leaf.tallied) == (old leaves).sum(leaf => leaf.tallied)

  // Memory is freed before more is taken, so that the budget holds in between too.
  claim before Leaf.suspend(_) { Leaf.activate never called }

  chosen = most_promising(leaves.size, capacity, at => standing_of(leaves[at], now))
  for at in 0..leaves.size {
    if not chosen[at] { leaves[at].suspend() }
  }

  for at in 0..leaves.size {
    if chosen[at] { leaves[at].activate(schema, bins, now) }
  }
}

// Suspends the least promising active leaves, until at most `capacity` are left. Unlike a review,
// it resumes none.
pub fn cut_back(edit leaves: [Leaf], capacity: Size, now: Size) {
  claim leaves.count(leaf => leaf.is_active())
    == min(capacity, (old leaves).count(leaf => leaf.is_active()))
  claim every kept, active in leaves {
    every dropped, was in old leaves {
      if active.is_active() and was.is_active() and not leaves[dropped].is_active() {
        was.promise(now) <= (old leaves)[kept].promise(now)
      }
    }
  }

  claim every at, leaf in leaves {
    was = (old leaves)[at]
    leaf.has_counts_of(was) and (not leaf.is_active() or identical(leaf, was))
  }

  claim leaves.sum(leaf => leaf.tallied) == (old leaves).sum(leaf => leaf.tallied)

  // With no promise, a suspended leaf ranks below every active one.
  standings = leaves.map(leaf => Standing {
    promise: if leaf.is_active() { leaf.promise(now) } else { 0.0 },
    is_active: leaf.is_active(),
  })

  chosen = most_promising(leaves.size, capacity, at => standings[at])
  prove (every at, leaf in leaves {
    if chosen[at] { leaf.is_active() }
  })
    or every at, leaf in leaves {
      if leaf.is_active() { chosen[at] }
    }

  for at in 0..leaves.size {
    invariant leaves.size == old leaves.size and every other, leaf in leaves {
      was = (old leaves)[other]
      if other < at and not chosen[other] {
        not leaf.is_active() and leaf.has_counts_of(was)
      } else {
        identical(leaf, was)
      }
    }

    if not chosen[at] { leaves[at].suspend() }
  }
}

// Which leaves a review would make active, if these were the ones that are active now.
pub fn chosen_if_active(
  leaves: [Leaf],
  are_active: [Bool],
  capacity: Size,
  now: Size,
) -> List<Bool> {
  claim result.size == leaves.size and result.count(is_chosen => is_chosen) <= capacity

  most_promising(leaves.size, capacity, at => Standing {
    promise: leaves[at].promise(now),
    is_active: are_active[at],
  })
}

// All that a review knows about a leaf.
data Standing { promise: Share, is_active: Bool }

fn standing_of(leaf: Leaf, now: Size) -> Standing {
  Standing { promise: leaf.promise(now), is_active: leaf.is_active() }
}

// Whether a review may give the memory to one leaf and not another, as they stood when it began.
spec fn may_be_preferred(kept: Standing, dropped: Standing) -> Bool {
  claim if result { dropped.promise <= 2.0 * kept.promise }

  if kept.is_active == dropped.is_active {
    kept.promise >= dropped.promise
  } else if kept.is_active {
    2.0 * kept.promise >= dropped.promise
  } else {
    kept.promise > 2.0 * dropped.promise
  }
}

// The lowest comes first. Suspending a leaf throws its tallies away, so an active one's promise
// counts double, and it wins a tie. Otherwise leaves of about equal promise could keep replacing
// each other, and none would tally enough to split.
fn Standing.sort_key(self, at: Int) -> (F64, Bool, F64, Int) {
  weighted = if @is_active { 2.0 * @promise } else { @promise }

  // The third part settles no real tie, but the prover doesn't know that doubling is exact.
  (-weighted, not @is_active, -@promise, at)
}

proof fn keys_rank_by_preference(
  first: Standing,
  first_at: Size,
  second: Standing,
  second_at: Size,
) {
  claim if first.sort_key(first_at) <= second.sort_key(second_at) {
    may_be_preferred(first, second)
  }
}

fn most_promising(count: Size, capacity: Size, standing: pure fn(Size) -> Standing) -> List<Bool> {
  claim result.size == count
  claim result.count(is_chosen => is_chosen) == min(capacity, count)
  claim every kept in 0..count {
    every dropped in 0..count {
      if result[kept] and not result[dropped] {
        may_be_preferred(standing(kept), standing(dropped))
      }
    }
  }

  if count <= capacity { return List.filled(count, true) }

  var ranking = List.filled_by(count, at => standing(at).sort_key(at))
  spec unsorted = ranking
  prove every entry in unsorted { not entry.0.is_nan() and not entry.2.is_nan() }
  ranking.sort()
  prove ranking.all_distinct(entry => entry.3)
  prove every entry in ranking {
    0 <= entry.3 < count and identical(entry, standing(entry.3).sort_key(entry.3))
  }

  prove every entry in ranking { not entry.0.is_nan() and not entry.2.is_nan() }
  prove every j in 0..ranking.size {
    every i in 0..j { ranking[i] <= ranking[j] }
  }

  prove every j in 0..ranking.size {
    every i in 0..j {
      may_be_preferred(standing(ranking[i].3), standing(ranking[j].3))
    }
  } by {
    keys_rank_by_preference(
      standing(ranking[i].3),
      ranking[i].3,
      standing(ranking[j].3),
      ranking[j].3,
    )
  }

  var chosen = List.filled(count, false)
  for rank in 0..capacity {
    invariant every place, entry in ranking { chosen[entry.3] == (place < rank) }

    chosen[ranking[rank].3] = true
  }

  chosen
}
