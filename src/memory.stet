// Decides which leaves may keep tallies, when there isn't memory for them all.

import ./histogram { BinLimit }
import ./leaf { Leaf, Share }
import ./schema { Schema }

// Makes the `capacity` most promising leaves active, and suspends the rest. A leaf that's active
// already is ranked as if its promise were doubled.
pub fn share_out(edit leaves: [Leaf], capacity: Size, schema: Schema, bins: BinLimit, now: Size) {
  claim leaves.count(leaf => leaf.is_active()) == min(capacity, leaves.size)
  claim every kept, active in leaves {
    every dropped, suspended in leaves {
      if active.is_active() and not suspended.is_active() {
        (winner, loser) = ((old leaves)[kept], (old leaves)[dropped])
        may_be_preferred(
          Standing { promise: winner.promise(now), is_active: winner.is_active() },
          Standing { promise: loser.promise(now), is_active: loser.is_active() },
        )
      }
    }
  }

  // However they began, no suspended leaf has more than twice the promise of an active one.
  claim every kept, active in leaves {
    every dropped, suspended in leaves {
      if active.is_active() and not suspended.is_active() {
        (old leaves)[dropped].promise(now) <= 2.0 * (old leaves)[kept].promise(now)
      }
    }
  }

  claim every at, leaf in leaves { leaf.is_kept_from((old leaves)[at]) }
  claim every at, leaf in leaves {
    if (old leaves)[at].is_made_for(schema, bins) { leaf.is_made_for(schema, bins) }
  }

  claim leaves.sum(leaf => leaf.tallied) == (old leaves).sum(leaf => leaf.tallied)

  // Memory is freed before more is taken, so that the budget holds in between too.
  claim before Leaf.suspend(_) { Leaf.activate never called }

  chosen = most_promising(leaves.size, capacity, at => standing_of(leaves[at], now))
  for at in 0..leaves.size {
    if not chosen[at] { leaves[at].suspend() }
  }

  for at in 0..leaves.size {
    if chosen[at] { leaves[at].activate(schema, bins, now) }
  }
}

// Suspends the least promising active leaves, until at most `capacity` are left. Unlike a review,
// it resumes none.
pub fn cut_back(edit leaves: [Leaf], capacity: Size, now: Size) {
  claim leaves.count(leaf => leaf.is_active())
    == min(capacity, (old leaves).count(leaf => leaf.is_active()))
  claim every kept, active in leaves {
    every dropped, was in old leaves {
      if active.is_active() and was.is_active() and not leaves[dropped].is_active() {
        was.promise(now) <= (old leaves)[kept].promise(now)
      }
    }
  }

  claim every at, leaf in leaves {
    was = (old leaves)[at]
    leaf.has_counts_of(was) and (not leaf.is_active() or identical(leaf, was))
  }

  claim leaves.sum(leaf => leaf.tallied) == (old leaves).sum(leaf => leaf.tallied)

  active = active_positions(leaves)
  chosen = most_promising(active.size, capacity, nth => standing_of(leaves[active[nth]], now))
  prove every kept in 0..active.size {
    every dropped in 0..active.size {
      if chosen[kept] and not chosen[dropped] {
        leaves[active[dropped]].promise(now) <= leaves[active[kept]].promise(now)
      }
    }
  }

  for nth, at in active {
    invariant leaves.size == old leaves.size and every other, leaf in leaves {
      was = (old leaves)[other]
      leaf.has_counts_of(was) and (not leaf.is_active() or identical(leaf, was))
    }

    invariant leaves.count(leaf => leaf.is_active())
      == active.size - nth + chosen[..nth].count(is_chosen => is_chosen)
    invariant every place, position in active {
      leaves[position].is_active() == (place >= nth or chosen[place])
    }

    if not chosen[nth] { leaves[at].suspend() }
  }
}

fn active_positions(leaves: [Leaf]) -> List<Size> {
  claim result.size == leaves.count(leaf => leaf.is_active())
  claim every nth, at in result {
    at < leaves.size and leaves[at].is_active() and every earlier in 0..nth { result[earlier] < at }
  }

  claim every at, leaf in leaves {
    if leaf.is_active() { result.has(at) }
  }

  var positions = List<Size>()
  for at, leaf in leaves {
    if leaf.is_active() { positions.push(at) }
  }

  positions
}

// Which leaves a review would make active, if these were the ones that are active now.
pub fn chosen_if_active(
  leaves: [Leaf],
  are_active: [Bool],
  capacity: Size,
  now: Size,
) -> List<Bool> {
  claim result.size == leaves.size and result.count(is_chosen => is_chosen) <= capacity

  most_promising(leaves.size, capacity, at => Standing {
    ..standing_of(leaves[at], now),
    is_active: are_active[at],
  })
}

// All that a review knows about a leaf.
data Standing { promise: Share, is_active: Bool }

fn standing_of(leaf: Leaf, now: Size) -> Standing {
  Standing { promise: leaf.promise(now), is_active: leaf.is_active() }
}

// Whether a review may give the memory to one leaf and not another, as they stood when it began.
spec fn may_be_preferred(kept: Standing, dropped: Standing) -> Bool {
  claim if result { dropped.promise <= 2.0 * kept.promise }

  if kept.is_active == dropped.is_active {
    kept.promise >= dropped.promise
  } else if kept.is_active {
    2.0 * kept.promise >= dropped.promise
  } else {
    kept.promise > 2.0 * dropped.promise
  }
}

// Ranks are compared field by field, and the lowest is the first to be given memory.
data Rank {
  minus_weighted: F64,
  is_suspended: Bool,
  // This settles no real tie, but the prover doesn't know that doubling is exact.
  minus_promise: F64,
  at: Int,  // The leaf's position among those that are ranked.
}

Rank is Ordered

spec fn Rank.is_comparable(self) -> Bool {
  not @minus_weighted.is_nan() and not @minus_promise.is_nan()
}

// Suspending a leaf throws its tallies away, so an active one's promise counts double, and it wins
// a tie. Otherwise leaves of about equal promise could keep replacing each other, and none would
// tally enough to split.
fn Standing.rank(self, at: Int) -> Rank {
  weighted = if @is_active { 2.0 * @promise } else { @promise }
  Rank { minus_weighted: -weighted, is_suspended: not @is_active, minus_promise: -@promise, at }
}

proof fn ranks_follow_preference(
  first: Standing,
  first_at: Size,
  second: Standing,
  second_at: Size,
) {
  claim if first.rank(first_at) <= second.rank(second_at) { may_be_preferred(first, second) }
}

fn most_promising(count: Size, capacity: Size, standing: pure fn(Size) -> Standing) -> List<Bool> {
  claim result.size == count
  claim result.count(is_chosen => is_chosen) == min(capacity, count)
  claim every kept in 0..count {
    every dropped in 0..count {
      if result[kept] and not result[dropped] {
        may_be_preferred(standing(kept), standing(dropped))
      }
    }
  }

  if count <= capacity { return List.filled(count, true) }

  var ranking = List.filled_by(count, at => standing(at).rank(at))
  spec unsorted = ranking
  prove every rank in unsorted { rank.is_comparable() }
  ranking.sort()
  prove ranking.all_distinct(rank => rank.at)
  prove every rank in ranking {
    0 <= rank.at < count and identical(rank, standing(rank.at).rank(rank.at))
  }

  prove every rank in ranking { rank.is_comparable() }
  prove every j in 0..ranking.size {
    every i in 0..j { ranking[i] <= ranking[j] }
  }

  prove every j in 0..ranking.size {
    every i in 0..j {
      may_be_preferred(standing(ranking[i].at), standing(ranking[j].at))
    }
  } by {
    ranks_follow_preference(
      standing(ranking[i].at),
      ranking[i].at,
      standing(ranking[j].at),
      ranking[j].at,
    )
  }

  var chosen = List.filled(count, false)
  for taken in 0..capacity {
    invariant every place, rank in ranking { chosen[rank.at] == (place < taken) }

    chosen[ranking[taken].at] = true
  }

  chosen
}
