// Picks the question to ask, from the gains of them all. They come as a row for each field, in
// order of preference, with none for a question that doesn't divide the examples.

import ./evidence { Gain }

// Gains this close count as equal, since rounding can part two that are equal on paper.
const equal_within_bits = 1e-9

pub data Winner { field: Size, at: Size, gain: Gain, rival_gain: F64 }

// Returns the earliest of the best questions, or none if no question has a gain.
pub fn winner_of(gains: [List<Gain?>]) -> Winner? {
  claim if result is some(winner) { winner.wins_among(gains) }

  // Each question is measured against the best of all. Against its own field's best, the allowance
  // for equal gains would be given twice.
  var tops = gains.map(row => highest(row))
  most = try highest(tops)
  (field, _) = first_equal_to(tops, most)
  (at, gain) = first_equal_to(gains[field], most)
  prove every lesser: Gain { is_equal_to_best(lesser, gains) == (most <= lesser + 1e-9) }
  prove every earlier in 0..field {
    every entry in gains[earlier] {
      if entry is some(lesser) { most > lesser + 1e-9 }
    }
  } by {
    if entry is some(lesser) and tops[earlier] is some(top) { allowance_keeps_order(lesser, top) }
  }

  tops[field] = none
  Winner { field, at, gain, rival_gain: highest(tops) else 0.0 }
}

fn highest(gains: [Gain?]) -> Gain? {
  claim result is none or any other in gains { identical(other, result) }

  claim every other in gains {
    if other is some(gain) { result is some(most) and gain <= most }
  }

  var most: Gain? = none
  for other in gains {
    gain = other else continue
    if most is some(leader) and leader >= gain { continue }
    most = gain
  }

  most
}

// Returns the first of these gains that counts as equal to the highest, with its position.
fn first_equal_to(gains: [Gain?], most: Gain) -> (Size, Gain) {
  claim result.0 < gains.size and identical(gains[result.0], some(result.1))
  claim most <= result.1 + 1e-9
  claim every earlier in 0..result.0 {
    if gains[earlier] is some(gain) { most > gain + 1e-9 }
  }

  for at, other in gains {
    if other is some(gain) and most <= gain + equal_within_bits { return (at, gain) }
  }

  panic("one of these gains counts as the highest")
}

// Whether it's the first of the best, and its rival's gain is the highest in any other row.
pub spec fn Winner.wins_among(self, gains: [List<Gain?>]) -> Bool {
  is_first = every field, row in gains {
    every at, entry in row {
      if (field < @field or (field == @field and at < @at)) and entry is some(earlier) {
        not is_equal_to_best(earlier, gains)
      }
    }
  }

  has_rival = any field, row in gains {
    field != @field and any entry in row { entry is some(gain) and gain == @rival_gain }
  }

  @field < gains.size
    and @at < gains[@field].size
    and identical(gains[@field][@at], some(@gain))
    and is_equal_to_best(@gain, gains)
    and is_first
    and (has_rival or @rival_gain == 0.0)
    and every field, row in gains { field == @field or are_at_most(row, @rival_gain) }
}

pub spec fn is_equal_to_best(gain: F64, gains: [List<Gain?>]) -> Bool {
  every row in gains { are_at_most(row, gain + 1e-9) }
}

pub spec fn are_at_most(row: [Gain?], most: F64) -> Bool {
  every entry in row {
    if entry is some(gain) { gain <= most }
  }
}

proof fn allowance_keeps_order(lesser: Gain, greater: Gain) {
  claim if lesser <= greater { lesser + 1e-9 <= greater + 1e-9 }
}
