// What it means for tallies to justify a split. Only claims use this.

part of tallies

// Whether these tallies hold two labels, the split and its evidence are what their examples say,
// and that evidence passes their bound or the tie limit.
pub spec fn Tallies.justifies(self, split: Split, doubt: Probability, tie_limit: Bits) -> Bool {
  found = split.evidence
  @counts.count(count => count != 0) >= 2
    and @is_divided_by(split)
    and @is_won_by(split.question, found)
    and identical(found.bound, @bound(doubt))
    and (found.gain - found.rival_gain > found.bound or found.bound < tie_limit)
}

// Whether each side has the examples that give its answer, and so none is lost or counted twice.
pub spec fn Tallies.is_divided_by(self, split: Split) -> Bool {
  split.yes.size == split.no.size == @counts.size
    and split.yes.sum() > 0
    and split.no.sum() > 0
    and every label, count in @counts {
      split.yes[label] == count_answering(@seen, split.question, true, label)
        and split.no[label] == count_answering(@seen, split.question, false, label)
        and split.yes[label] + split.no[label] == count
    }
}

// Whether the gain is this question's, which is the first of the best, and the rival's gain is the
// highest about any other field.
spec fn Tallies.is_won_by(self, question: Question, found: Evidence) -> Bool {
  opaque

  has_rival = any field in 0..@fields.size {
    field != question.field and @has_gain(field, found.rival_gain)
  }

  @gain_of(question) is some(gain)
    and gain == found.gain
    and @is_among_the_best(gain)
    and @has_no_equal_before(question)
    and (has_rival or found.rival_gain == 0.0)
    and every field in 0..@fields.size {
      field == question.field or @gains_at_most(field, found.rival_gain)
    }
}

// Whether no question gains more than a billionth of a bit above this.
spec fn Tallies.is_among_the_best(self, gain: F64) -> Bool {
  every field in 0..@fields.size { @gains_at_most(field, gain + 1e-9) }
}

// Whether none of the questions that come before this one is among the best.
spec fn Tallies.has_no_equal_before(self, question: Question) -> Bool {
  every field in 0..@fields.size {
    every at: Size {
      if @comes_before(field, at, question) and @gain_at(field, at) is some(gain) {
        not @is_among_the_best(gain)
      }
    }
  }
}

// Questions go by field, and then from the lowest cut or the first category.
spec fn Tallies.comes_before(self, field: Size, at: Size, question: Question) -> Bool {
  if field != question.field { return field < question.field }
  match question.test {
    :equals(category) => at < category
    :at_most(threshold) => @fields.get(field) is some(:numeric(histogram))
      and histogram.bins.items().get(at + 1) is some(above)
      and above.low <= threshold
  }
}

spec fn Tallies.has_gain(self, field: Size, wanted: F64) -> Bool {
  any test: Test {
    @gain_of(Question { field, test }) is some(gain) and gain == wanted
  }
}

// Whether no question that these tallies can score about a field gains more than this.
spec fn Tallies.gains_at_most(self, field: Size, most: F64) -> Bool {
  every at: Size {
    if @gain_at(field, at) is some(gain) { gain <= most }
  }
}

// The gain of asking for one of a field's categories, or of cutting it between two of its bins.
spec fn Tallies.gain_at(self, field: Size, at: Size) -> Gain? {
  opaque

  match try @fields.get(field) {
    :numeric(histogram) if at + 1 < histogram.bins.size =>
      @gain_of(Question { field, test: :at_most(histogram.bins.items()[at].high) })
    :categorical(rows) if at < rows.row_count => @gain_of(Question { field, test: :equals(at) })
    else => none
  }
}

// A question's gain, worked out from the examples themselves.
spec fn Tallies.gain_of(self, question: Question) -> Gain? {
  information_gain(@counts, @passing(question))
}

spec fn Tallies.passing(self, question: Question) -> List<Size> {
  range_list(0, @counts.size)
    .map(label => Size.of(count_answering(@seen, question, true, label)) else 0)
}

// What holds of the winner among these tallies' gains holds of its question.
proof fn Tallies.winner_wins(
  self,
  gains: [List<Gain?>],
  winner: Winner,
  question: Question,
  found: Evidence,
) {
  require gains.size == @fields.size and every field, row in gains { @has_gains(field, row) }
  require winner.wins_among(gains)
  require question.field == winner.field
  require identical(@gain_of(question), @gain_at(winner.field, winner.at))
  require every at: Size {
    @comes_before(winner.field, at, question) == (at < winner.at)
  }

  require identical(found.gain, winner.gain) and identical(found.rival_gain, winner.rival_gain)

  claim @is_won_by(question, found)

  prove every field, row in gains {
    every at, entry in row { identical(entry, @gain_at(field, at)) }
  }

  prove every field, row in gains {
    every most: F64 { @gains_at_most(field, most) == are_at_most(row, most) }
  }

  prove every field, row in gains {
    every entry in row {
      if entry is some(gain) { @has_gain(field, gain) }
    }
  }

  prove every gain: F64 { @is_among_the_best(gain) == is_equal_to_best(gain, gains) }

  // So the first of the best among the gains is the first among the questions.
  prove @has_no_equal_before(question)
}

// Whether these are the gains of all of a field's questions, in order. A proof's list may be of any
// size, so this has to say that each position is a Size.
spec fn Tallies.has_gains(self, field: Size, gains: [Gain?]) -> Bool {
  gains.size <= Size.largest() and every at: Size {
    if at < gains.size {
      identical(gains[at], @gain_at(field, at))
    } else {
      @gain_at(field, at) is none
    }
  }
}
