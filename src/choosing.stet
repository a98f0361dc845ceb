// Finds the best question that a leaf's tallies can score, and its best rival.

part of tallies

// A question, with the examples that answer it each way, by label.
pub data Split { question: Question, yes: List<Size>, no: List<Size>, evidence: Evidence }

// Returns the split that these tallies justify, if they justify one yet.
pub fn Tallies.justified_split(self, doubt: Probability, tie_limit: Bits) -> Split? {
  claim if result is some(split) { @justifies(split, doubt, tie_limit) }

  if labels_seen(@counts) < 2 { return none }
  split = try @best_split(doubt)
  if split.evidence.is_enough(tie_limit) { split } else { none }
}

fn Tallies.bound(self, doubt: Probability) -> F64 {
  bound(@counts.sum(), labels_seen(@counts), doubt)
}

// Returns none if no question divides the examples. Among equals, the earliest wins.
fn Tallies.best_split(self, doubt: Probability) -> Split? {
  claim if result is some(split) { @is_divided_by(split) }
  claim if result is some(split) { @is_won_by(split.question, split.evidence) }
  claim if result is some(split) { identical(split.evidence.bound, @bound(doubt)) }

  gains = List.filled_by(@fields.size, field => @gains_about(field))
  winner = try winner_of(gains)
  (question, yes) = @question_at(winner.field, winner.at)
  evidence = Evidence { gain: winner.gain, rival_gain: winner.rival_gain, bound: @bound(doubt) }
  proof @winner_wins(gains, winner, question, evidence)

  no = List.filled_by(@counts.size, label => Size(@counts[label] - yes[label]))
  Split { question, yes, no, evidence }
}

// The gain of each of a field's questions, from the lowest cut or the first category.
fn Tallies.gains_about(self, field: Size) -> List<Gain?> {
  claim result.size == @fields[field].test_count()
  claim @has_gains(field, result)

  // The list is filled in place. Pushing each gain took 2% more instructions with 5,000 categories,
  // most of which have no gain to work out.
  var gains = List<Gain?>.filled(@fields[field].test_count(), none), yes = zeros(@counts.size)
  for at in 0..gains.size {
    invariant if @fields[field] is :numeric(histogram) { histogram.counts_bins(at, yes) }
    invariant gains.size == @fields[field].test_count()
      and every done in 0..at { identical(gains[done], @gain_at(field, done)) }

    @fields[field].count_next(at, edit yes)
    prove match @fields[field] {
      :numeric(histogram) =>
        yes == @passing(Question { field, test: :at_most(histogram.bins.items()[at].high) })
      :categorical(_) => yes == @passing(Question { field, test: :equals(at) })
    }

    gains[at] = information_gain(@counts, yes)
  }

  gains
}

// Returns one of a field's questions, and the examples that answer yes, by label.
fn Tallies.question_at(self, field: Size, at: Size) -> (Question, List<Size>) {
  require at < @fields[field].test_count()

  claim result.0.field == field and result.1 == @passing(result.0)
  claim identical(@gain_of(result.0), @gain_at(field, at))
  claim every other: Size { @comes_before(field, other, result.0) == (other < at) }

  var yes = zeros(@counts.size)
  for next in 0..at + 1 {
    invariant match @fields[field] {
      :numeric(histogram) => histogram.counts_bins(next, yes)
      :categorical(rows) => next == 0
        or every label, count in yes { count == rows.cell(next - 1, label) }
    }

    @fields[field].count_next(next, edit yes)
  }

  test = @fields[field].test_at(at)
  prove yes == @passing(Question { field, test })
  prove if @fields[field] is :numeric(histogram) {
    yes == @passing(Question { field, test: :at_most(histogram.bins.items()[at].high) })
  }

  (Question { field, test }, yes)
}

fn FieldTally.test_count(self) -> Size {
  match self {
    :numeric(histogram) => histogram.gap_count()
    :categorical(rows) => rows.row_count
  }
}

fn FieldTally.test_at(self, at: Size) -> Test {
  match self {
    :numeric(histogram) => :at_most(histogram.threshold(at))
    :categorical(_) => :equals(at)
  }
}

// Turns the previous test's counts of the examples that pass into this one's. It runs for every
// question, and without `inline`, learning with 5,000 categories took 11% more instructions.
inline fn FieldTally.count_next(self, at: Size, edit yes: [Size]) {
  match self {
    :numeric(histogram) => histogram.count_next(at, edit yes)
    :categorical(rows) => rows.copy_row(at, edit yes)
  }
}
