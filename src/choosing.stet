// Finds the best question that a leaf's tallies can score, and its best rival.

part of tallies

// A question, with the examples that answer it each way, by label.
pub data Split { question: Question, yes: List<Size>, no: List<Size>, evidence: Evidence }

type Candidate { question: Question, yes: List<Size>, gain: Gain }

// Returns the split that these tallies justify, if they justify one yet.
pub fn Tallies.justified_split(self, doubt: Probability, tie_limit: Bits) -> Split? {
  claim if result is some(split) { @justifies(split, doubt, tie_limit) }

  if labels_seen(@counts) < 2 { return none }
  split = try @best_split(doubt)
  if split.evidence.is_enough(tie_limit) { split } else { none }
}

fn Tallies.bound(self, doubt: Probability) -> F64 {
  bound(@counts.sum(), labels_seen(@counts), doubt)
}

// Returns none if no question divides the examples. Among equals, the first field's wins.
fn Tallies.best_split(self, doubt: Probability) -> Split? {
  claim if result is some(split) { @is_divided_by(split) }
  claim if result is some(split) { @is_won_by(split.question, split.evidence) }
  claim if result is some(split) { identical(split.evidence.bound, @bound(doubt)) }

  var candidates = List<Candidate>()
  for field in 0..@fields.size {
    invariant every later, candidate in candidates {
      candidate.question.field < field and @is_scored(candidate) and every earlier in 0..later {
        candidates[earlier].question.field < candidate.question.field
      }
    }

    invariant every done in 0..field {
      @has_no_gain(done) or any candidate in candidates { candidate.question.field == done }
    }

    if @best_about(field) is some(candidate) { candidates.push(candidate) }
  }

  spec all = candidates
  winner = try candidates.find_max_by(candidate => candidate.gain)
  best = candidates.remove(winner)
  evidence = Evidence {
    gain: best.gain,
    rival_gain: candidates.max_by(rival => rival.gain)?.gain else 0.0,
    bound: @bound(doubt),
  }

  prove every candidate in all { candidate.gain <= best.gain }
  prove every candidate in candidates { candidate.gain <= evidence.rival_gain }
  prove every at, candidate in all { at == winner or candidate.gain <= evidence.rival_gain }

  prove every candidate in all {
    @gains_at_most(candidate.question.field, best.gain)
      and (candidate.question.field == best.question.field
        or @gains_at_most(candidate.question.field, evidence.rival_gain))
  }

  prove every field in 0..@fields.size {
    @gains_at_most(field, best.gain)
      and (field == best.question.field or @gains_at_most(field, evidence.rival_gain))
  }

  no = List.filled_by(@counts.size, label => Size(@counts[label] - best.yes[label]))
  Split { question: best.question, yes: best.yes, no, evidence }
}

// Whether a candidate's counts and gain are its question's, and its field has no better one.
spec fn Tallies.is_scored(self, candidate: Candidate) -> Bool {
  candidate.yes == @passing(candidate.question)
    and candidate.yes.sum() > 0
    and candidate.yes.sum() != @counts.sum()
    and @gain_of(candidate.question) == candidate.gain
    and @gains_at_most(candidate.question.field, candidate.gain)
}

spec fn Tallies.has_no_gain(self, field: Size) -> Bool {
  every at: Size { @gain_at(field, at) is none }
}

fn Tallies.best_about(self, field: Size) -> Candidate? {
  claim if result is some(found) {
    found.question.field == field and @is_scored(found)
  } else {
    @has_no_gain(field)
  }

  var best: Candidate? = none, yes = zeros(@counts.size)
  for at in 0..@fields[field].test_count() {
    invariant if @fields[field] is :numeric(histogram) { histogram.counts_bins(at, yes) }
    invariant if best is some(leader) {
      leader.question.field == field
        and leader.yes == @passing(leader.question)
        and leader.yes.sum() > 0
        and leader.yes.sum() != @counts.sum()
        and @gain_of(leader.question) == leader.gain
    }

    invariant every done in 0..at {
      if @gain_at(field, done) is some(tried) { best is some(leader) and tried <= leader.gain }
    }

    test = @fields[field].next_test(at, edit yes)
    prove yes == @passing(Question { field, test })
    prove if @fields[field] is :numeric(histogram) {
      yes == @passing(Question { field, test: :at_most(histogram.bins.items()[at].high) })
    }

    prove identical(@gain_at(field, at), @gain_of(Question { field, test }))
    gain = information_gain(@counts, yes) else continue
    if best is some(leader) and leader.gain >= gain { continue }
    best = Candidate { question: Question { field, test }, yes, gain }
  }

  best
}

fn FieldTally.test_count(self) -> Size {
  match self {
    :numeric(histogram) => histogram.gap_count()
    :categorical(rows) => rows.row_count
  }
}

// Returns a test, and turns the previous test's counts of the examples that pass into this one's.
fn FieldTally.next_test(self, at: Size, edit yes: [Size]) -> Test {
  match self {
    :numeric(histogram) => :at_most(histogram.next_threshold(at, edit yes))
    :categorical(rows) => {
      yes.copy_from(rows.row(at))
      :equals(at)
    }
  }
}
