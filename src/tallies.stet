// What a leaf keeps in order to choose a question: how each one would divide the labels.

import ./count_table { CountTable }
import ./counts { count_bytes, labels_seen, zeros }
import ./evidence { Bits, Evidence, Gain, Probability, bound, information_gain }
import ./histogram { BinLimit, Histogram, count_at_most, histogram_bytes }
import ./question { Question, Seen, Test, count_answering }
import ./schema { Kind, Reading, Schema }

// A categorical field has a row of counts by label for each category.
type FieldTally = numeric(Histogram) | categorical(CountTable)

pub type Tallies {
  pub readonly counts: List<Size>,  // All the examples in these tallies, by label.
  fields: List<FieldTally>,
  pub readonly seen: ProofOnly<List<Seen>> = proof_only([]),  // Those examples themselves.
}
  // Every field has counted each of those examples once, under its own value and label.
  claim @seen.all(one => one.label < @counts.size)
  claim every label, count in @counts { count == @seen.count(one => one.label == label) }
  claim every field, tally in @fields { tally.counts_exactly(field, @seen, @counts.size) }

// This leaves out `seen`, which only proofs can read.
pub Tallies is Equal {
  fn equals(self, other: Tallies) -> Bool { @counts == other.counts and @fields == other.fields }
}

spec fn FieldTally.counts_exactly(self, field: Size, seen: [Seen], label_count: Int) -> Bool {
  match self {
    :numeric(histogram) => histogram.rows.label_count == label_count and every high: F64 {
      every label in 0..label_count {
        count_at_most(histogram.seen, high, label)
          == count_answering(seen, Question { field, test: :at_most(high) }, true, label)
      }
    }
    :categorical(rows) => rows.label_count == label_count and every row in 0..rows.row_count {
      every label in 0..label_count {
        rows.count(row, label)
          == count_answering(seen, Question { field, test: :equals(row) }, true, label)
      }
    }
  }
}

// A question, with the examples that answer it each way, by label.
pub data Split { question: Question, yes: List<Size>, no: List<Size>, evidence: Evidence }

type Candidate { question: Question, yes: List<Size>, gain: Gain }

pub fn Tallies.new(schema: Schema, bins: BinLimit) -> Tallies {
  claim result.seen.is_empty() and result.is_made_for(schema, bins)

  label_count = schema.labels.size
  fields = schema.fields.map(field => match field.kind {
    :numeric => FieldTally.numeric(Histogram(bins, label_count))
    :categorical(categories) => FieldTally.categorical(CountTable(categories.size, label_count))
  })

  Tallies { counts: zeros(label_count), fields }
}

// Whether these tallies have a count for each label, and a row for each category or bin.
pub spec fn Tallies.is_made_for(self, schema: Schema, bins: BinLimit) -> Bool {
  @counts.size == schema.labels.size
    and @fields.size == schema.fields.size
    and every at, tally in @fields {
      match schema.fields[at].kind {
        :numeric => tally is :numeric(histogram) and histogram.limit == bins
        :categorical(names) => tally is :categorical(rows) and rows.row_count == names.size
      }
    }
}

// The bytes in these tallies' lists, at 8 for a count and 32 for a bin. A histogram keeps room for
// one bin over its limit.
pub spec fn Tallies.held_bytes(self) -> Int {
  8 * @counts.size + @fields.sum(tally => tally.held_bytes())
}

spec fn FieldTally.held_bytes(self) -> Int {
  match self {
    :numeric(histogram) => 8 * histogram.rows.cells.size + 32 * (histogram.limit + 1)
    :categorical(rows) => 8 * rows.cells.size
  }
}

// What `held_bytes` comes to, for any tallies that are made for this schema.
pub spec fn planned_bytes(schema: Schema, bins: BinLimit) -> Int {
  8 * schema.labels.size
    + schema.fields.sum(field => field_bytes(field.kind, schema.labels.size, bins))
}

spec fn field_bytes(kind: Kind, labels: Int, bins: Int) -> Int {
  match kind {
    :numeric => 8 * ((bins + 1) * labels) + 32 * (bins + 1)
    :categorical(names) => 8 * (names.size * labels)
  }
}

// An allowance for a record and the headers of its lists.
const overhead_bytes = 128

// The most memory that one leaf's tallies take, however many examples they count.
pub fn tallies_bytes(schema: Schema, bins: BinLimit) -> i128 {
  claim 4 * result >= 5 * planned_bytes(schema, bins)

  row_bytes = i128(schema.labels.size) * count_bytes
  var bytes = overhead_bytes + row_bytes
  for field in schema.fields {
    bytes += overhead_bytes + match field.kind {
      :numeric => histogram_bytes(bins, schema.labels.size)
      :categorical(categories) => i128(categories.size) * row_bytes
    }
  }

  // The allocator rounds each list up to one of its own sizes, which adds as much as a quarter.
  bytes + bytes / 4
}

pub fn Tallies.add(edit self, example: [Reading], label: Size) {
  require example.size == @fields.size

  claim identical(@seen, old @seen + [Seen { example, label }])
  claim every schema: Schema {
    every bins: BinLimit {
      if (old self).is_made_for(schema, bins) { @is_made_for(schema, bins) }
    }
  }

  @counts[label] += 1
  for field, reading in example {
    invariant every at, tally in @fields {
      if at < field {
        tally.counts_exactly(at, @seen + [Seen { example, label }], @counts.size)
      } else {
        tally.counts_exactly(at, @seen, @counts.size)
      }
    }

    @fields[field].add(reading, label)
  }

  @seen = proof_only(@seen + [Seen { example, label }])
}

fn FieldTally.add(edit self, reading: Reading, label: Size) {
  match edit self {
    :numeric(histogram) if reading is :number(number) => histogram.add(number, label)
    :categorical(rows) if reading is :category(row) => rows.increment(row, label)
    else => panic("an example is read by the schema that made these tallies")
  }
}

// Returns the split that these tallies justify, if they justify one yet.
pub fn Tallies.justified_split(self, doubt: Probability, tie_limit: Bits) -> Split? {
  claim if result is some(split) { @justifies(split, doubt, tie_limit) }

  if labels_seen(@counts) < 2 { return none }
  split = try @best_split(doubt)
  if split.evidence.is_enough(tie_limit) { split } else { none }
}

// Whether these tallies hold two labels, the split and its evidence are what their examples say,
// and that evidence passes their bound or the tie limit.
pub spec fn Tallies.justifies(self, split: Split, doubt: Probability, tie_limit: Bits) -> Bool {
  found = split.evidence
  @counts.count(count => count != 0) >= 2
    and @is_divided_by(split)
    and @is_won_by(split.question, found)
    and identical(found.bound, @bound(doubt))
    and (found.gain - found.rival_gain > found.bound or found.bound < tie_limit)
}

// Whether each side has the examples that give its answer, and so none is lost or counted twice.
pub spec fn Tallies.is_divided_by(self, split: Split) -> Bool {
  split.yes.size == split.no.size == @counts.size
    and split.yes.sum() > 0
    and split.no.sum() > 0
    and every label, count in @counts {
      split.yes[label] == count_answering(@seen, split.question, true, label)
        and split.no[label] == count_answering(@seen, split.question, false, label)
        and split.yes[label] + split.no[label] == count
    }
}

// Whether the gain is this question's and no other's is higher, and the rival's gain is the highest
// about any other field.
spec fn Tallies.is_won_by(self, question: Question, found: Evidence) -> Bool {
  opaque

  has_rival = any field in 0..@fields.size {
    field != question.field and @has_gain(field, found.rival_gain)
  }

  @gain_of(question) is some(gain)
    and gain == found.gain
    and (has_rival or found.rival_gain == 0.0)
    and every field in 0..@fields.size {
      @gains_at_most(field, found.gain)
        and (field == question.field or @gains_at_most(field, found.rival_gain))
    }
}

spec fn Tallies.has_gain(self, field: Size, wanted: F64) -> Bool {
  any test: Test {
    @gain_of(Question { field, test }) is some(gain) and gain == wanted
  }
}

// Whether no question that these tallies can score about a field gains more than this.
spec fn Tallies.gains_at_most(self, field: Size, most: F64) -> Bool {
  every at: Size {
    if @gain_at(field, at) is some(gain) { gain <= most }
  }
}

// The gain of asking for one of a field's categories, or of cutting it between two of its bins.
spec fn Tallies.gain_at(self, field: Size, at: Size) -> Gain? {
  opaque

  match try @fields.get(field) {
    :numeric(histogram) if at + 1 < histogram.bins.size =>
      @gain_of(Question { field, test: :at_most(histogram.bins[at].high) })
    :categorical(rows) if at < rows.row_count => @gain_of(Question { field, test: :equals(at) })
    else => none
  }
}

// A question's gain, worked out from the examples themselves.
spec fn Tallies.gain_of(self, question: Question) -> Gain? {
  information_gain(@counts, @passing(question))
}

spec fn Tallies.passing(self, question: Question) -> List<Size> {
  range_list(0, @counts.size)
    .map(label => Size.of(count_answering(@seen, question, true, label)) else 0)
}

fn Tallies.bound(self, doubt: Probability) -> F64 {
  bound(@counts.sum(), labels_seen(@counts), doubt)
}

// Returns none if no question divides the examples. Among equals, the first field's wins.
fn Tallies.best_split(self, doubt: Probability) -> Split? {
  claim if result is some(split) { @is_divided_by(split) }
  claim if result is some(split) { @is_won_by(split.question, split.evidence) }
  claim if result is some(split) { identical(split.evidence.bound, @bound(doubt)) }

  var candidates = List<Candidate>()
  for field in 0..@fields.size {
    invariant every later, candidate in candidates {
      candidate.question.field < field and @is_scored(candidate) and every earlier in 0..later {
        candidates[earlier].question.field < candidate.question.field
      }
    }

    invariant every done in 0..field {
      @has_no_gain(done) or any candidate in candidates { candidate.question.field == done }
    }

    if @best_about(field) is some(candidate) { candidates.push(candidate) }
  }

  spec all = candidates
  winner = try candidates.find_max_by(candidate => candidate.gain)
  best = candidates.remove(winner)
  evidence = Evidence {
    gain: best.gain,
    rival_gain: candidates.max_by(rival => rival.gain)?.gain else 0.0,
    bound: @bound(doubt),
  }

  prove every candidate in all { candidate.gain <= best.gain }
  prove every candidate in candidates { candidate.gain <= evidence.rival_gain }
  prove every at, candidate in all { at == winner or candidate.gain <= evidence.rival_gain }

  prove every candidate in all {
    @gains_at_most(candidate.question.field, best.gain)
      and (candidate.question.field == best.question.field
        or @gains_at_most(candidate.question.field, evidence.rival_gain))
  }

  prove every field in 0..@fields.size {
    @gains_at_most(field, best.gain)
      and (field == best.question.field or @gains_at_most(field, evidence.rival_gain))
  }

  no = List.filled_by(@counts.size, label => Size(@counts[label] - best.yes[label]))
  Split { question: best.question, yes: best.yes, no, evidence }
}

// Whether a candidate's counts and gain are its question's, and its field has no better one.
spec fn Tallies.is_scored(self, candidate: Candidate) -> Bool {
  candidate.yes == @passing(candidate.question)
    and candidate.yes.sum() > 0
    and candidate.yes.sum() != @counts.sum()
    and @gain_of(candidate.question) == candidate.gain
    and @gains_at_most(candidate.question.field, candidate.gain)
}

spec fn Tallies.has_no_gain(self, field: Size) -> Bool {
  every at: Size { @gain_at(field, at) is none }
}

fn Tallies.best_about(self, field: Size) -> Candidate? {
  claim if result is some(found) {
    found.question.field == field and @is_scored(found)
  } else {
    @has_no_gain(field)
  }

  var best: Candidate? = none, yes = zeros(@counts.size)
  for at in 0..@fields[field].test_count() {
    invariant if @fields[field] is :numeric(histogram) { histogram.counts_bins(at, yes) }
    invariant if best is some(leader) {
      leader.question.field == field
        and leader.yes == @passing(leader.question)
        and leader.yes.sum() > 0
        and leader.yes.sum() != @counts.sum()
        and @gain_of(leader.question) == leader.gain
    }

    invariant every done in 0..at {
      if @gain_at(field, done) is some(tried) { best is some(leader) and tried <= leader.gain }
    }

    test = @fields[field].next_test(at, edit yes)
    prove yes == @passing(Question { field, test })
    prove if @fields[field] is :numeric(histogram) {
      yes == @passing(Question { field, test: :at_most(histogram.bins[at].high) })
    }

    prove identical(@gain_at(field, at), @gain_of(Question { field, test }))
    gain = information_gain(@counts, yes) else continue
    if best is some(leader) and leader.gain >= gain { continue }
    best = Candidate { question: Question { field, test }, yes, gain }
  }

  best
}

fn FieldTally.test_count(self) -> Size {
  match self {
    :numeric(histogram) => histogram.gap_count()
    :categorical(rows) => rows.row_count
  }
}

// Returns a test, and turns the previous test's counts of the examples that pass into this one's.
fn FieldTally.next_test(self, at: Size, edit yes: [Size]) -> Test {
  match self {
    :numeric(histogram) => :at_most(histogram.next_threshold(at, edit yes))
    :categorical(rows) => {
      yes.copy_from(rows.row(at))
      :equals(at)
    }
  }
}
