// What a leaf keeps in order to choose a question: how each one would divide the labels.

import ./count_table { CountTable }
import ./counts { count_bytes, labels_seen, zeros }
import ./evidence { Bits, Evidence, Probability, bound, information_gain }
import ./histogram { BinLimit, Histogram, count_at_most, histogram_bytes }
import ./question { Question, Seen, Test, count_answering }
import ./schema { Reading, Schema }

// A categorical field has a row of counts by label for each category.
type FieldTally = numeric(Histogram) | categorical(CountTable)

pub type Tallies {
  pub readonly counts: List<Size>,  // All the examples in these tallies, by label.
  fields: List<FieldTally>,
  pub readonly seen: ProofOnly<List<Seen>> = proof_only([]),  // Those examples themselves.
}
  // Every field has counted each of those examples once, under its own value and label.
  claim every label, count in @counts { count == @seen.count(one => one.label == label) }
  claim every field, tally in @fields { tally.counts_exactly(field, @seen, @counts.size) }

// This leaves out `seen`, which only proofs can read.
pub Tallies is Equal {
  fn equals(self, other: Tallies) -> Bool { @counts == other.counts and @fields == other.fields }
}

spec fn FieldTally.counts_exactly(self, field: Size, seen: [Seen], label_count: Int) -> Bool {
  match self {
    :numeric(histogram) => histogram.rows.label_count == label_count and every high: F64 {
      every label in 0..label_count {
        count_at_most(histogram.seen, high, label)
          == count_answering(seen, Question { field, test: :at_most(high) }, true, label)
      }
    }
    :categorical(rows) => rows.label_count == label_count and every row in 0..rows.row_count {
      every label in 0..label_count {
        rows.count(row, label)
          == count_answering(seen, Question { field, test: :equals(row) }, true, label)
      }
    }
  }
}

// A question, with the examples that answer it each way, by label.
pub data Split { question: Question, yes: List<Size>, no: List<Size>, evidence: Evidence }

type Candidate { question: Question, yes: List<Size>, gain: F64 }

pub fn Tallies.new(schema: Schema, bins: BinLimit) -> Tallies {
  claim result.seen.is_empty()

  label_count = schema.labels.size
  fields = schema.fields.map(field => match field.kind {
    :numeric => FieldTally.numeric(Histogram(bins, label_count))
    :categorical(categories) => FieldTally.categorical(CountTable(categories.size, label_count))
  })

  Tallies { counts: zeros(label_count), fields }
}

// An allowance for a record and the headers of its lists.
const overhead_bytes = 128

// The most memory that one leaf's tallies take, however many examples they count.
pub fn tallies_bytes(schema: Schema, bins: BinLimit) -> i128 {
  row_bytes = i128(schema.labels.size) * count_bytes
  var bytes = overhead_bytes + row_bytes
  for field in schema.fields {
    bytes += overhead_bytes + match field.kind {
      :numeric => histogram_bytes(bins, schema.labels.size)
      :categorical(categories) => i128(categories.size) * row_bytes
    }
  }

  // The allocator rounds each list up to one of its own sizes, which adds as much as a quarter.
  bytes + bytes / 4
}

pub fn Tallies.add(edit self, example: [Reading], label: Size) {
  require example.size == @fields.size

  claim identical(@seen, old @seen + [Seen { example, label }])

  @counts[label] += 1
  for field, reading in example {
    invariant every at, tally in @fields {
      if at < field {
        tally.counts_exactly(at, @seen + [Seen { example, label }], @counts.size)
      } else {
        tally.counts_exactly(at, @seen, @counts.size)
      }
    }

    @fields[field].add(reading, label)
  }

  @seen = proof_only(@seen + [Seen { example, label }])
}

fn FieldTally.add(edit self, reading: Reading, label: Size) {
  match edit self {
    :numeric(histogram) if reading is :number(number) => histogram.add(number, label)
    :categorical(rows) if reading is :category(row) => rows.increment(row, label)
    else => panic("an example is read by the schema that made these tallies")
  }
}

// Returns the split that these tallies justify, if they justify one yet.
pub fn Tallies.justified_split(self, doubt: Probability, tie_limit: Bits) -> Split? {
  claim if result is some(split) { @justifies(split.evidence, doubt, tie_limit) }

  if labels_seen(@counts) < 2 { return none }
  split = try @best_split(doubt)
  if split.evidence.is_enough(tie_limit) { split } else { none }
}

// Whether these tallies hold two labels, and the evidence passes their bound or the tie limit.
pub spec fn Tallies.justifies(self, found: Evidence, doubt: Probability, tie_limit: Bits) -> Bool {
  @counts.count(count => count != 0) >= 2
    and identical(found.bound, @bound(doubt))
    and (found.gain - found.rival_gain > found.bound or found.bound < tie_limit)
}

fn Tallies.bound(self, doubt: Probability) -> F64 {
  bound(@counts.sum(), labels_seen(@counts), doubt)
}

// Returns none if no question divides the examples. Among equals, the first field's wins.
fn Tallies.best_split(self, doubt: Probability) -> Split? {
  var candidates = List<Candidate>()
  for field in 0..@fields.size {
    if @best_about(field) is some(candidate) { candidates.push(candidate) }
  }

  best = candidates.remove(try candidates.find_max_by(candidate => candidate.gain))
  evidence = Evidence {
    gain: best.gain,
    rival_gain: candidates.max_by(rival => rival.gain)?.gain else 0.0,
    bound: @bound(doubt),
  }

  no = List.filled_by(@counts.size, label => Size(@counts[label] - best.yes[label]))
  Split { question: best.question, yes: best.yes, no, evidence }
}

fn Tallies.best_about(self, field: Size) -> Candidate? {
  var best: Candidate? = none, yes = zeros(@counts.size)
  for at in 0..@fields[field].test_count() {
    test = @fields[field].next_test(at, edit yes)
    gain = information_gain(@counts, yes) else continue
    if best is some(leader) and leader.gain >= gain { continue }
    best = Candidate { question: Question { field, test }, yes, gain }
  }

  best
}

fn FieldTally.test_count(self) -> Size {
  match self {
    :numeric(histogram) => histogram.gap_count()
    :categorical(rows) => rows.row_count
  }
}

// Returns a test, and turns the previous test's counts of the examples that pass into this one's.
fn FieldTally.next_test(self, at: Size, edit yes: [Size]) -> Test {
  match self {
    :numeric(histogram) => :at_most(histogram.next_threshold(at, edit yes))
    :categorical(rows) => {
      yes.copy_from(rows.row(at))
      :equals(at)
    }
  }
}
