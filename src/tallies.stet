// What a leaf keeps in order to choose a question: how each one would divide the labels.

part choosing, justified, saved_tallies, sizing

import ./contest { Winner, are_at_most, is_equal_to_best, winner_of }
import ./count_table { CountTable, Entry, SavedTable, labels_in_order }
import ./counts { labels_seen, zeros }
import ./envelope { BadSave }
import ./evidence { Bits, Evidence, Gain, Probability, bound, information_gain }
import ./histogram { BinLimit, Histogram, Sample, SavedHistogram, count_at_most }
import ./question { Question, Seen, Test, count_answering }
import ./region { Region }
import ./schema { Kind, Reading, Schema }
import ./wire { Reader, Writer, check }

// A categorical field has a row of counts by label for each category.
type FieldTally = numeric(Histogram) | categorical(CountTable)

pub type Tallies {
  pub readonly counts: List<Size>,  // All the examples in these tallies, by label.
  fields: List<FieldTally>,
  pub readonly seen: ProofOnly<List<Seen>> = proof_only([]),  // Those examples themselves.
}
  // Every field has counted each of those examples once, under its own value and label.
  claim @seen.all(one => one.label < @counts.size)
  claim every label, count in @counts { count == @seen.count(one => one.label == label) }
  claim every field, tally in @fields { tally.counts_exactly(field, @seen, @counts.size) }

// This leaves out `seen`, which only proofs can read.
pub Tallies is Equal {
  fn equals(self, other: Tallies) -> Bool { @counts == other.counts and @fields == other.fields }
}

spec fn FieldTally.counts_exactly(self, field: Size, seen: [Seen], label_count: Int) -> Bool {
  match self {
    :numeric(histogram) => histogram.rows.label_count == label_count and every high: F64 {
      every label in 0..label_count {
        count_at_most(histogram.seen, high, label)
          == count_answering(seen, Question { field, test: :at_most(high) }, true, label)
      }
    }
    :categorical(rows) => rows.label_count == label_count
      and has_rows_for(seen, field, rows.row_count)
      and every row in 0..rows.row_count {
        every label in 0..label_count {
          rows.cell(row, label)
            == count_answering(seen, Question { field, test: :equals(row) }, true, label)
        }
      }
  }
}

// Whether no example has a category beyond these rows, so that a row that's added starts out right.
spec fn has_rows_for(seen: [Seen], field: Size, row_count: Size) -> Bool {
  every one in seen {
    if one.example.get(field) is some(:category(row)) { row < row_count }
  }
}

pub fn Tallies.new(schema: Schema, bins: BinLimit) -> Tallies {
  claim result.seen.is_empty() and result.is_made_for(schema, bins)

  label_count = schema.labels.size
  fields = schema.fields.map(field => match field.kind {
    :numeric => FieldTally.numeric(Histogram(bins, label_count))
    :categorical(categories) => FieldTally.categorical(CountTable(categories.size, label_count))
  })

  Tallies { counts: zeros(label_count), fields }
}

pub fn Tallies.add(edit self, example: [Reading], label: Size) {
  require example.size == @fields.size

  claim identical(@seen, old @seen + [Seen { example, label }])
  claim every schema: Schema {
    every bins: BinLimit {
      if (old self).is_made_for(schema, bins) { @is_made_for(schema, bins) }
    }
  }

  @counts[label] += 1
  for field, reading in example {
    invariant every at, tally in @fields {
      if at < field {
        tally.counts_exactly(at, @seen + [Seen { example, label }], @counts.size)
      } else {
        tally.counts_exactly(at, @seen, @counts.size)
      }
    }

    @fields[field].add(reading, label)
  }

  @seen = proof_only(@seen + [Seen { example, label }])
}

fn FieldTally.add(edit self, reading: Reading, label: Size) {
  match edit self {
    :numeric(histogram) if reading is :number(number) => histogram.add(number, label)
    :categorical(rows) if reading is :category(row) => rows.increment(row, label)
    else => panic("an example is read by the schema that made these tallies")
  }
}

// Gives a field one more category, which none of these examples had.
pub fn Tallies.add_category(edit self, field: Size) {
  claim identical(@seen, old @seen)
  claim every before: Schema {
    every after: Schema {
      every bins: BinLimit {
        if (old self).is_made_for(before, bins) and after.has_one_more(before, field) {
          @is_made_for(after, bins)
        }
      }
    }
  }

  match edit @fields[field] {
    :numeric(_) => panic("only a categorical field is given a category")
    :categorical(rows) => rows.add_row()
  }
}
