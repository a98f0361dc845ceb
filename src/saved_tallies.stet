// Saves a leaf's tallies, and reads them back. They're checked where they lie in the save, so that
// those which the budget has no room for never take any memory.

part of tallies

// Writes the counts by label, and then each field's histogram, or its row for each category.
pub fn Tallies.save(self, edit out: Writer) {
  out.counts(@counts)
  for tally in @fields {
    match tally {
      :numeric(histogram) => histogram.save(edit out)
      :categorical(rows) => rows.save_rows(0, rows.row_count, edit out)
    }
  }
}

type SavedField = numeric(SavedHistogram) | categorical(SavedTable)

// Tallies in a save, of which each field is known to have counted the same labels.
pub type SavedTallies { pub readonly counts: List<Size>, fields: List<SavedField> }
  claim every field in @fields { field.is_sound(@counts) }

spec fn SavedField.is_sound(self, counts: [Size]) -> Bool {
  match self {
    :numeric(histogram) =>
      histogram.rows.adds_up_to(counts) and histogram.rises(histogram.rows.row_count)
    :categorical(rows) => rows.adds_up_to(counts)
  }
}

pub spec fn SavedTallies.is_made_for(self, schema: Schema, bins: BinLimit) -> Bool {
  @counts.size == schema.labels.size
    and @fields.size == schema.fields.size
    and every at, field in @fields { field.is_made_for(schema.fields[at].kind, bins) }
}

spec fn SavedField.is_made_for(self, kind: Kind, bins: BinLimit) -> Bool {
  match kind {
    :numeric => self is :numeric(histogram) and histogram.limit == bins
    :categorical(names) => self is :categorical(rows) and rows.row_count == names.size
  }
}

pub fn SavedTallies.decode(bytes: [u8], schema: Schema, bins: BinLimit) -> SavedTallies
    fails BadSave {
  from bytes

  claim never panics
  claim if succeeds {
    result.is_made_for(schema, bins) and result.counts.sum() <= Size.largest()
  }

  var input = Reader { rest: bytes }, fields = List<SavedField>()
  counts = input.counts(schema.labels.size, Size.largest())
  for at, field in schema.fields {
    invariant fields.size == at and every done, saved in fields {
      saved.is_sound(counts) and saved.is_made_for(schema.fields[done].kind, bins)
    }

    fields.push(match field.kind {
      :numeric => :numeric(SavedHistogram.decode(edit input, bins, counts))
      :categorical(names) => :categorical(SavedTable.decode(edit input, names.size, counts))
    })
  }

  check(input.rest.is_empty())
  SavedTallies { counts, fields }
}

// Refuses tallies that count a value which couldn't have reached their leaf.
pub fn SavedTallies.check_within(self, region: Region) fails BadSave {
  proved require every field, saved in @fields {
    region.knows(field, if saved is :categorical(rows) { rows.row_count } else { 0 })
  }

  claim never panics

  for field, saved in @fields {
    match saved {
      :numeric(histogram) => for bin in 0..histogram.rows.row_count {
        check(region.has(field, :number(histogram.low(bin))))
        check(region.has(field, :number(histogram.high(bin))))
      }
      :categorical(rows) => for row in 0..rows.row_count {
        check(rows.row_total(row) == 0 or region.has(field, :category(row)))
      }
    }
  }
}

pub fn Tallies.from_saved(saved: SavedTallies) -> Tallies {
  claim every schema: Schema {
    every bins: BinLimit {
      if saved.is_made_for(schema, bins) { result.is_made_for(schema, bins) }
    }
  }

  fields = List.filled_by(saved.fields.size, field => FieldTally.from_saved(saved, field))
  Tallies { counts: saved.counts, fields, seen: proof_only(saved.examples()) }
}

fn FieldTally.from_saved(saved: SavedTallies, field: Size) -> FieldTally {
  require field < saved.fields.size

  claim result.counts_exactly(field, saved.examples(), saved.counts.size)
  claim match saved.fields[field] {
    :numeric(was) => result is :numeric(histogram) and histogram.limit == was.limit
    :categorical(was) => result is :categorical(rows) and rows.row_count == was.row_count
  }

  proof saved.examples_have_its_values(field)
  match saved.fields[field] {
    :numeric(histogram) => :numeric(Histogram.from_saved(histogram))
    :categorical(rows) => :categorical(CountTable.from_saved(rows, rows.row_count))
  }
}

// Examples that would give these counts, which stand in for the real ones in claims.
spec fn SavedTallies.examples(self) -> [Seen] {
  opaque

  labels = labels_in_order(@counts, @counts.size)
  range_list(0, labels.size)
    .map(at => Seen { example: @fields.map(field => field.reading(at)), label: labels[at] })
}

spec fn SavedField.reading(self, at: Int) -> Reading {
  match self {
    :numeric(histogram) => :number(histogram.samples().get(at)?.number else 0.0)
    :categorical(rows) => :category(rows.entries().get(at)?.row else 0)
  }
}

proof fn SavedTallies.examples_have_its_values(self, field: Size) {
  require field < @fields.size

  claim match @fields[field] {
    :numeric(histogram) => every high: F64 {
      every label in 0..@counts.size {
        count_at_most(histogram.samples(), high, label)
          == count_answering(@examples(), Question { field, test: :at_most(high) }, true, label)
      }
    }
    :categorical(rows) => has_rows_for(@examples(), field, rows.row_count)
      and every row in 0..rows.row_count {
        every label in 0..@counts.size {
          rows.cell(row, label)
            == count_answering(@examples(), Question { field, test: :equals(row) }, true, label)
        }
      }
  }

  spec examples = @examples()
  prove every at, one in examples {
    identical(one.example.get(field), some(@fields[field].reading(at)))
  }

  match @fields[field] {
    :numeric(histogram) => {
      // Every field's entries have the same labels in the same order, so they can share examples.
      histogram.rows.entries_line_up(@counts)
      samples_agree(histogram.samples(), examples, field)
    }
    :categorical(rows) => {
      rows.entries_line_up(@counts)
      rows.entries_are_counted()
      entries_agree(rows.entries(), examples, field)
    }
  }
}

proof fn samples_agree(samples: [Sample], examples: [Seen], field: Size) {
  require samples.size == examples.size and every at, one in examples {
    one.label == samples[at].label
      and one.example.get(field) is some(:number(number))
      and identical(number, samples[at].number)
  }

  claim every high: F64 {
    every label: Size {
      count_at_most(samples, high, label)
        == count_answering(examples, Question { field, test: :at_most(high) }, true, label)
    }
  }
}

proof fn entries_agree(entries: [Entry], examples: [Seen], field: Size) {
  require entries.size == examples.size and every at, one in examples {
    one.label == entries[at].label
      and one.example.get(field) is some(:category(row))
      and row == entries[at].row
  }

  claim every row: Size {
    every label: Size {
      entries.count(entry => entry.row == row and entry.label == label)
        == count_answering(examples, Question { field, test: :equals(row) }, true, label)
    }
  }
}
