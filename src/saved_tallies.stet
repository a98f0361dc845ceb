// Saves a leaf's tallies, and reads them back. They're checked where they lie in the save, so that
// those which the budget has no room for never take any memory.

part of tallies

// Writes the counts by label, and then each field's histogram, or its row for each category.
pub fn Tallies.save(self, edit out: Writer) {
  out.counts(@counts)
  for tally in @fields {
    match tally {
      :numeric(histogram) => histogram.save(edit out)
      :categorical(rows) => out.counts(rows.cells)
    }
  }
}

type SavedField = numeric(SavedHistogram) | categorical(SavedTable)

// Tallies in a save, of which each field is known to have counted the same labels.
pub type SavedTallies { pub readonly counts: List<Size>, fields: List<SavedField> }

pub fn SavedTallies.read(bytes: [u8], schema: Schema, bins: BinLimit) -> SavedTallies
    fails BadSave {
  from bytes

  var input = Reader { rest: bytes }, fields = List<SavedField>()
  counts = input.counts(schema.labels.size, Size.largest())
  for field in schema.fields {
    fields.push(match field.kind {
      :numeric => :numeric(SavedHistogram.read(edit input, bins, counts))
      :categorical(names) => :categorical(SavedTable.read(edit input, names.size, counts))
    })
  }

  check(input.rest.is_empty())
  SavedTallies { counts, fields }
}

// Refuses tallies that count a value which couldn't have reached their leaf.
pub fn SavedTallies.check_within(self, region: Region) fails BadSave {
  for field, saved in @fields {
    match saved {
      :numeric(histogram) => for bin in 0..histogram.rows.row_count {
        check(region.has(field, :number(histogram.low(bin))))
        check(region.has(field, :number(histogram.high(bin))))
      }
      :categorical(rows) => for row in 0..rows.row_count {
        check(rows.row_total(row) == 0 or region.has(field, :category(row)))
      }
    }
  }
}

pub fn Tallies.restore(saved: SavedTallies) -> Tallies {
  fields = saved.fields.map(field => match field {
    :numeric(histogram) => FieldTally.numeric(Histogram.restore(histogram))
    :categorical(rows) => FieldTally.categorical(CountTable.restore(rows, rows.row_count))
  })

  Tallies { counts: saved.counts, fields }
}
