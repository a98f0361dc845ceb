// How much memory a leaf's tallies hold. Only claims use this, to show that the charge in
// charge.stet covers it.

part of tallies

// Whether these tallies have a count for each label, and a row for each category or bin.
pub spec fn Tallies.is_made_for(self, schema: Schema, bins: BinLimit) -> Bool {
  @counts.size == schema.labels.size
    and @fields.size == schema.fields.size
    and every at, tally in @fields {
      match schema.fields[at].kind {
        :numeric => tally is :numeric(histogram) and histogram.limit == bins
        :categorical(names) => tally is :categorical(rows) and rows.row_count == names.size
      }
    }
}

// The bytes in these tallies' lists, at up to 8 for a count and 32 for a bin.
pub spec fn Tallies.held_bytes(self) -> Int {
  8 * @counts.size + @fields.sum(tally => tally.held_bytes())
}

spec fn FieldTally.held_bytes(self) -> Int {
  match self {
    :numeric(histogram) => histogram.rows.cells.held_bytes() + 32 * histogram.bins.capacity()
    :categorical(rows) => rows.cells.held_bytes()
  }
}

// The most that `held_bytes` comes to, for any tallies that are made for this schema.
pub spec fn planned_bytes(schema: Schema, bins: BinLimit) -> Int {
  8 * schema.labels.size
    + schema.fields.sum(field => field_bytes(field.kind, schema.labels.size, bins))
}

spec fn field_bytes(kind: Kind, labels: Int, bins: Int) -> Int {
  match kind {
    :numeric => 8 * ((bins + 1) * labels) + 32 * (bins + 1)
    :categorical(names) => 8 * (names.size * labels)
  }
}
