// What an active leaf is charged against the memory budget, which callers see as `leaf_bytes`.
//
// The charge allows for the most that its tallies could come to, and they usually hold much less
// (sizing.stet). It decides how many leaves are active, and a save is checked against that. So
// every figure here is fixed by format 1, however the tallies come to be stored.

import ./histogram { BinLimit }
import ./schema { Schema }
import ./tallies { planned_bytes }

const count_charge = 8  // A count at its widest. Most take 2 bytes.
const bin_charge = 32
const overhead_charge = 128  // For a record and the headers of its lists.

// A leaf has a row of counts for all its examples, and one for each bin or category of each field.
pub fn leaf_charge(schema: Schema, bins: BinLimit) -> i128 {
  claim result > 0 and is_leaf_charge(result, schema, bins)

  row = row_charge(schema)
  var bytes = overhead_charge + row
  for field in schema.fields {
    bytes += overhead_charge + match field.kind {
      :numeric => (i128(bins) + 1) * (bin_charge + row)  // There's room for a bin too many.
      :categorical(categories) => i128(categories.size) * row
    }
  }

  // The allocator rounds each list up to one of its own sizes, which adds as much as a quarter.
  bytes + bytes / 4
}

// How much one more category adds to `leaf_charge`, in any field: a row, and its quarter.
pub fn category_charge(schema: Schema) -> i128 { row_charge(schema) + row_charge(schema) / 4 }

fn row_charge(schema: Schema) -> i128 { i128(schema.labels.size) * count_charge }

// Whether this is the most that the counts and bins can hold, with 128 bytes for the tallies and
// for each of their fields, and a quarter more.
pub spec fn is_leaf_charge(bytes: Int, schema: Schema, bins: BinLimit) -> Bool {
  4 * bytes == 5 * (planned_bytes(schema, bins) + 128 * (1 + schema.fields.size))
}
