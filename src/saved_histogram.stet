// Saves a histogram, and reads it back.

part of histogram

// Writes how many bins there are, the low and high of each, and then the counts of each. Which row
// a bin had changes no answer, so that's left out.
pub fn Histogram.save(self, edit out: Writer) {
  out.size(@bins.size)
  for bin in @bins.items() {
    out.number(bin.low)
    out.number(bin.high)
  }

  for bin in @bins.items() { out.counts(@rows.row(bin.row)) }
}

// A histogram that's still in a save's bytes. It has a row for each bin.
pub type SavedHistogram {
  pub readonly limit: BinLimit,
  edges: Words,
  pub readonly rows: SavedTable,
}

pub fn SavedHistogram.low(self, bin: Size) -> F64 { F64.from_bits(@edges.at(2 * bin)) }

pub fn SavedHistogram.high(self, bin: Size) -> F64 { F64.from_bits(@edges.at(2 * bin + 1)) }

// Refuses the bins unless they're in rising order, and have counted each label's total.
pub fn SavedHistogram.read(edit input: Reader, limit: BinLimit, totals: [Size]) -> SavedHistogram
    fails BadSave {
  from input

  size = input.size(most: limit)
  edges = input.words(2 * size)
  saved = SavedHistogram { limit, edges, rows: SavedTable.read(edit input, size, totals) }
  for bin in 0..size {
    (low, high, samples) = (saved.low(bin), saved.high(bin), saved.rows.row_total(bin))
    check(bin == 0 or saved.high(bin - 1) < low)

    // A bin only covers a range once it's been merged, which only happens when there's no room.
    check(if low == high { samples >= 1 } else { low < high and samples >= 2 and size == limit })
  }

  saved
}

pub fn Histogram.restore(saved: SavedHistogram) -> Histogram {
  var bins = no_bins(saved.limit)
  for row in 0..saved.rows.row_count {
    size = Size(saved.rows.row_total(row))
    bins.insert(row, Bin { low: saved.low(row), high: saved.high(row), size, row })
  }

  rows = CountTable.restore(saved.rows, saved.limit + 1)
  Histogram { limit: saved.limit, free_row: bins.size, bins, rows }
}
