// Saves a histogram, and reads it back.

part of histogram

// Writes how many bins there are, the low and high of each, and then the counts of each. Which row
// a bin had changes no answer, so that's left out.
pub fn Histogram.save(self, edit out: Writer) {
  out.size(@bins.size)
  for bin in @bins.items() {
    out.number(bin.low)
    out.number(bin.high)
  }

  for bin in @bins.items() { @rows.save_rows(bin.row, bin.row + 1, edit out) }
}

// A histogram that's still in a save's bytes. It has a row for each bin.
pub type SavedHistogram {
  pub readonly limit: BinLimit,
  edges: Words,
  pub readonly rows: SavedTable,
}
  claim @rows.row_count <= @limit and @edges.size() == 2 * @rows.row_count

pub fn SavedHistogram.low(self, bin: Size) -> F64 {
  claim identical(result, @edge(2 * bin))

  F64.from_bits(@edges.get(2 * bin))
}

pub fn SavedHistogram.high(self, bin: Size) -> F64 {
  claim identical(result, @edge(2 * bin + 1))

  F64.from_bits(@edges.get(2 * bin + 1))
}

pub spec fn SavedHistogram.edge(self, at: Int) -> F64 {
  opaque

  F64.from_bits(@edges.cell(at))
}

// Whether the first few bins are in rising order.
pub spec fn SavedHistogram.rises(self, bins: Int) -> Bool {
  every upper in 0..bins {
    @edge(2 * upper) <= @edge(2 * upper + 1)
      and every lower in 0..upper { @edge(2 * lower + 1) < @edge(2 * upper) }
  }
}

// Samples that would give these counts. Each is at the bottom of its bin.
pub spec fn SavedHistogram.samples(self) -> [Sample] {
  @rows.entries().map(entry => Sample { number: @edge(2 * entry.row), label: entry.label })
}

// Refuses the bins unless they're in rising order, and have counted each label's total.
pub fn SavedHistogram.decode(edit input: Reader, limit: BinLimit, totals: [Size]) -> SavedHistogram
    fails BadSave {
  from input

  claim never panics
  claim if succeeds { result.limit == limit and result.rows.adds_up_to(totals) }
  claim if succeeds { result.rises(result.rows.row_count) }

  size = input.size(most: limit)
  edges = input.words(2 * size)
  saved = SavedHistogram { limit, edges, rows: SavedTable.decode(edit input, size, totals) }
  for bin in 0..size {
    (low, high, samples) = (saved.low(bin), saved.high(bin), saved.rows.row_total(bin))
    check(bin == 0 or saved.high(bin - 1) < low)

    // A bin only covers a range once it's been merged, which only happens when there's no room.
    check(if low == high { samples >= 1 } else { low < high and samples >= 2 and size == limit })
  }

  saved
}

pub fn Histogram.from_saved(saved: SavedHistogram) -> Histogram {
  proved require saved.rises(saved.rows.row_count)

  claim result.limit == saved.limit and result.rows.label_count == saved.rows.label_count
  claim identical(result.seen, saved.samples())

  var bins = no_bins(saved.limit)
  for row in 0..saved.rows.row_count {
    size = Size(saved.rows.row_total(row))
    bins.insert(row, Bin { low: saved.low(row), high: saved.high(row), size, row })
  }

  rows = CountTable.from_saved(saved.rows, saved.limit + 1)
  proof saved.samples_are_counted(bins.items(), rows)
  Histogram {
    limit: saved.limit,
    free_row: bins.size,
    bins,
    rows,
    seen: proof_only(saved.samples()),
  }
}

spec fn SavedHistogram.has_edges_of(self, bins: [Bin]) -> Bool {
  every at, bin in bins {
    bin.row == at and identical(bin.low, @edge(2 * at)) and identical(bin.high, @edge(2 * at + 1))
  }
}

proof fn SavedHistogram.samples_are_counted(self, bins: [Bin], rows: CountTable) {
  require bins.size == @rows.row_count <= rows.row_count and rows.label_count == @rows.label_count
  require @rises(bins.size) and @has_edges_of(bins)
  require every row in 0..bins.size {
    every label in 0..rows.label_count { rows.cell(row, label) == @rows.cell(row, label) }
  }

  claim counts_exactly(bins, rows, @samples())

  spec entries = @rows.entries()
  spec samples = @samples()
  prove every i, entry in entries {
    entry.row < bins.size
      and identical(samples[i].number, bins[entry.row].low)
      and samples[i].label == entry.label
  }

  prove every at, bin in bins {
    every label in 0..rows.label_count {
      count_between(samples, bin.low, bin.high, label)
        == entries.count(entry => entry.row == at and entry.label == label)
    }
  } by {
    prove every i, entry in entries {
      (bin.low <= samples[i].number <= bin.high) == (entry.row == at)
    }
  }
}
