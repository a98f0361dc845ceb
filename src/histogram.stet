// Counts a numeric field's values by label, in a fixed number of bins.
//
// A bin covers just the values that it was given, from the lowest to the highest. A value that
// falls between bins starts a new one, and if that's one too many, the two smallest neighbors are
// merged. So the bins follow the data at any scale and in any order. No bin is ever divided, so the
// counts on each side of a gap are exact, as the Hoeffding bound assumes.

part saved_histogram

import ./count_table { CountTable, SavedTable }
import ./envelope { BadSave }
import ./fixed_list { FixedList }
import ./wire { Reader, Words, Writer, check }

pub type BinLimit = Size where it >= 2

// `row` says where the bin's counts are, so that they needn't move when a bin is inserted.
pub type Bin { pub readonly low: F64, pub readonly high: F64, size: Size, row: Size }

pub data Sample { number: F64, label: Size }

pub type Histogram {
  pub readonly limit: BinLimit,
  // These both have room for a bin too many.
  pub readonly bins: FixedList<Bin>,
  pub readonly rows: CountTable,
  free_row: Size = 0,
  pub readonly seen: ProofOnly<List<Sample>> = proof_only([]),  // All that it was given.
}
  claim @bins.size <= @limit and @bins.capacity() == @rows.row_count == @limit + 1
  claim counts_exactly(@bins.items(), @rows, @seen)

  // Rows are used in order until the bins are full, and then a merge frees one.
  claim @free_row <= @limit and (@bins.size == @limit or @free_row == @bins.size)
  claim is_free(@free_row, @bins.items(), @rows)
  claim @bins.size == @limit
    or every row in @free_row..=@limit { is_free(row, @bins.items(), @rows) }

// This leaves out `seen`, which only proofs can read.
pub Histogram is Equal {
  fn equals(self, other: Histogram) -> Bool {
    @bins.items() == other.bins.items() and @rows == other.rows and @free_row == other.free_row
  }
}

// Whether the bins are in rising order, each sample is in one, and each one's row counts its
// samples.
spec fn counts_exactly(bins: [Bin], rows: CountTable, seen: [Sample]) -> Bool {
  are_apart = every upper, bin in bins {
    bin.low <= bin.high
      and bin.row < rows.row_count
      and every lower in 0..upper { bins[lower].high < bin.low and bins[lower].row != bin.row }
  }

  are_counted = every bin in bins {
    every label in 0..rows.label_count {
      rows.cell(bin.row, label) == count_between(seen, bin.low, bin.high, label)
    }
  }

  are_apart and are_counted and every gap in 0..=bins.size { is_clear(bins, gap, seen) }
}

// Whether no sample is in the gap below bin `at`, or above the last bin if there's no such bin.
spec fn is_clear(bins: [Bin], at: Int, seen: [Sample]) -> Bool {
  every sample in seen {
    (bins.get(at - 1) is some(lower) and sample.number <= lower.high)
      or (bins.get(at) is some(upper) and sample.number >= upper.low)
  }
}

spec fn is_free(row: Int, bins: [Bin], rows: CountTable) -> Bool {
  bins.all(bin => bin.row != row)
    and every label in 0..rows.label_count { rows.cell(row, label) == 0 }
}

spec fn count_between(seen: [Sample], low: F64, high: F64, label: Int) -> Int {
  seen.count(sample => sample.label == label and low <= sample.number <= high)
}

pub spec fn count_at_most(seen: [Sample], high: F64, label: Int) -> Int {
  seen.count(sample => sample.label == label and sample.number <= high)
}

pub fn Histogram.new(limit: BinLimit, label_count: Size) -> Histogram {
  claim result.limit == limit and result.rows.label_count == label_count and result.seen.is_empty()

  Histogram { limit, bins: no_bins(limit), rows: CountTable(limit + 1, label_count) }
}

fn no_bins(limit: BinLimit) -> FixedList<Bin> {
  FixedList(limit + 1, Bin { low: 0.0, high: 0.0, size: 0, row: 0 })
}

pub fn Histogram.add(edit self, number: F64, label: Size) {
  require not number.is_nan()

  claim identical(@seen, old @seen + [Sample { number, label }])
  claim @limit == old @limit and @rows.label_count == old @rows.label_count

  at = @bins.items().partition_point(bin => bin.high < number)
  if at == @bins.size or number < @bins.items()[at].low {
    @bins.insert(at, Bin { low: number, high: number, size: 0, row: @free_row })
    @free_row = @bins.size
  }

  count_in_bin(edit @bins.items(), edit @rows, at, number, label, @seen)
  @seen = proof_only(@seen + [Sample { number, label }])
  if @bins.size > @limit {
    @free_row = merge_pair(edit @bins, edit @rows, smallest_pair(@bins.items()), @seen)
  }
}

fn count_in_bin(
  edit bins: [Bin],
  edit rows: CountTable,
  at: Size,
  number: F64,
  label: Size,
  seen: ProofOnly<List<Sample>>,
) {
  proved require counts_exactly(bins, rows, seen)
  proved require at < bins.size and bins[at].low <= number <= bins[at].high
  claim counts_exactly(bins, rows, seen + [Sample { number, label }])
  claim rows.row_count == old rows.row_count and rows.label_count == old rows.label_count
  claim every row in 0..rows.row_count {
    if is_free(row, old bins, old rows) { is_free(row, bins, rows) }
  }

  bins[at].size += 1
  rows.increment(bins[at].row, label)
}

// Returns the lower of the two neighbors that hold the fewest values.
fn smallest_pair(bins: [Bin]) -> Size {
  var at: Size = 0
  for other in 1..bins.size - 1 {
    if pair_size(bins, other) < pair_size(bins, at) { at = other }
  }

  at
}

fn pair_size(bins: [Bin], at: Size) -> Int { bins[at].size + bins[at + 1].size }

// Merges a bin with the one above it, and returns the row that this frees.
fn merge_pair(
  edit bins: FixedList<Bin>,
  edit rows: CountTable,
  at: Size,
  seen: ProofOnly<List<Sample>>,
) -> Size {
  proved require counts_exactly(bins.items(), rows, seen)

  claim counts_exactly(bins.items(), rows, seen) and bins.size == old bins.size - 1
  claim bins.capacity() == (old bins).capacity()
  claim rows.row_count == old rows.row_count and rows.label_count == old rows.label_count
  claim result < rows.row_count and is_free(result, bins.items(), rows)

  upper = bins.remove(at + 1)
  edit lower = bins.items()[at]
  lower.high = upper.high
  lower.size += upper.size
  rows.move_row(upper.row, lower.row)
  upper.row
}

// Gap 0 is above the lowest bin.
pub fn Histogram.gap_count(self) -> Size { max(@bins.size - 1, 0) }

// Returns a threshold in a gap.
pub fn Histogram.threshold(self, gap: Size) -> F64 {
  claim every label in 0..@rows.label_count {
    count_at_most(@seen, result, label) == count_at_most(@seen, @bins.items()[gap].high, label)
  }

  threshold_between(@bins.items()[gap].high, @bins.items()[gap + 1].low)
}

// Given the previous gap's counts, or zeros for the first, makes them the counts by label of the
// values that are below this gap.
pub fn Histogram.count_next(self, gap: Size, edit at_most: [Size]) {
  claim if @counts_bins(gap, old at_most) { @counts_bins(gap + 1, at_most) }

  @rows.add_row_to(@bins.items()[gap].row, edit at_most)
}

// Whether these are the counts by label of the samples in the first `size` bins.
pub spec fn Histogram.counts_bins(self, size: Int, counts: [Size]) -> Bool {
  every label, count in counts {
    count
      == if @bins.items().get(size - 1) is some(top) {
        count_at_most(@seen, top.high, label)
      } else {
        0
      }
  }
}

// Rounds the middle of a gap to as few digits as will stay inside it, since people read the rules.
fn threshold_between(low: F64, high: F64) -> F64 {
  claim if low < high { low <= result < high }

  middle = low / 2.0 + high / 2.0  // Their plain sum could overflow.
  for places in 0..=15 {
    rounded = middle.round_to(places) + 0.0  // The sum turns -0 into 0.
    if low < rounded < high { return rounded }
  }

  if low < middle < high { middle } else { low }
}
