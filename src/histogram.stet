// Counts a numeric field's values by label, in a fixed number of bins.
//
// A bin covers just the values that it was given, from the lowest to the highest. A value that
// falls between bins starts a new one, and if that's one too many, the two smallest neighbors are
// merged. So the bins follow the data at any scale and in any order. No bin is ever divided, so the
// counts on each side of a gap are exact, as the Hoeffding bound assumes.

import ./count_table { CountTable }
import ./counts { add_to, count_bytes, zeros }

pub type BinLimit = Size where it >= 2

// `row` says where the bin's counts are, so that they needn't move when a bin is inserted.
type Bin { low: F64, high: F64, size: Size, row: Size }

const bin_bytes = 32

pub type Histogram {
  limit: BinLimit,
  bins: List<Bin>,   // These are in rising order, and don't overlap.
  rows: CountTable,  // There's a row of counts for each bin, and one for a bin too many.
  free_row: Size = 0,
}

pub fn Histogram.new(limit: BinLimit, label_count: Size) -> Histogram {
  var bins = List<Bin>()
  bins.reserve(limit + 1)
  Histogram { limit, bins, rows: CountTable(limit + 1, label_count) }
}

// The size of a histogram's lists. They're made at full size, and never grow.
pub fn histogram_bytes(limit: BinLimit, label_count: Size) -> i128 {
  (i128(limit) + 1) * (bin_bytes + i128(label_count) * count_bytes)
}

pub fn Histogram.add(edit self, number: F64, label: Size) {
  at = @bins.partition_point(bin => bin.high < number)
  if at == @bins.size or number < @bins[at].low {
    @bins.insert(at, Bin { low: number, high: number, size: 0, row: @free_row })
    @free_row = @bins.size
  }

  @bins[at].size += 1
  @rows.increment(@bins[at].row, label)
  if @bins.size > @limit { @merge_smallest_pair() }
}

fn Histogram.merge_smallest_pair(edit self) {
  var at = 0
  for other in 1..@bins.size - 1 {
    if @pair_size(other) < @pair_size(at) { at = other }
  }

  upper = @bins.remove(at + 1)
  @bins[at].high = upper.high
  @bins[at].size += upper.size
  @rows.move_row(upper.row, @bins[at].row)
  @free_row = upper.row
}

fn Histogram.pair_size(self, at: Size) -> Int { @bins[at].size + @bins[at + 1].size }

// Visits each gap between bins, from the lowest. It passes a threshold in the gap, and the counts
// by label of the values that are at most that threshold.
pub fn Histogram.each_threshold(self, visit: fn(F64, [Size])) {
  var at_most = zeros(@rows.label_count)
  for at in 1..@bins.size {
    below = @bins[at - 1]
    add_to(edit at_most, @rows.row(below.row))
    visit(threshold_between(below.high, @bins[at].low), at_most)
  }
}

// Rounds the middle of a gap to as few digits as will stay inside it, since people read the rules.
fn threshold_between(low: F64, high: F64) -> F64 {
  claim if low < high { low <= result < high }

  middle = low / 2.0 + high / 2.0  // Their plain sum could overflow.
  for places in 0..=15 {
    rounded = middle.round_to(places) + 0.0  // The sum turns -0 into 0.
    if low < rounded < high { return rounded }
  }

  if low < middle < high { middle } else { low }
}
