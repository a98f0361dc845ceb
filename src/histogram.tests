import random

fn histogram_of(limit: BinLimit, examples: [(F64, Bool)]) -> Histogram {
  var histogram = Histogram(limit, 2)
  for (number, label) in examples { histogram.add(number, Int(label)) }
  histogram
}

fn Histogram.thresholds(self) -> List<(F64, List<Size>)> {
  var found = List<(F64, List<Size>)>(), at_most: List<Size> = [0, 0]
  for gap in 0..@gap_count() {
    @count_next(gap, edit at_most)
    found.push((@threshold(gap), at_most))
  }

  found
}

test "a few distinct values each have a bin" {
  histogram = histogram_of(3, [(9.0, true), (1.0, false), (2.0, true), (1.0, false)])
  expect histogram.thresholds() == [(1.5, [2, 0]), (6.0, [2, 1])]
}

fn expect_exact_counts(limit: BinLimit, examples: [(F64, Bool)]) {
  thresholds = histogram_of(limit, examples).thresholds()
  distinct = Set.of(examples.map(((number, _)) => (number + 0.0).bits())).size
  expect thresholds.size == max(min(distinct, limit) - 1, 0)
  for (threshold, at_most) in thresholds {
    below = examples.filter(((number, _)) => number <= threshold)
    expect at_most[0] == below.count(((_, label)) => not label)
    expect at_most[1] == below.count(((_, label)) => label)
  }
}

type Finite = F64 where it.is_finite()

test "the counts at each threshold are exact, for any numbers" (examples: List<(Finite, Bool)>) {
  expect_exact_counts(each(2, 5), examples.map(((number, label)) => (F64(number), label)))
}

test "the counts stay exact over a long stream with repeats" (seed: u8) {
  var rng = random.new(seed)
  expect_exact_counts(8, List.filled_by(500, _ => (F64(rng.below(150)), rng.chance(0.3))))
}

type Order = rising | falling | shuffled

test "the bins spread over the data, in whatever order it comes" {
  var examples = List.filled_by(3200, n => (F64(n), false)), rng = random.new(1)
  match each(Order.all) {
    :rising => {}
    :falling => examples.reverse()
    :shuffled => rng.shuffle(edit examples)
  }

  // An even share would be 100.
  expect histogram_of(32, examples).bins.items().all(bin => bin.size < 300)
}

test "a threshold is short, and stays in its gap at the extremes" {
  expect threshold_between(20.4871, 20.5133) == 20.5
  expect threshold_between(3.0, 4.0) == 3.5
  expect "{threshold_between(-0.3, 0.1)}" == "0"
  expect threshold_between(-F64.max_value(), F64.max_value()) == 0.0
  expect threshold_between(1.0, 1.0.nextafter(2.0)) == 1.0
  expect 1e308 < threshold_between(1e308, F64.max_value()) < F64.max_value()
}
