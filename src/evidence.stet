// The statistics that say when a leaf has seen enough to split.

pub type Probability = F64 where 0.0 < it < 1.0
pub type Bits = F64 where it.is_finite() and it >= 0.0

// Gains can be ranked, since none is a NaN. Rounding can put one just below 0.
pub type Gain = F64 where it.is_finite()

// A leaf's best question, measured in bits.
pub data Evidence {
  gain: F64,
  rival_gain: F64,  // The best about any other field, or 0 if there's none.
  bound: F64,       // How far chance alone could have moved the gap between the two.
}

// Whether the best question is a clear winner, or the bound is so tight that any rival it hasn't
// beaten is about as good.
pub fn Evidence.is_enough(self, tie_limit: Bits) -> Bool {
  @gain - @rival_gain > @bound or @bound < tie_limit
}

// The Hoeffding bound, for gains that range from 0 to log2(labels).
pub fn bound(examples: Size, labels: Size, doubt: Probability) -> F64 {
  F64(labels).log2() * (-doubt.ln() / (2.0 * F64(examples))).sqrt()
}

// How many bits a question tells about the label. `all` counts the examples by label, and `yes`
// counts those that answer yes. It's none if they all give the same answer, since a split would
// then leave one side empty.
pub fn information_gain(all: [Size], yes: [Size]) -> Gain? {
  require yes.size == all.size

  claim (result is none) == (yes.sum() == 0 or yes.sum() == all.sum())

  yes_size = yes.sum()
  if yes_size == 0 { return none }
  size = all.sum()
  if yes_size == size { return none }

  // n examples whose labels have counts c take n log n - Σ c log c bits to label.
  var saved = n_log_n(size) - (n_log_n(yes_size) + n_log_n(size - yes_size))

  // A label with no yes has a term of exactly 0. A `for` that skipped those would be vectorized,
  // and would work out their logarithms anyway.
  var next = 0
  while yes[next..].find_where(count => count > 0) is some(skipped) {
    decreases yes.size - next

    label = next + skipped
    saved -= n_log_n(all[label]) - (n_log_n(yes[label]) + n_log_n(all[label] - yes[label]))
    next = label + 1
  }

  saved / F64(size)
}

// Most counts are small, and looking one up is much quicker than a logarithm.
const small_n_log_n: List<F64> = List.filled_by(2048, n => work_out_n_log_n(n))

fn n_log_n(n: Size) -> F64 { small_n_log_n.get(n) else work_out_n_log_n(n) }

fn work_out_n_log_n(n: Size) -> F64 {
  if n == 0 { 0.0 } else { F64(n) * F64(n).log2() }
}
