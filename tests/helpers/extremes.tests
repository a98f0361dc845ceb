// Numbers and options at the edges of what a tree accepts.

import hoeffding { Options, Positive }
import random

pub type Finite = F64 where it.is_finite()

const huge = F64.max_value()
const tiny = 0.0.nextafter(1.0)

pub fn with_extremes(drawn: [Finite]) -> List<F64> {
  drawn.map(number => F64(number))
    + [-huge, huge, huge.nextafter(0.0), -tiny, -0.0, 0.0, tiny, 1.0, 1.0.nextafter(2.0)]
}

pub fn draw_extreme_options(edit rng: random.Rng, check_every: Positive) -> Options {
  Options {
    doubt: [tiny, 0.5, 1.0.nextafter(0.0)][rng.below(3)],
    tie_limit: [0.0, 1.0, huge][rng.below(3)],
    check_every,
    bins: [2, 3, 32][rng.below(3)],
    max_nodes: [1, 8, 1 << 56][rng.below(3)],
  }
}
