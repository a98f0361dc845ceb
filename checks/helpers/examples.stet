// Made-up names and examples.

import hoeffding { Field, Value }
import random

// Returns "s0", "s1" and so on, if the prefix is "s".
pub fn names(count: Size, prefix: Str = "") -> List<Text> {
  List.filled_by(count, n => "{prefix}{n}")
}

pub fn draw_values(edit rng: random.Rng, fields: [Field]) -> List<Value> {
  fields.map(field => match field.kind {
    :numeric => Value.number(rng.float())
    :categorical(categories) => Value.category(categories[rng.below(categories.size)])
  })
}
