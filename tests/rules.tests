// A tree's rules say what it predicts. src/rules.tests covers how they're worded.

import hoeffding { Field, Options, Tree, Value, total_votes }
import random

import ./helpers/extremes { Finite, draw_extreme_options, with_extremes }
import ./helpers/rule_matching { expect_rules_to_agree }
import ./helpers/streams { all_days, day, sailing }

const grades: List<Text> = ["a", "b", "c"]

test "every example meets exactly one rule, which agrees with the prediction" {
  skies: List<Text> = ["clear", "fog", "rain", "hail", "snow"]
  fields: List<Field> = [Field.numeric("wind"), Field.categorical("sky", skies)]
  var tree = Tree(fields, grades, Options { check_every: 10, tie_limit: 100.0 })
  var rng = random.new(each(0..20))
  for _ in 0..600 {
    _ = tree.learn(day(F64(rng.below(20)), skies[rng.below(5)]), grades[rng.below(3)])
  }

  // Steps of a half land on the thresholds too.
  winds = List.filled_by(44, halves => F64(halves - 2) / 2.0)
  expect tree.rules().size > 10
  expect_rules_to_agree(tree, all_days(winds, skies))
}

test "the rules agree with the predictions when several fields are of each kind" {
  shades: List<Text> = ["red", "green", "blue", "gray"]
  fields: List<Field> = [
    Field.numeric("x"),
    Field.categorical("top", shades),
    Field.numeric("y"),
    Field.categorical("side", shades),
  ]
  var tree = Tree(fields, grades, Options { check_every: 20, tie_limit: 100.0, bins: 3 })
  var rng = random.new(each(0..10))
  examples = List.filled_by(1500, _ => fields.map(field => match field.kind {
    :numeric => Value.number(rng.normal())
    :categorical(_) => Value.category(shades[rng.below(4)])
  }))

  for values in examples { _ = tree.learn(values, grades[rng.below(3)]) }

  learned = tree.rules()
  expect learned.size > 20
  expect learned.sum(rule => rule.prediction.examples) == total_votes(tree)
  expect_rules_to_agree(tree, examples)
}

test "the rules agree with the predictions for any numbers, at the edges of every option" (
  drawn: List<Finite>,
  seed: u32,
) {
  var rng = random.new(seed)
  (winds, check_every) = (with_extremes(drawn), rng.between(1, 3))
  var tree = sailing(draw_extreme_options(edit rng, check_every))
  for _ in 0..150 {
    values = day(winds[rng.below(winds.size)], if rng.chance(0.5) { "clear" } else { "rain" })
    _ = tree.learn(values, if rng.chance(0.5) { "sail" } else { "stay" })
    if rng.chance(0.05) {
      tree.set_max_tally_bytes([tree.leaf_bytes, 1 << 56][rng.below(2)])
    }
  }

  expect_rules_to_agree(tree, all_days(winds, ["clear", "rain"]))
}
