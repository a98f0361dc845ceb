// The trees and streams that several files of tests share.

import hoeffding { Field, Options, Tree, Value }
import random

pub fn sailing(options: Options = Options {}) -> Tree {
  Tree(
    [Field.numeric("wind"), Field.categorical("sky", ["clear", "rain"])],
    ["sail", "stay"],
    options,
  )
}

pub fn sailing_with_fog(options: Options = Options {}) -> Tree {
  Tree(
    [Field.numeric("wind"), Field.categorical("sky", ["clear", "rain", "fog"])],
    ["sail", "stay"],
    options,
  )
}

pub fn day(wind: F64, sky: Str) -> List<Value> { [:number(wind), :category(sky)] }

// Each of these winds under each of these skies.
pub fn all_days(winds: [F64], skies: [Text]) -> List<List<Value>> {
  winds.flat_map(wind => skies.map(sky => day(wind, sky)))
}

// Teaches the days of the README's stream, from where the tree is up to this one.
pub fn sail_until(edit tree: Tree, end: Size) {
  for n in tree.examples..end {
    (wind, sky) = (n % 41, if n % 3 == 0 { "rain" } else { "clear" })
    label = if sky == "clear" and wind <= 25 { "sail" } else { "stay" }
    _ = tree.learn(day(F64(wind), sky), label)
  }
}

// The same, but one day in three has fog, which is for sailing if the wind is light.
pub fn sail_in_fog_until(edit tree: Tree, end: Size) {
  for n in tree.examples..end {
    (wind, sky) = (n % 41, ["rain", "clear", "fog"][n % 3])
    sails = (sky == "clear" and wind <= 25) or (sky == "fog" and wind <= 10)
    _ = tree.learn(day(F64(wind), sky), if sails { "sail" } else { "stay" })
  }
}

// Teaches that a day is for sailing if it's clear and the wind is from 5 to 25, but gives the wrong
// label with a chance of `noise`.
pub fn learn_days(edit tree: Tree, count: Size, noise: F64 = 0.0, seed: Int = 1) {
  var rng = random.new(seed)
  for _ in 0..count {
    wind = 40.0 * rng.float()
    is_clear = rng.chance(0.7)
    sails = (is_clear and 5.0 <= wind <= 25.0) != rng.chance(noise)
    _ = tree.learn(
      day(wind, if is_clear { "clear" } else { "rain" }),
      if sails { "sail" } else { "stay" },
    )
  }
}

pub fn printed_rules(tree: Tree) -> List<Text> { tree.rules().map(rule => "{rule}") }
