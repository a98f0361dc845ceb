// Learns when a harbor's ferry sails, from a stream of made-up days, and prints what it found.

import hoeffding { Field, Tree, Value }
import random

const skies: List<Text> = ["clear", "rain", "fog"]
const outcomes: List<Text> = ["on time", "late", "canceled"]

// The rule that the tree has to discover. The temperature plays no part in it.
fn outcome_of(wind: F64, sky: Str) -> Str {
  if wind > 35.0 or sky == "fog" { return "canceled" }
  if wind > 20.0 and sky == "rain" { "late" } else { "on time" }
}

fn main() {
  fields: List<Field> = [
    Field.numeric("wind"),
    Field.numeric("temperature"),
    Field.categorical("sky", skies),
  ]

  var tree = Tree(fields, outcomes), rng = random.new(1)
  for day in 1..=100_000 {
    wind = F64(rng.below(46))
    sky = skies[rng.below(skies.size)]
    values: List<Value> = [:number(wind), :number(12.0 + 6.0 * rng.normal()), :category(sky)]

    // One day in twenty is logged at random.
    outcome = if rng.chance(0.05) {
      outcomes[rng.below(outcomes.size)][..]
    } else {
      outcome_of(wind, sky)
    }

    _ = tree.learn(values, outcome)

    if day is 100 | 1000 | 10_000 | 100_000 and tree.accuracy() is some(accuracy) {
      percent = (100.0 * accuracy).to_fixed(1)
      Console.print(
        "After {day.with_commas()} days: {percent}% right, with {tree.node_count().with_noun("node", "nodes")}"
      )
    }
  }

  Console.print("")
  for rule in tree.rules() { Console.print("{rule}") }

  if tree.predict([:number(28.0), :number(9.5), :category("rain")]) is some(guess) {
    Console.print(
      "\nIn rain and a wind of 28: {guess.label} ({(100.0 * guess.confidence()).to_fixed(0)}%)"
    )
  }
}
