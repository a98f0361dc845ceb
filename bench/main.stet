// Times the tree on a long stream. Its arguments are EXAMPLES MAX_NODES MAX_TALLY_BYTES.
//
// The stream has eight numeric fields, two categorical ones and three labels. One label in ten is
// drawn at random, so no classifier can be right more than 93.3% of the time.

import hoeffding { Field, Options, Positive, Tree, Value }
import random

const labels: List<Text> = ["red", "green", "blue"]
const sides: List<Text> = ["north", "east", "south", "west"]

fn main() -> u8 {
  numbers = Env.args().filter_map(arg => Positive.of(try arg.to_int()))
  if numbers.size != 3 or Env.args().size != 3 {
    Log.line("usage: bench EXAMPLES MAX_NODES MAX_TALLY_BYTES")
    return 2
  }

  var fields = List.filled_by(8, n => Field.numeric("x{n}"))
  for name in ["front", "back"] { fields.push(Field.categorical(name, sides)) }
  var tree = Tree(fields, labels, Options { max_nodes: numbers[1], max_tally_bytes: numbers[2] })

  var rng = random.new(1)
  start = Clock.monotonic()
  for _ in 0..numbers[0] {
    (values, label) = draw_example(edit rng)
    _ = tree.learn(values, labels[label])
  }

  Console.print("{tree.examples.with_commas()} examples in {Clock.monotonic() - start}")
  Console.print("{tree.correct.with_commas()} predicted")
  Console.print(
    "{tree.node_count()} nodes, {tree.active_leaves()} of {tree.leaf_count()} leaves active"
  )
  0
}

// The boundaries are slanted, so there's always more for a tree to learn.
fn draw_example(edit rng: random.Rng) -> (List<Value>, Int) {
  x = List.filled_by(8, _ => rng.float())
  front = rng.below(4)
  var values = x.map(number => Value.number(number))
  values.push(:category(sides[front]))
  values.push(:category(sides[rng.below(4)]))

  label = if x[0] + x[1] + x[2] < 1.3 { 0 } else if x[3] * 4.0 < F64(front) + x[4] { 1 } else { 2 }
  (values, if rng.chance(0.1) { rng.below(3) } else { label })
}
