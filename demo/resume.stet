// Learns 10,000 more examples on each run, and keeps its tree in a file between runs.

import hoeffding { Field, Tree }
import io

const fields: List<Field> = [Field.numeric("wind"), Field.categorical("sky", ["clear", "rain"])]
const labels: List<Text> = ["sail", "stay"]

data WrongTree {}

fn load(file: Path) -> Tree {
  save = io.read(file) catch io.Error { reason: :missing, .. } { return Tree(fields, labels) }
  tree = Tree.restore(save)
  if tree.fields() != fields or tree.labels() != labels { fail WrongTree {} }
  tree
}

fn main() {
  var tree = load("sailing.tree")
  for n in tree.examples..tree.examples + 10_000 {
    wind = F64(n % 41)
    sky = if n % 3 == 0 { "rain" } else { "clear" }
    label = if sky == "clear" and wind <= 25.0 { "sail" } else { "stay" }
    _ = tree.learn([:number(wind), :category(sky)], label)
  }

  io.save("sailing.tree", tree.save())
  Console.print("{tree.correct} of {tree.examples} predicted")
}
