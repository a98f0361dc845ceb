// The trees and streams that the tests of saving share.

import hoeffding { Field, Options, Tree }

pub fn sailing(options: Options = Options {}) -> Tree {
  Tree(
    [Field.numeric("wind"), Field.categorical("sky", ["clear", "rain"])],
    ["sail", "stay"],
    options,
  )
}

// Teaches the days of the README's stream, from where the tree is up to this one.
pub fn sail_until(edit tree: Tree, end: Size) {
  for n in tree.examples..end {
    (wind, sky) = (n % 41, if n % 3 == 0 { "rain" } else { "clear" })
    label = if sky == "clear" and wind <= 25 { "sail" } else { "stay" }
    _ = tree.learn([:number(F64(wind)), :category(sky)], label)
  }
}

pub fn printed_rules(tree: Tree) -> List<Text> { tree.rules().map(rule => "{rule}") }
