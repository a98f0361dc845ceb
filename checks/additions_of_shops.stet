// Adds thousands of shops to a tree of noise, and checks the whole process's peak. Its argument is
// the memory budget in MiB, which is 32 or 2.

import hoeffding { Field, Options, Tree }

import ./helpers/checking { Broken, check, check_counts }
import ./helpers/examples { names }
import ./helpers/peak { peak_bytes }

fn new_tree(shops: Size, labels: Size, max_tally_bytes: Size) -> Tree {
  Tree(
    [Field.numeric("x"), Field.categorical("shop", names(shops, "s"))],
    names(labels, "k"),
    Options { doubt: 0.5, tie_limit: 100.0, bins: 8, check_every: 20, max_tally_bytes },
  )
}

fn learn_until(edit tree: Tree, end: Size, shops: Size) {
  for n in tree.examples..end {
    label = n * n / 7 % tree.labels().size
    _ = tree.learn([:number(F64(7919 * n % 10_007)), :category("s{n % shops}")], "k{label}")
  }
}

fn add_shops(edit tree: Tree, first: Size, end: Size) {
  for n in first..end { tree.add_category("shop", "s{n}") }
}

fn check_peak(mebibytes: Size) {
  peak = peak_bytes()
  what = "the peak was {peak >> 10} KiB, and has to be under {mebibytes} MiB"
  Console.print(what)
  check(peak < (mebibytes << 20), what)
}

fn with_the_default_budget() {
  var tree = new_tree(400, 10, 32 << 20)
  learn_until(edit tree, 130_000, 400)
  check_counts(tree, 12_634, 8117, 801)
  add_shops(edit tree, 400, 800)
  check_counts(tree, 12_634, 8117, 410)
  add_shops(edit tree, 800, 5400)
  check_counts(tree, 12_634, 8117, 61)
  learn_until(edit tree, 135_000, 5400)
  check_counts(tree, 13_070, 8149, 61)
  check_peak(35)
}

fn with_a_small_budget() {
  var tree = new_tree(50, 2, 2 << 20)
  learn_until(edit tree, 15_000, 50)
  check_counts(tree, 6796, 1225, 613)
  add_shops(edit tree, 50, 2000)
  check_counts(tree, 6796, 1225, 51)
  learn_until(edit tree, 20_000, 2000)
  check_counts(tree, 9134, 1387, 51)
  check_peak(4)
}

fn main() {
  match Env.args().first()?.to_int() {
    some(32) => with_the_default_budget()
    some(2) => with_a_small_budget()
    else => fail Broken { what: "usage: additions_of_shops 32|2" }
  }
}
