// Sorts payments from thousands of shops into many kinds, which has to be quick and to give the
// same saves.

import hoeffding { Field, Tree }
import random
import runtime

import ./helpers/checking { check, check_counts }
import ./helpers/examples { names }

// Other scripts run beside this one, so it goes by its own time on the processor.
fn cpu_time() -> Duration {
  micros = runtime.read(:cpu_micros) else panic("a native program knows its time")
  1us * micros
}

fn new_tree(shops: Size, labels: Size) -> Tree {
  Tree([Field.categorical("shop", names(shops, "s"))], names(labels, "k"))
}

// A save ends with the CRC-32 of all that comes before. These are from the first version.
fn check_save(tree: Tree, save_size: Size, save_crc: u32) {
  save = tree.save()
  check(save.size == save_size and save.le32(save.size - 4) == save_crc, "the save has changed")
}

fn shops_in_turn() {
  var tree = new_tree(5000, 200)
  start = cpu_time()
  for n in 0..100_000 { _ = tree.learn([:category("s{n % 5000}")], "k{n % 200}") }
  taken = cpu_time() - start
  check(taken < 1.6s, "100,000 examples took {taken}")
  check_counts(tree, 499, 1, 1)
  check_save(tree, 8_069_612, 0xe26e_013a)

  for n in 100_000..1_000_000 { _ = tree.learn([:category("s{n % 5000}")], "k{n % 200}") }
  check_counts(tree, 3259, 11, 3)
  check_save(tree, 24_081_300, 0x5c9d_6e79)
}

fn busy_shops_and_wrong_labels() {
  var tree = new_tree(5000, 200)
  for n in 0..100_000 {
    shop = if n % 2 == 1 { n % 7 } else { n / 2 % 5000 }
    label = if n % 11 == 0 { n / 11 % 200 } else { shop % 200 }
    _ = tree.learn([:category("s{shop}")], "k{label}")
  }

  check_counts(tree, 38_652, 15, 3)
  check_save(tree, 24_084_676, 0x10f9_709b)
}

// `noise` is the share of the labels that are random.
fn time_to_learn(shops: Size, labels: Size, noise: F64) -> Duration {
  var tree = new_tree(shops, labels), rng = random.new(1)
  start = cpu_time()
  for _ in 0..10_000 {
    shop = rng.below(shops)
    label = if rng.chance(noise) { rng.below(labels) } else { shop % labels }
    _ = tree.learn([:category("s{shop}")], "k{label}")
  }

  cpu_time() - start
}

// Most shops have had few of the labels, and the others should cost next to nothing. So on any
// machine, n labels take less than n / 8 times as long as two.
fn unseen_labels_are_cheap() {
  var rng = random.new(1)
  for _ in 0..12 {
    (shops, labels, noise) = (2000 + rng.below(8000), 50 + rng.below(250), rng.float())

    // They take turns, so that a busy spell on the machine slows both.
    var few = 1h, many = 1h
    for _ in 0..5 {
      few = min(few, time_to_learn(shops, 2, noise))
      many = min(many, time_to_learn(shops, labels, noise))
    }

    what = "with {shops} shops, {labels} labels took {many}, and 2 took {few}"
    check(many < few * labels / 8, what)
  }
}

fn main() {
  unseen_labels_are_cheap()
  busy_shops_and_wrong_labels()
  shops_in_turn()
}
