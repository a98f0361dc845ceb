// Whatever its fields, a tree that fills its budget stays within it as categories are added. The
// argument is the seed that draws the tree, or "busy" for a small one whose counts are large.

import hoeffding { BinLimit, Field, Options, Tree, Value }
import random

import ./helpers/checking { Broken, check }
import ./helpers/examples { draw_values, names }
import ./helpers/peak { peak_bytes, resident_bytes }

// The most that one of these short names takes, in its list and its map. The budget leaves it out.
const name_bytes = 144

// Every tree has a field of shops, after its numbers and its fields of three categories.
data Plan { numbers: Size, triples: Size, shops: Size, labels: Size, bins: BinLimit, leaves: Size }

fn pick(edit rng: random.Rng, choices: [Size]) -> Size { choices[rng.below(choices.size)] }

fn draw_plan(edit rng: random.Rng) -> Plan {
  Plan {
    numbers: pick(edit rng, [1, 1, 2, 8, 20]),
    triples: pick(edit rng, [0, 0, 2, 20]),
    shops: pick(edit rng, [1, 1, 50, 400]),
    labels: pick(edit rng, [2, 2, 3, 10, 50]),
    bins: pick(edit rng, [2, 8, 32, 32, 64]),
    leaves: pick(edit rng, [500, 2000]),
  }
}

const busy_plan = Plan { numbers: 1, triples: 0, shops: 1, labels: 2, bins: 32, leaves: 300 }

fn new_tree(plan: Plan) -> Tree {
  var fields = List.filled_by(plan.numbers, at => Field.numeric("x{at}"))
  for at in 0..plan.triples { fields.push(Field.categorical("c{at}", names(3))) }
  fields.push(Field.categorical("shop", names(plan.shops)))
  Tree(fields, names(plan.labels), Options { bins: plan.bins, check_every: 2, tie_limit: 100.0 })
}

fn learn_noise(edit tree: Tree, edit rng: random.Rng, labels: Size) -> ignorable List<Value> {
  values = draw_values(edit rng, tree.fields())
  _ = tree.learn(values, "{rng.below(labels)}")
  values
}

fn main() {
  [argument] = Env.args() else fail Broken { what: "usage: additions_to_any_tree SEED|busy" }
  is_busy = argument == "busy"
  var rng = random.new(if is_busy { 0 } else { argument.to_int() else panic("a seed is a number") })
  plan = if is_busy { busy_plan } else { draw_plan(edit rng) }
  var tree = new_tree(plan)
  first_charge = tree.leaf_bytes
  budget = min(plan.leaves * first_charge, 32 << 20)

  // The nodes are grown first, with hardly any tallies, so that they aren't measured.
  tree.set_max_tally_bytes(first_charge)
  var splitters = List<List<Value>>()  // The examples that prompted a split.
  while tree.leaf_count() <= budget / first_charge {
    values = learn_noise(edit tree, edit rng, plan.labels)
    if tree.leaf_count() > splitters.size + 1 { splitters.push(values) }
  }

  before = resident_bytes()
  tree.set_max_tally_bytes(budget)
  if is_busy {
    for values in splitters {
      for _ in 0..=65_536 { _ = tree.learn(values, "0") }
    }
  }

  // The categories go to the last few fields in turn, until most of the leaves have had to go.
  growing = 1 + rng.below(plan.triples + 1)
  var added = 0
  while tree.leaf_bytes < 20 * first_charge {
    field = tree.fields()[tree.fields().size - 1 - added % growing].name
    tree.add_category(field, "new {added}")
    added += 1
    for _ in 0..5 { learn_noise(edit tree, edit rng, 1) }  // With one label, no leaf splits.

    if added % 32 == 0 or tree.leaf_bytes >= 20 * first_charge {
      taken = peak_bytes() - before - added * name_bytes
      what = "{plan} took {taken} bytes of {budget}, with {added} categories added"
      check(taken <= budget, what)
    }
  }
}
