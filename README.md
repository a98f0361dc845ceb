# hoeffding
A decision tree that learns to classify from a stream of labeled examples. It sees each one once and
keeps none. Each leaf tallies how well every question would separate the labels, and splits when the
Hoeffding bound shows a clear winner or a harmless tie (Domingos and Hulten, "Mining High-Speed Data
Streams", 2000).

Add this folder to your project with `stet add DIR you/hoeffding`, and then:

```stet
import you/hoeffding { Field, Tree }

fn main() {
  var tree = Tree(
    [Field.numeric("wind"), Field.categorical("sky", ["clear", "rain"])],
    ["sail", "stay"],
  )

  for n in 0..20_000 {
    wind = F64(n % 41)
    sky = if n % 3 == 0 { "rain" } else { "clear" }
    label = if sky == "clear" and wind <= 25.0 { "sail" } else { "stay" }
    _ = tree.learn([:number(wind), :category(sky)], label)
  }

  for rule in tree.rules() { Console.print("{rule}") }
  if tree.accuracy() is some(accuracy) { Console.print("accuracy {accuracy.to_fixed(3)}") }
  if tree.predict([:number(12.0), :category("clear")]) is some(guess) { Console.print(guess.label) }
}
```
```text
if wind <= 25.5 and sky is clear then sail (7,020 of 7,020)
if wind <= 25.5 and sky is rain then stay (3,510 of 3,510)
if wind > 25.5 then stay (7,312 of 7,312)
accuracy 0.925
sail
```
demo/main.stet is a longer example, with noisy labels. `stet build demo/main.stet -o tmp/demo` builds it.

## Calls
| Call | What it does |
|-|-|
| `Tree(fields, labels, options)` | Makes a tree. The options can be left out. |
| `learn(values, label)` | Tests the tree on an example, learns it, and returns what the test predicted. |
| `predict(values)` | Returns a label, the counts behind it and its `confidence()`, or none before the first example. |
| `rules()` | Returns rules that you can print or take apart. Any example meets exactly one. |
| `accuracy()`, `correct`, `examples` | Say how many examples were predicted before they were learned. |
| `node_count()`, `leaf_count()`, `active_leaves()` | Say how large the tree is, and how many leaves have tallies. |
| `fields()`, `labels()` | Return what was declared, in order. A field's `kind` has its categories. |
| `add_category(field, category)` | Adds a category to a field, at any time. |
| `set_max_tally_bytes(bytes)` | Changes the memory budget at once. |
| `save()`, `save_light()` | Return the tree as bytes, with its tallies or without. |
| `Tree.restore(bytes, max_tally_bytes)` | Makes a tree from either kind of save. The budget can be left out. |

An example has a value for each field, in the order that you declared them. A call fails with
`BadExample` if a value is missing, of the wrong kind or not finite, or if a category or the label
wasn't declared. If a category can be unknown, declare one for that. If a new one turns up, add it.

| Option | Default | Meaning |
|-|-|-|
| `doubt` | 1e-7 | The bound's δ, between 0 and 1. A larger one splits sooner, on less evidence. |
| `tie_limit` | 0.05 | Once the bound is below this many bits, a leaf splits without a clear winner. 0 turns that off. |
| `check_every` | 200 | How many examples a leaf tallies between attempts to split. |
| `bins` | 32 | How many bins a leaf has for each numeric field, from 2 up. They follow the data, so you give no range. |
| `max_nodes` | 10,000 | The node budget, for branches and leaves together. |
| `max_tally_bytes` | 32 MiB | The memory budget for tallies, of which each active leaf is charged `leaf_bytes`. The nodes and the names are extra. |

A question is "is this number at most t?" or "is this category c?", and is scored by its information
gain. The bound is √(R² ln(1/δ) / 2n), where n is the examples in the leaf's tallies and R is log₂ of
the number of labels among them.

Of questions with equal gains, the first field's is asked, so declare the fields that you prefer
first. Within a field, it's the lowest cut or the category that was declared first. A gain counts as
equal to the highest if it's within a billionth of a bit of it.

When memory is short, the leaves where a split could put the least of the stream right are
suspended. That share is a leaf's promise. Suspended leaves lose their tallies, but still count labels
and predict. One resumes if there's room, or in place of an active leaf with less than half its
promise, so that leaves of about equal promise don't keep replacing each other. The tree never undoes
a split or forgets, so it suits a stream whose pattern doesn't change.

Leave room for many leaves' tallies if you can. With room for very few, learning can stall, above all
if `tie_limit` is 0.

bench/main.stet times a stream with ten fields. Ten million examples took 10 s on one core, in 18 MB.
A million took 4 s with 5,000 categories and 200 labels. Each split ranks all the leaves, so a tree
that's far beyond the default `max_nodes` learns more slowly.

## Limits
- A timestamp that's declared first can win every tie and stop all learning, so declare it last or
  leave it out.
- Noise can fill the node budget for good, and a full tree never learns to tell an added category
  apart, so start with a lower `tie_limit` or a larger `max_nodes`, or make a new tree once it's full.
- A categorical field that decides among many labels is learned very slowly, one category at a time, so
  raise `tie_limit`, as to 0.5, though noise then fills the tree sooner.
- When memory is short, a category whose examples come in one burst may never be learned, so raise the
  memory budget or mix its examples in with the others.

## Adding a category
After the loop in the first example:

```stet
tree.add_category("sky", "fog")
Console.print("{tree.rules()[1]}")
_ = tree.learn([:number(5.0), :category("fog")], "sail")
```
```text
if wind <= 25.5 and sky is not clear then stay (3,510 of 3,510)
```

The category goes last in its field, as if it had been declared there and no example had had it yet. So
it answers no to each question that the tree already asks about that field, and a leaf may later split
on it. The counts, the accuracy and each leaf's evidence carry on, and no split or review is prompted.
Names are compared exactly. Labels and fields can't be added. Saves have the added categories, so allow
for them if you check a restored tree's `fields()`.

**Each category raises `leaf_bytes`,** by 10 bytes for each label. If the active leaves then don't all
fit the memory budget, the least promising are suspended, and lose their evidence for a split. To
prevent that, raise the budget first, to cover `leaf_count()` leaves at the new size. The tallies' real
memory stays within the budget during and after an addition.

| `add_category` fails with | If |
|-|-|
| `BadCategory.unknown_field` | There's no such field. |
| `BadCategory.numeric_field` | The field is numeric. |
| `BadCategory.repeated_category` | The field already has that category. |
| `BudgetTooSmall` | The budget would have no room for even one leaf's tallies, even if the tree is full and has none. |

## Saving and resuming
Each run of this program carries on from where the last one stopped. It's demo/resume.stet. It uses a
file, so run `stet needs --fix` in your project to allow that.

```stet
import io
import you/hoeffding { Field, Tree }

const fields: List<Field> = [Field.numeric("wind"), Field.categorical("sky", ["clear", "rain"])]
const labels: List<Text> = ["sail", "stay"]

data WrongTree {}

fn load(file: Path) -> Tree {
  save = io.read(file) catch io.Error { reason: :missing, .. } { return Tree(fields, labels) }
  tree = Tree.restore(save)
  if tree.fields() != fields or tree.labels() != labels { fail WrongTree {} }
  tree
}

fn main() {
  var tree = load("sailing.tree")
  for n in tree.examples..tree.examples + 10_000 {
    wind = F64(n % 41)
    sky = if n % 3 == 0 { "rain" } else { "clear" }
    label = if sky == "clear" and wind <= 25.0 { "sail" } else { "stay" }
    _ = tree.learn([:number(wind), :category(sky)], label)
  }

  io.save("sailing.tree", tree.save())
  Console.print("{tree.correct} of {tree.examples} predicted")
}
```

**A full save** restores to a tree that can't be told from the original, now or later. **It holds some
of the examples' actual numbers,** as the edges of its bins, so guard it as you would the examples.

**A light save** leaves out the tallies, for programs that mostly predict. It restores as if every leaf
had been suspended and a review held, so it has the same predictions, rules and accuracy. It can go on
learning, but the evidence for a split starts from nothing. It isn't anonymous either: a cut can be an
example's own number, and each leaf has a hash of one example's values, which can be worked back if
there are few fields.

A light save's size depends only on the nodes and the declarations. A full one adds at most
`leaf_bytes` for each active leaf. The same calls give the same bytes on any machine, and later
versions will go on reading them. src/saving.stet describes the format.

**With a budget,** `restore` acts as if you'd then called `set_max_tally_bytes`, which prompts a review
and may fail with `BudgetTooSmall`. The tallies never take more than that budget, even while it
restores. Without one, the save's own budget applies, however large. So give one if you don't trust
the bytes.

| `restore` fails with `BadSave` | If |
|-|-|
| `:not_a_tree` | The bytes don't begin as a save does. |
| `:newer_format(number)` | The save is intact, but in a format that this version doesn't know. |
| `:damaged` | It's been cut short, added to or changed, or it describes a tree that breaks its own rules. |

The check for damage is a CRC-32. It catches accidents, but doesn't show who wrote a save.

## What's proved
These hold for every call that returns. That no call panics is only tested, except where it says so.

**Splits**
- A leaf splits only if its tallies hold two different labels, and its best question leads by more
  than the bound or the bound is below the tie limit.
- A split asks the best question for the examples in the leaf's tallies, out of every category and every
  cut between two bins. Of those within a billionth of a bit of the highest gain, it asks the earliest.
  Its lead is over the best question about any other field. The formulas for a gain and for the bound
  are only tested.
- A split divides those examples between two new leaves. Each is counted on the side that its answer
  leads to, and neither side is empty.

**Examples**
- `learn` accepts an example exactly when its values and label fit the declarations. A refused
  example changes nothing.
- `learn` returns just what `predict` would have returned before it, and counts the example as correct
  exactly when that was its label. That `predict` gives the commonest label of the right leaf is only
  tested.
- An example that's learned follows its answers from the root to one leaf, which counts it under its own
  label. No other leaf's label counts change. The examples counted by all leaves, past and present, add
  up to `examples`.
- If that leaf is active, the example also goes into its tally for every field, once, and into no
  other leaf's. The counts are exact for each category and at each cut, however the bins have merged.
  A leaf only loses its tallies when it splits, or a review or an added category suspends it.

**Budgets**
- The tree never has more than `max_nodes` nodes.
- The active leaves, at `leaf_bytes` each, never exceed `max_tally_bytes`. `leaf_bytes` covers a leaf's
  counts and bins, at up to 8 and 32 bytes each, with a quarter added for the allocator. That it isn't far too
  high, which would suspend leaves and refuse additions for nothing, is only tested. So is the memory
  that a real process takes.
- Each active leaf has room for just the `bins` that you asked for. No option changes, unless you
  call `set_max_tally_bytes`, and that loses nothing but the tallies of the leaves that it suspends.
- The leaves are reviewed after each split and change of budget, and at least every 1,000 examples,
  or twice the node count if that's more. A review activates as many as the budget has room for, or
  none if the tree is full. It frees memory before it takes more.
- A review leaves no leaf suspended that has more than twice the promise of an active one, and an
  active leaf never loses its tallies to a suspended one that has at most twice its own. Of two leaves
  that were both active, or both suspended, the less promising is never preferred. Working out a
  leaf's promise is only tested.

**Added categories**
- An addition succeeds exactly when the field is categorical, lacks that category, and the new
  `leaf_bytes` is within the budget. One that's refused changes nothing.
- The category goes last in that field, and no other declaration changes. No other call changes any.
- Every example that was accepted before still is, and gets the same prediction.
- The branches, the label counts, the accuracy and the time of the next review all stay. A leaf that
  stays active has the same examples in its tallies, and all of the above holds of its later calls.
- No leaf resumes. As many stay active as the budget has room for, and none is suspended in favor of a
  less promising one. Memory is freed before more is taken.

**Restored trees**
- Whatever the bytes, `restore` comes to an end. Reading and checking them doesn't panic, unless working
  out `leaf_bytes` overflows, which would take billions of both fields and labels. That building the tree
  afterward doesn't panic is only tested, and **if you give no budget, a forged save can use up all the
  memory and end the program.**
- Any tree that it returns is within both budgets, its leaves' examples add up to `examples`, and all
  of the above holds of its later calls. A save has counts and not examples, so where a rule speaks of
  the examples in a leaf's tallies, it holds for some set of examples with just the saved counts.
- The tree has the memory budget that you gave, if you gave one, and has then been reviewed. It has as
  many active leaves as its budget has room for, or none if it's full.
- A save that's cut short, has anything after its end, or has any one byte changed is never restored.

## What's only tested
- That a save restores at all, and to the tree that was saved: a full one changes no later answer, and a
  light one predicts the same. Restored trees are compared with the plain tree, and with one that's never
  saved.
- That restoring with a budget is the same as restoring and then changing it, and keeps within the
  budget all the way. Also the size of a save, and that today's saves still read.
- Which reason a bad save is given, and that a forged one is refused if its branches or counts
  contradict each other. Those checks run on every call.
- That a tree which is given a category goes on as one that declared it, with the same `leaf_bytes`,
  rules and saves, so long as memory isn't short. If it is, the tree is compared with the plain tree.
  Also which `BadCategory` a refusal gives.
- That gains which are equal on paper come out within a billionth of a bit of each other.
- That a leaf does split when it should, which bins are merged, what a leaf predicts and how promising
  it is. Each is compared with a plain tree that keeps all its examples, with from 2 to 50 bins.
- That a leaf's promise covers what splitting could gain, and leaves out noise among identical examples.
- That a tree which is short of memory keeps learning when its examples come in batches.
- The gain, against the fall in entropy, and the bound, against Hoeffding's inequality.
- That the tallies' real memory is within the budget, in a copy of a tree too. A test counts what
  they ask the heap for, test/memory.sh measures a native process, and test/additions.sh measures the
  peak as categories are added to trees of many shapes. Another target's allocator may differ. Small
  counts take less than they're charged, which leaves room for the memory that the allocator keeps.
  Only one of the trees that are measured has counts above 65,535, and none has counts in the billions.
- That the rules agree with the predictions, and that a printed rule reads back exactly.
- That many categories and labels are quick to learn. test/many_labels.sh times them.
- That a program which adds the package can be released. Scripts in test/ release the examples above,
  and a program that makes every call. slow/release_each_call.sh releases one for each call alone.
- Which declarations are refused, and which reason a refusal gives.

## What's checked at run time
Indexes, overflow and the options' ranges are checked on every call, as is that no gain or promise is
a NaN. An option that's out of range is a panic, so check one from outside first, as with
`Probability.of(x)`.
