# hoeffding
This package learns a decision tree from a stream of labeled examples. It sees each example once and
keeps none, so the stream can go on forever. At any time, you can ask it for a prediction, for rules
that people can read, or for its accuracy so far. It never forgets, so it suits a stream whose pattern
doesn't change. The method is from Domingos and Hulten, "Mining High-Speed Data Streams" (2000).

Run `stet add DIR you/hoeffding` in your project, where DIR is this folder. Then put this in
src/main.stet, and run it with `stet run src/main.stet`. It learns which days are good for sailing.

```stet
import you/hoeffding { Field, Tree }

fn main() {
  var tree = Tree(
    [Field.numeric("wind"), Field.categorical("sky", ["clear", "rain"])],
    ["sail", "stay"],
  )

  for n in 0..20_000 {
    wind = F64(n % 41)
    sky = if n % 3 == 0 { "rain" } else { "clear" }
    label = if sky == "clear" and wind <= 25.0 { "sail" } else { "stay" }
    _ = tree.learn([:number(wind), :category(sky)], label)
  }

  for rule in tree.rules() { Console.print("{rule}") }
  if tree.accuracy() is some(accuracy) { Console.print("accuracy {accuracy.to_fixed(3)}") }
  if tree.predict([:number(12.0), :category("clear")]) is some(guess) { Console.print(guess.label) }
}
```
```text
if wind <= 25.5 and sky is clear then sail (7,020 of 7,020)
if wind <= 25.5 and sky is rain then stay (3,510 of 3,510)
if wind > 25.5 then stay (7,312 of 7,312)
accuracy 0.925
sail
```
demo/main.stet is a longer example, with noisy labels. In this folder, `stet run demo/main.stet` runs it.

## How it learns
The tree is made of yes-or-no questions, such as "is the wind at most 25.5?" or "is the sky clear?". An
example follows its answers until it reaches a **leaf**, which counts the labels that it has seen and
predicts the commonest. A new tree is a single leaf.

A leaf also keeps **tallies**, which count its examples by label for each category and for each range,
or bin, of a number. From them it scores how well each possible question would separate the labels. The
Hoeffding **bound** says how much of the best question's lead could be chance. When the lead is more than
that, or the bound is so small that a tie is harmless, the leaf **splits** into that question and two
new leaves.

Tallies take most of the memory, so they have a budget. A leaf that has them is **active**. When memory
is short, some leaves are **suspended**: they lose their tallies and can't split, but still count labels
and predict. From time to time, a **review** gives the memory to the leaves with the most **promise**,
which is the share of the stream that splitting a leaf could put right.

## What's proved
The compiler proves these for every call that returns.

- **A leaf never splits before its evidence passes the test.** Its tallies have to hold two different
  labels, and its best question has to lead by more than the bound, unless the bound is below
  `tie_limit`. It then asks the best question that its tallies can score, and neither side is empty.
- **The accuracy is honest.** `learn` returns what `predict` would have returned just before, and counts
  the example as correct exactly when that was its label.
- **Each example is counted once,** in the leaf that its answers lead to, and in that leaf's tallies if
  it's active. An example is refused exactly when it doesn't fit the declarations, and then nothing
  changes.
- **Both budgets hold.** The tree never has more than `max_nodes` nodes, and its active leaves are never
  charged more than `max_tally_bytes`. The charge covers their counts and bins, and a review activates
  as many leaves as fit while the tree can still grow.
- **Adding a category changes no prediction** for an example that was accepted before. It loses nothing
  but the tallies that no longer fit, and an addition that's refused changes nothing.
- **A spoiled save is never restored,** whether it's cut short, added to or changed in any one byte.
  Whatever the bytes, `restore` comes to an end. Checking them doesn't panic, unless they declare
  billions of both fields and labels. A restored tree keeps all these rules, starting from the counts
  in its save.

`stet prove --list-claims` lists every claim, including those on when reviews happen and which leaves
they prefer.

## What's only tested
- Tests check the formulas for a question's score and for the bound. They also compare the tree with a
  plain one that keeps all its examples, to check that a leaf does split when it should, which bins it
  merges, what it predicts and how much promise it has.
- Tests check that the rules agree with the predictions, and that a printed rule reads back exactly.
- Tests check that a save restores to the tree that was saved, within any budget that's given, and that
  the first version's saves still do. They also check a save's size, and try forged saves whose branches
  or counts contradict each other.
- Tests check that an added category is learned as if it had been declared, and that a tree which is
  short of memory keeps learning.
- Scripts measure speed and real memory in a native process. Another target's allocator may differ. Only
  one of the measured trees has counts above 65,535, and none has counts in the billions.
- Tests check which declarations are refused, the reason that each refusal gives, and that no other work
  panics. Scripts release this page's two programs, and one that makes every call.

Indexes, overflow and the options' ranges are checked at run time, as is that no score or promise is a
NaN.

## Calls
| Call | What it does |
|-|-|
| `Tree(fields, labels, options)` | Makes a tree. The options can be left out. |
| `learn(values, label)` | Tests the tree on an example, learns it, and returns what the test predicted. |
| `predict(values)` | Returns a label, the counts behind it and its `confidence()`, or none before the first example. |
| `rules()` | Returns rules that you can print or take apart. Any example meets exactly one. |
| `accuracy()`, `correct`, `examples` | Say how many examples were predicted before they were learned. |
| `node_count()`, `leaf_count()`, `active_leaves()` | Say how large the tree is, and how many leaves have tallies. |
| `fields()`, `labels()` | Return what was declared, in order. A field's `kind` has its categories. |
| `add_category(field, category)` | Adds a category to a field, at any time. |
| `set_max_tally_bytes(bytes)` | Changes the memory budget at once. |
| `save()`, `save_light()` | Return the tree as bytes, with its tallies or without. |
| `Tree.restore(bytes, max_tally_bytes)` | Makes a tree from either kind of save. The budget can be left out. |

An example has a value for each field, in the order that you declared them. A call fails with
`BadExample` if a value is missing, of the wrong kind or not finite, or if a category or the label
wasn't declared. If a category can be unknown, declare one for that. If a new one turns up, add it.

| Option | Default | Meaning |
|-|-|-|
| `doubt` | 1e-7 | The bound's δ, between 0 and 1. A larger one splits sooner, on less evidence. |
| `tie_limit` | 0.05 | Once the bound is below this many bits, a leaf splits without a clear winner. 0 turns that off. |
| `check_every` | 200 | How many examples a leaf tallies between attempts to split. |
| `bins` | 32 | How many bins a leaf has for each numeric field, from 2 up. They follow the data, so you give no range. |
| `max_nodes` | 10,000 | The node budget, for branches and leaves together. |
| `max_tally_bytes` | 32 MiB | The memory budget for tallies, as described below. |

An option that's out of range is a panic, so check one from outside first, as with `Probability.of(x)`.
Only the memory budget can be changed later.

A question's score is its information gain, and its lead is over the best question about any other
field. The bound is √(R² ln(1/δ) / 2n), where n is the examples in the leaf's tallies and R is log₂ of
the number of labels among them.

Of questions with equal gains, the first field's is asked, so declare the fields that you prefer first.
Within a field, it's the lowest cut or the category that was declared first. A gain counts as equal to
the highest if it's within a billionth of a bit of it.

## The memory budget
Each active leaf is charged `leaf_bytes`, which is the most that its tallies could take. A budget that
can't hold one leaf is refused with `BudgetTooSmall`. The nodes and the names are outside the budget.

**A full budget usually takes much less memory than it allows,** because a count is charged for 8 bytes
and takes only 2 until it, or one that's stored beside it, reaches 65,536. That slack is also what keeps
the real memory within the budget as categories are added, since the allocator holds on to some of
what's freed. So **the room for additions rests on most counts being below 65,536.**

The leaves are reviewed after each split and each change of budget, and otherwise every 1,000 examples,
or twice the node count if that's more. The least promising are suspended first. A suspended leaf
resumes if there's room, or in place of an active leaf with less than half its promise, so that leaves
of about equal promise don't keep replacing each other. Once the node budget has no room for a split,
the tree is **full**, and every leaf is suspended.

Leave room for many leaves' tallies if you can. With room for very few, learning can stall, above all if
`tie_limit` is 0, since a noisy leaf may then keep its memory for good.

## Limits
- A timestamp that's declared first can win every tie and stop all learning, so declare it last or leave
  it out.
- Unless `tie_limit` is 0, noise can fill the node budget for good, and a full tree never learns to tell
  an added category apart. So start with a lower `tie_limit` or a larger `max_nodes`, or make a new tree
  once it's full.
- A categorical field that decides among many labels is learned very slowly, one category at a time, so
  raise `tie_limit`, as to 0.5, though noise then fills the tree sooner.
- When memory is short, a category whose examples come in one burst may never be learned, so raise the
  memory budget or mix its examples in with the others.

bench/main.stet times a stream with ten fields. Ten million examples took 10 s on one core, in 18 MB. A
million took 4 s with 5,000 categories and 200 labels. Each split ranks all the leaves, so a tree that's
far beyond the default `max_nodes` learns more slowly.

## Adding a category
After the loop in the first example:

```stet
tree.add_category("sky", "fog")
Console.print("{tree.rules()[1]}")
_ = tree.learn([:number(5.0), :category("fog")], "sail")
```
```text
if wind <= 25.5 and sky is not clear then stay (3,510 of 3,510)
```

The category goes last in its field, as if it had been declared there and no example had had it yet. So
it answers no to each question that the tree already asks about that field, and a leaf may later split
on it. The counts, the accuracy and each leaf's evidence carry on, and no split or review is prompted.
Names are compared exactly. Labels and fields can't be added. Saves have the added categories, so allow
for them if you check a restored tree's `fields()`.

**Each category raises `leaf_bytes`,** by 10 bytes for each label. If the active leaves then don't all
fit the memory budget, as few as need be are suspended, from the least promising, and lose their
evidence for a split. To prevent that, raise the budget first, to cover `leaf_count()` leaves at the new
size. An addition resumes no leaf, and leaves the next review when it was due.

| `add_category` fails with | If |
|-|-|
| `BadCategory.unknown_field` | There's no such field. |
| `BadCategory.numeric_field` | The field is numeric. |
| `BadCategory.repeated_category` | The field already has that category. |
| `BudgetTooSmall` | The budget would have no room for even one leaf's tallies, even if the tree is full and has none. |

## Saving and restoring
Each run of this program carries on from where the last one stopped. It's demo/resume.stet. It uses a
file, so run `stet needs --fix` in your project to allow that.

```stet
import io
import you/hoeffding { Field, Tree }

const fields: List<Field> = [Field.numeric("wind"), Field.categorical("sky", ["clear", "rain"])]
const labels: List<Text> = ["sail", "stay"]

data WrongTree {}

fn load(file: Path) -> Tree {
  save = io.read(file) catch io.Error { reason: :missing, .. } { return Tree(fields, labels) }
  tree = Tree.restore(save)
  if tree.fields() != fields or tree.labels() != labels { fail WrongTree {} }
  tree
}

fn main() {
  var tree = load("sailing.tree")
  for n in tree.examples..tree.examples + 10_000 {
    wind = F64(n % 41)
    sky = if n % 3 == 0 { "rain" } else { "clear" }
    label = if sky == "clear" and wind <= 25.0 { "sail" } else { "stay" }
    _ = tree.learn([:number(wind), :category(sky)], label)
  }

  io.save("sailing.tree", tree.save())
  Console.print("{tree.correct} of {tree.examples} predicted")
}
```

**A full save** restores to a tree that can't be told from the original, now or later. **It holds some
of the examples' actual numbers,** as the edges of its bins, so guard it as you would the examples.

**A light save** leaves out the tallies, for programs that mostly predict. It restores as if every leaf
had been suspended and a review held, so it has the same predictions, rules and accuracy. It can go on
learning, but the evidence for a split starts from nothing. It isn't anonymous either: a cut can be an
example's own number, and each leaf has a hash of one example's values, which can be worked back if
there are few fields.

A light save's size depends only on the nodes and the declarations. A full one adds at most `leaf_bytes`
for each active leaf. The same calls give the same bytes on any machine, and later versions will go on
reading them. src/saving.stet describes the format.

**With a budget,** `restore` acts as if you'd then called `set_max_tally_bytes`, which prompts a review
and may fail with `BudgetTooSmall`. The tallies never take more than that budget, even while it
restores. Without one, the save's own budget applies, however large, so **a forged save can use up all
the memory and end the program.** Give a budget if you don't trust the bytes.

| `restore` fails with `BadSave` | If |
|-|-|
| `:not_a_tree` | The bytes don't begin as a save does. |
| `:newer_format(number)` | The save is intact, but in a format that this version doesn't know. |
| `:damaged` | It's been cut short, added to or changed, or it describes a tree that breaks its own rules. |

The check for damage is a CRC-32. It catches accidents, but doesn't show who wrote a save.

## Working on the package
AGENTS.md says what goes in each folder, and NOTES.md has the rules that a change has to keep. To check
a change, run `stet prove --thorough`, and then `stet test --thorough --scripts`.
