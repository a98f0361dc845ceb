// A decision tree that learns from a stream of labeled examples, and sees each one only once.

pub module

part src/saving

import ./src/charge { category_charge, is_leaf_charge, leaf_charge }
import ./src/counts { zeros }
import ./src/envelope
import ./src/evidence
import ./src/histogram
import ./src/leaf { Leaf, add_category_to_all }
import ./src/memory { chosen_if_active, cut_back, share_out }
import ./src/prediction { prediction_from }
import ./src/question { Seen }
import ./src/region { check_paths }
import ./src/rules { rules_of }
import ./src/schema { Reading, Schema }
import ./src/shape { Place, Shape }
import ./src/tallies { SavedTallies, Split, Tallies, planned_bytes }
import ./src/wire { Reader, Writer, check }

pub type Kind = schema.Kind

pub type Field = schema.Field
pub type Value = schema.Value
pub type BadSchema = schema.BadSchema
pub type BadExample = schema.BadExample
pub type BadCategory = schema.BadCategory
pub type BadSave = envelope.BadSave

pub type Prediction = prediction.Prediction
pub type Rule = rules.Rule
pub type Condition = rules.Condition
pub type Limit = rules.Limit
pub type Probability = evidence.Probability
pub type Bits = evidence.Bits
pub type BinLimit = histogram.BinLimit
pub type Positive = Size where it >= 1

pub data Options {
  doubt: Probability = 1e-7,  // The chance that the bound allows of naming the wrong winner.
  tie_limit: Bits = 0.05,  // Gains this close are a harmless tie. With 0, only a winner splits.
  check_every: Positive = 200,  // How many examples a leaf tallies between attempts to split.
  bins: BinLimit = 32,  // How many bins a leaf has for each numeric field.
  max_nodes: Positive = 10_000,  // The node budget, which counts both branches and leaves.
  max_tally_bytes: Size = 32 << 20,  // The memory budget for all the leaves' tallies.
}

// The memory budget has no room for even one leaf's tallies, so the tree could never grow.
pub data BudgetTooSmall { needed_bytes: i128 }

BudgetTooSmall is Shown {
  fn text(self) -> Text {
    "max_tally_bytes has to be at least {@needed_bytes}, to hold one leaf's tallies"
  }
}

// The fewest examples between two scheduled reviews of which leaves are active.
const review_interval = 1000

pub type Tree {
  schema: Schema,
  pub readonly options: Options,
  shape: Shape = Shape(),
  leaves: List<Leaf>,
  // What each active leaf is charged against the budget. Its tallies usually take much less.
  pub readonly leaf_bytes: Positive,
  next_review: Size = 0,
  retired: Size = 0,  // How many examples were tallied in leaves that have since split.
  pub readonly examples: Size = 0,  // How many examples have been learned.
  pub readonly correct: Size = 0,  // How many of those were predicted before they were learned.
}
  claim @correct <= @examples
  claim @shape.nodes.size <= @options.max_nodes
  claim @shape.nodes.size == 2 * @leaves.size - 1
  claim every pub method {
    identical(@options, Options { ..old @options, max_tally_bytes: @options.max_tally_bytes })
  }
  claim every pub method except [add_category] { identical(@schema, old @schema) }
  claim every pub method { Tree.split called or identical(@shape, old @shape) }
  claim @leaves.count(leaf => leaf.is_active()) <= @options.max_tally_bytes / @leaf_bytes
  claim @examples == @retired + @leaves.sum(leaf => leaf.tallied)

  // Each active leaf has the bins that were asked for, and is charged for all that it holds.
  claim every leaf in @leaves { leaf.is_made_for(@schema, @options.bins) }
  claim 5 * planned_bytes(@schema, @options.bins) <= 4 * @leaf_bytes
  claim is_leaf_charge(@leaf_bytes, @schema, @options.bins)

  // A review is never further off than this, and `learn` claims that it isn't put off.
  claim @next_review - @examples <= max(1000, 2 * @shape.nodes.size)

// The counts and bins in all the leaves' tallies fit the budget, with a quarter added to them.
pub proof fn tallies_fit_the_budget(tree: Tree) {
  claim 5 * tree.leaves.sum(leaf => leaf.held_bytes()) <= 4 * tree.options.max_tally_bytes

  prove every leaf in tree.leaves {
    5 * leaf.held_bytes() <= 4 * tree.leaf_bytes * Int(leaf.is_active())
  }

  prove every n in 0..=tree.leaves.size {
    5 * tree.leaves[..n].sum(leaf => leaf.held_bytes())
      <= 4 * tree.leaf_bytes * tree.leaves[..n].count(leaf => leaf.is_active())
  }
}

pub fn Tree.new(
  take fields: List<Field>,
  take labels: List<Text>,
  options: Options = Options {},
) -> Tree fails BadSchema | BudgetTooSmall {
  claim if succeeds { identical(result.options, options) and result.examples == 0 }
  claim if succeeds {
    result.fields() == old fields and result.labels() == old labels
  }

  declared = Schema(fields, labels)
  needed_bytes = leaf_charge(declared, options.bins)
  if needed_bytes > options.max_tally_bytes { fail BudgetTooSmall { needed_bytes } }

  root = Leaf(zeros(declared.labels.size), 0)
  var tree = Tree { schema: declared, options, leaves: [root], leaf_bytes: Positive(needed_bytes) }
  tree.review(options.max_tally_bytes)
  tree
}

// Takes a value for each field, in the order that they were declared. Returns none until the tree
// has learned an example.
pub fn Tree.predict(self, values: [Value]) -> Prediction? fails BadExample {
  place = @shape.find(@schema.read(values))
  prediction_from(@leaves[place.leaf].votes, @schema.labels)
}

// Tests the tree on an example, and then learns it. Returns what the tree predicted in the test.
pub fn Tree.learn(edit self, values: [Value], label: Str) -> Prediction? fails BadExample {
  claim succeeds == (@schema.accepts(values) and @schema.labels.has(label))
  claim if fails { identical(self, old self) }
  claim @options.max_tally_bytes == old @options.max_tally_bytes
  claim if succeeds { result == (old self).predict(values) }
  claim if succeeds { @examples == old @examples + 1 }
  claim if succeeds {
    @correct == old @correct + Int(result is some(guess) and guess.label == label)
  }

  // The one leaf that the example leads to counts it, under its own label.
  claim if succeeds { Leaf.tally.calls.size == 1 }
  claim if @schema.read(values) returns read and @schema.read_label(label) returns own {
    @schema.labels[own] == label and @has_learned(old self, (old @shape).find(read).leaf, own)
  }

  // It goes into that leaf's tallies by field, if it has them, and into no other's.
  claim if @schema.read(values) returns read and @schema.read_label(label) returns own {
    @has_tallied(old self, (old @shape).find(read).leaf, Seen { example: read, label: own })
  }

  // If that leaf splits, its tallied examples are divided between its two successors.
  claim if @schema.read(values) returns read and @schema.read_label(label) returns own {
    identical(@shape, old @shape)
      or @has_divided(old self, (old @shape).find(read), Seen { example: read, label: own })
  }

  // The leaves are reviewed when that's due, and after a split.
  claim if succeeds {
    Tree.review called or (@examples < @next_review == old @next_review and Tree.split never called)
  }

  example = @schema.read(values)
  position = @schema.read_label(label)
  place = @shape.find(example)
  prediction = prediction_from(@leaves[place.leaf].votes, @schema.labels)

  @absorb(place, example, position)
  if prediction is some(guess) and guess.label == label { @correct += 1 }
  prediction
}

fn Tree.absorb(edit self, place: Place, example: [Reading], label: Size) {
  claim @has_learned(old self, place.leaf, label)
  claim @has_tallied(old self, place.leaf, Seen { example, label })
  claim identical(@shape, old @shape) or @has_divided(old self, place, Seen { example, label })
  claim @examples == old @examples + 1 and identical(@options, old @options)
  claim Leaf.tally.calls.size == 1
  claim Tree.split called or identical(@shape, old @shape)
  claim Tree.review called
    or (@examples < @next_review == old @next_review and Tree.split never called)

  @examples += 1
  @leaves[place.leaf].tally(example, label)
  if @due_split(place.leaf) is some(split) {
    prove @leaves[place.leaf].tallies is some(tallies)
      and any other, count in tallies.counts { other != label and count > 0 }
    @split(place, split)
  }

  if @examples >= @next_review { @review(@options.max_tally_bytes) }
}

// How an example with this label, which reached this leaf, leaves a tree that was `before`.
spec fn Tree.has_learned(self, before: Tree, reached: Size, label: Size) -> Bool {
  others_are_unchanged = every at, leaf in before.leaves {
    at == reached or @leaves[at].has_counts_of(leaf)
  }

  (was, now) = (before.leaves[reached], @leaves[reached])
  if identical(@shape, before.shape) {
    others_are_unchanged
      and now.tallied == was.tallied + 1
      and now.votes.size == was.votes.size
      and every other, count in was.votes { now.votes[other] == count + Int(other == label) }
  } else {
    // A leaf that splits has tallied some other label too.
    others_are_unchanged
      and @retired == before.retired + was.tallied + 1
      and was.tallies is some(tallies)
      and any other, count in tallies.counts { other != label and count > 0 }
  }
}

// Which examples are in each leaf's tallies, once one more has reached a tree that was `before`.
spec fn Tree.has_tallied(self, before: Tree, reached: Size, one: Seen) -> Bool {
  has_split = @leaves.size > before.leaves.size
  is_reviewed = has_split or @examples >= before.next_review
  every at, leaf in @leaves {
    if at >= before.leaves.size or (at == reached and has_split) {
      leaf.seen().is_empty()
    } else {
      was = before.leaves[at]
      due = if at == reached and was.is_active() { was.seen() + [one] } else { was.seen() }
      if leaf.is_active() {
        identical(leaf.seen(), due)
      } else {
        is_reviewed or not was.is_active()
      }
    }
  }
}

// Whether a branch has replaced this leaf, and each answer leads to a leaf whose votes are the
// examples in the old one's tallies that give that answer.
spec fn Tree.has_divided(self, before: Tree, place: Place, one: Seen) -> Bool {
  some(:branch(question, yes_node, no_node)) = @shape.nodes.get(place.node) else return false
  some(:leaf(yes)) = @shape.nodes.get(yes_node) else return false
  some(:leaf(no)) = @shape.nodes.get(no_node) else return false
  seen = before.leaves[place.leaf].seen() + [one]
  others_are_unchanged = every at, node in before.shape.nodes {
    at == place.node or identical(@shape.nodes[at], node)
  }

  others_are_unchanged
    and yes == place.leaf
    and no == before.leaves.size
    and @leaves[yes].votes.sum() > 0
    and @leaves[no].votes.sum() > 0
    and @leaves[yes].has_votes_of(seen, question, true)
    and @leaves[no].has_votes_of(seen, question, false)
}

fn Tree.due_split(self, leaf: Size) -> Split? {
  tallies = try @leaves[leaf].tallies
  if not @has_room_to_split() or tallies.counts.sum() % @options.check_every != 0 { return none }
  tallies.justified_split(@options.doubt, @options.tie_limit)
}

fn Tree.has_room_to_split(self) -> Bool { @node_count() + 2 <= @options.max_nodes }

fn Tree.split(edit self, place: Place, split: Split) {
  proved require @has_room_to_split()
  proved require place.leaf < @leaves.size
    and @leaves[place.leaf].tallies is some(tallies)
    and tallies.justifies(split, @options.doubt, @options.tie_limit)

  @retired += @leaves[place.leaf].tallied
  @shape.split(place, split.question, @leaves.size)
  since = @leaves[place.leaf].tallies_since
  @leaves[place.leaf] = Leaf(split.yes, since)
  @leaves.push(Leaf(split.no, since))
  @next_review = @examples  // The new leaves need tallies at once.
}

// Adds a category, last in its field, as if it had been declared there and no example had had it
// yet. That raises `leaf_bytes`. If the active leaves then don't all fit the memory budget, the
// least promising are suspended, and if not even one would fit, the category is refused.
pub fn Tree.add_category(edit self, field: Str, category: Str) fails BadCategory | BudgetTooSmall {
  spec larger = old @leaf_bytes + 10 * (old @schema).labels.size

  claim (fails BadCategory) == not (old @schema).can_add(field, category)
  claim succeeds == ((old @schema).can_add(field, category) and larger <= @options.max_tally_bytes)
  claim if succeeds { @leaf_bytes == larger }
  claim if fails { identical(self, old self) }
  claim if succeeds {
    any at, one in @fields() {
      @schema.has_one_more(old @schema, at)
        and one.name == field
        and one.kind is :categorical(names)
        and names.last() == category
    }
  }

  // No example that was accepted before is refused now, or gets another prediction.
  claim every values: List<Value> {
    if (old self).predict(values) returns before {
      @predict(values) returns after and after == before
    }
  }

  claim @has_lost_only_tallies(old self)

  // No leaf resumes. As many stay active as there's room for, and they're the most promising.
  claim every at, leaf in @leaves { not leaf.is_active() or (old @leaves)[at].is_active() }
  claim @active_leaves() == min((old self).active_leaves(), @options.max_tally_bytes / @leaf_bytes)
  claim every kept, active in @leaves {
    every dropped, was in old @leaves {
      if active.is_active() and was.is_active() and not @leaves[dropped].is_active() {
        was.promise(@examples) <= (old @leaves)[kept].promise(@examples)
      }
    }
  }

  claim Tree.split never called and Tree.review never called
  claim @next_review == old @next_review and identical(@options, old @options)

  // Memory is freed before more is taken, so that the budget holds in between too.
  claim before cut_back(_, _, _) { Leaf.add_category never called }

  at = @schema.check_addition(field, category)
  needed_bytes = @leaf_bytes + category_charge(@schema)
  if needed_bytes > @options.max_tally_bytes { fail BudgetTooSmall { needed_bytes } }

  cut_back(edit @leaves, @options.max_tally_bytes / Positive(needed_bytes), @examples)
  @schema.add_category(at, category)
  add_category_to_all(edit @leaves, at)
  @leaf_bytes = Positive(needed_bytes)
}

// Changes the memory budget, and suspends or resumes leaves to suit it.
pub fn Tree.set_max_tally_bytes(edit self, bytes: Size) fails BudgetTooSmall {
  claim fails == (bytes < @leaf_bytes)
  claim if fails { identical(self, old self) }
  claim if succeeds { @options.max_tally_bytes == bytes and Tree.review called }
  claim @has_lost_only_tallies(old self)

  if bytes < @leaf_bytes { fail BudgetTooSmall { needed_bytes: @leaf_bytes } }
  @review(bytes)
}

// Whether it has all that it had learned, except for the tallies of the leaves that are suspended.
spec fn Tree.has_lost_only_tallies(self, before: Tree) -> Bool {
  @examples == before.examples
    and @correct == before.correct
    and @leaves.size == before.leaves.size
    and every at, leaf in @leaves { leaf.is_kept_from(before.leaves[at]) }
}

// Sets the memory budget, and gives it to the most promising leaves.
fn Tree.review(edit self, budget: Size) {
  claim share_out.calls.size == 1
  claim @options.max_tally_bytes == budget and @uses_all_its_room()

  share_out(edit @leaves, @capacity(budget), @schema, @options.bins, @examples)
  @options.max_tally_bytes = budget
  @next_review = @examples + review_period(@node_count())
}

// Whether as many leaves are active as the budget has room for, so long as any could split. This
// checks `capacity`, so it mustn't call it.
spec fn Tree.uses_all_its_room(self) -> Bool {
  @active_leaves()
    == if @node_count() + 2 > @options.max_nodes {
      0
    } else {
      min(@leaves.size, @options.max_tally_bytes / @leaf_bytes)
    }
}

// How many leaves may be active. Tallies only serve to choose a split, so a full tree needs none.
fn Tree.capacity(self, budget: Size) -> Size {
  if @has_room_to_split() { budget / @leaf_bytes } else { 0 }
}

// A review ranks every leaf, so a large tree has them less often.
fn review_period(nodes: Size) -> Int { max(review_interval, 2 * nodes) }

// The fields, each with its categories, in the order that they were declared.
pub fn Tree.fields(self) -> [Field] { @schema.fields }

pub fn Tree.labels(self) -> [Text] { @schema.labels }

pub fn Tree.node_count(self) -> Size { @shape.nodes.size }

pub fn Tree.leaf_count(self) -> Size { @leaves.size }

// How many leaves have tallies. The rest are suspended: they predict, but can't split.
pub fn Tree.active_leaves(self) -> Size { @leaves.count(leaf => leaf.is_active()) }

// The share of examples that were predicted before they were learned, or none before the first.
pub fn Tree.accuracy(self) -> F64? {
  if @examples == 0 { none } else { F64(@correct) / F64(@examples) }
}

// What the tree has learned, as rules that can be printed. Any example meets the conditions of
// exactly one, which has the label that `predict` gives it. There are none before the first
// example.
pub fn Tree.rules(self) -> List<Rule> { rules_of(@shape, @leaves, @schema) }
