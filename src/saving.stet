// Saves a tree as bytes, and restores it from them. In format 1, the envelope's body is:
//
//     declarations  see Schema.save
//     options       in the order that Options has them
//     counts        examples, correct, retired and next_review
//     nodes         see Shape.save
//     leaves        each in turn, see Leaf.save
//     weight        0 for a light save, which ends here, or 1 for a full one
//     tallies       for each active leaf: its number, when they began, their size, see Tallies.save
//
// People keep their saves, so a change to any of these needs a new format, beside a reader for
// this.
//
// Each part has a `save` that writes it, and a `decode` that reads and checks it. Tallies are
// decoded where they lie, and `from_saved` then builds those that there's room for.

part of hoeffding

// No stream is this long, and a restored tree's counts need room to go on.
const most_examples = 1 << 55

type Weight = light | full

// Returns bytes that restore to a tree which can't be told from this one. They hold some of the
// examples' actual numbers.
pub fn Tree.save(self) -> List<u8> { @save_as(:full) }

// Returns the tree without its tallies. It restores to one that predicts the same, and whose leaves
// gather their evidence for a split afresh.
pub fn Tree.save_light(self) -> List<u8> { @save_as(:light) }

fn Tree.save_as(self, weight: Weight) -> List<u8> {
  claim envelope.is_intact(result)

  var out = Writer { bytes: envelope.unsealed() }
  @schema.save(edit out)
  @options.save(edit out)
  out.counts([@examples, @correct, @retired, @next_review])
  @shape.save(edit out)
  for leaf in @leaves { leaf.save(edit out) }

  out.size(Int(weight))
  if weight is :full { @save_tallies(edit out) }

  envelope.seal(edit out.bytes)
  out.bytes
}

fn Tree.save_tallies(self, edit out: Writer) {
  for at, leaf in @leaves {
    tallies = leaf.tallies else continue
    var part = Writer {}
    tallies.save(edit part)
    out.counts([at, leaf.tallies_since])
    out.sized(part.bytes)
  }
}

// Restores either kind of save. With a budget, the result is as if `set_max_tally_bytes` had then
// been called, but the tallies never take more than that budget.
pub fn Tree.restore(save: [u8], max_tally_bytes: Size? = none) -> Tree
    fails BadSave | BudgetTooSmall {
  claim terminates
  claim if succeeds { envelope.is_intact(save) }
  claim if succeeds and max_tally_bytes is some(budget) {
    result.options.max_tally_bytes == budget and Tree.review called
  }

  claim if succeeds { result.uses_all_its_room() }

  Contents { tree: suspended, weight, kept } = take Contents.decode(save)
  var tree = suspended, are_active = kept.map(one => one is not none)
  if max_tally_bytes is some(budget) {
    if budget < tree.leaf_bytes { fail BudgetTooSmall { needed_bytes: tree.leaf_bytes } }
    tree.options.max_tally_bytes = budget

    // Tallies that the review would throw away are left in the save. That can only lower their
    // leaves' rank, so the review still chooses the same ones.
    are_active = chosen_if_active(tree.leaves, are_active, tree.capacity(budget), tree.examples)
  }

  put_back_tallies(edit tree.leaves, kept, are_active, tree.schema, tree.options.bins)

  // One review does for a light save with a new budget too. The first of two would activate the
  // most promising leaves, which leaves their order as it was.
  if weight is :light or max_tally_bytes is not none { tree.review(tree.options.max_tally_bytes) }
  tree
}

// A save that's cut short, has anything after its end, or has any one byte changed is refused.
pub proof fn a_spoiled_save_is_refused(tree: Tree, spoiled: [u8], budget: Size?) {
  require envelope.is_spoiled(spoiled, tree.save())
    or envelope.is_spoiled(spoiled, tree.save_light())

  claim not (Tree.restore(spoiled, budget) returns _)

  if envelope.is_spoiled(spoiled, tree.save()) {
    envelope.spoiling_shows(spoiled, tree.save())
  } else {
    envelope.spoiling_shows(spoiled, tree.save_light())
  }
}

// Gives the chosen leaves their tallies back, if they had any.
fn put_back_tallies(
  edit leaves: [Leaf],
  kept: [Kept?],
  chosen: [Bool],
  schema: Schema,
  bins: BinLimit,
) fails BadSave {
  require leaves.size == kept.size == chosen.size
  proved require leaves.all(leaf => not leaf.is_active())

  claim leaves.count(leaf => leaf.is_active()) <= chosen.count(is_chosen => is_chosen)
  claim if succeeds {
    every at, leaf in leaves { leaf.is_active() == (chosen[at] and kept[at] is not none) }
  }

  claim every leaf in leaves { leaf.is_made_for(schema, bins) }
  claim leaves.sum(leaf => leaf.tallied) == (old leaves).sum(leaf => leaf.tallied)

  for at, entry in kept {
    if chosen[at] and entry is some(one) {
      saved = SavedTallies.decode(one.bytes, schema, bins)
      leaves[at].put_back_tallies(Tallies.from_saved(saved), one.since)
    }
  }
}

// An active leaf's tallies, as the save has them.
data Kept { since: Size, bytes: [u8] }

// A save that's been checked in full, before any memory is taken for tallies.
data Contents {
  tree: Tree,  // All its leaves are suspended.
  weight: Weight,
  kept: List<Kept?>,  // One for each leaf.
}

fn Contents.decode(save: [u8]) -> Contents fails BadSave {
  // Overflowing a leaf's charge would take billions of both fields and labels.
  claim never panics except [leaf_charge]
  claim if succeeds { envelope.is_intact(save) }
  claim if succeeds { result.tree.leaves.all(leaf => not leaf.is_active()) }
  claim if succeeds {
    (tree, kept) = (result.tree, result.kept)
    kept.size == tree.leaves.size
      and kept.count(one => one is not none)
        == if result.weight is :full {
          min(kept.size, tree.capacity(tree.options.max_tally_bytes))
        } else {
          0
        }
  }

  var input = Reader { rest: envelope.body_of(save) }
  tree = Tree.decode_suspended(edit input)
  weight = Weight.all.get(input.size()) else fail :damaged

  // A tree always has as many active leaves as its last review found room for.
  capacity = if weight is :full { tree.capacity(tree.options.max_tally_bytes) } else { 0 }
  var kept = List<Kept?>.filled(tree.leaves.size, none)
  for done in 0..min(capacity, kept.size) {
    invariant kept.size == tree.leaves.size and kept.count(one => one is not none) == done

    at = input.size(most: kept.size - 1)
    check(kept[at] is none)
    kept[at] = Kept { since: input.size(), bytes: input.sized() }
  }

  check(input.rest.is_empty())
  check_paths(tree.shape, tree.schema, (at, region) => {
    one = kept[at] else return
    saved = SavedTallies.decode(one.bytes, tree.schema, tree.options.bins)
    check(tree.leaves[at].could_have_tallied(saved.counts, one.since, tree.examples))
    saved.check_within(region)
  })

  Contents { tree, weight, kept }
}

// Decodes all but the tallies.
fn Tree.decode_suspended(edit input: Reader) -> Tree fails BadSave {
  claim never panics except [leaf_charge]
  claim if succeeds {
    result.leaves.all(
      leaf => not leaf.is_active()
        and leaf.votes.size == result.schema.labels.size
        and leaf.votes.sum() <= result.examples
    )
  }

  declared = Schema.decode(edit input)
  options = Options.decode(edit input)
  leaf_bytes = leaf_charge(declared, options.bins)
  check(leaf_bytes <= options.max_tally_bytes)

  examples = input.size(most: most_examples)
  correct = input.size(most: max(examples - 1, 0))  // The first example is always a miss.
  retired = input.size()
  next_review = input.size()

  branches = Shape.decode(edit input, options.max_nodes)
  check(examples < next_review <= examples + review_period(branches.nodes.size))

  var leaves = List<Leaf>()
  for done in 0..branches.leaf_count() {
    invariant leaves.size == done
    invariant leaves.all(
      leaf => not leaf.is_active()
        and leaf.votes.size == declared.labels.size
        and leaf.votes.sum() <= examples
    )

    leaves.push(Leaf.decode(edit input, declared.labels.size, examples))
  }

  check(counts_add_up(leaves, retired, examples))
  Tree {
    schema: declared,
    options,
    shape: branches,
    leaves,
    leaf_bytes: Positive(leaf_bytes),
    next_review,
    retired,
    examples,
    correct,
  }
}

// Each example was tallied in one leaf, past or present, and is a vote in at most one. Every leaf
// but the first was given some votes by its parent.
fn counts_add_up(leaves: [Leaf], retired: Size, examples: Size) -> Bool {
  proved require leaves.all(leaf => leaf.votes.sum() <= examples)

  claim never panics
  claim if result { examples == retired + leaves.sum(leaf => leaf.tallied) }

  leaves.sum(leaf => i128(leaf.tallied)) == examples - retired
    and leaves.sum(leaf => i128(leaf.votes.sum())) <= examples
    and if leaves.size == 1 {
      retired == 0
    } else {
      leaves.all(leaf => leaf.votes.sum() > leaf.tallied)
    }
}

fn Options.save(self, edit out: Writer) {
  out.number(@doubt)
  out.number(@tie_limit)
  out.counts([@check_every, @bins, @max_nodes, @max_tally_bytes])
}

fn Options.decode(edit input: Reader) -> Options fails BadSave {
  doubt = Probability.of(input.number()) else fail :damaged
  tie_limit = Bits.of(input.number()) else fail :damaged
  check_every = Positive.of(input.size()) else fail :damaged
  bins = BinLimit.of(input.size()) else fail :damaged
  max_nodes = Positive.of(input.size()) else fail :damaged
  Options { doubt, tie_limit, check_every, bins, max_nodes, max_tally_bytes: input.size() }
}
