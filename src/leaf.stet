// The end of a path through the tree, where examples are counted and predictions come from.

import ./schema { Reading }
import ./tallies { Tallies }

pub type Leaf {
  // The examples that its prediction rests on, by label: its own, and its side of its parent's.
  pub readonly votes: List<Size>,
  pub readonly tallied: Size = 0,  // How many examples have ended at this leaf.
  pub readonly tallies: Tallies,
}

pub fn Leaf.new(take votes: List<Size>, take tallies: Tallies) -> Leaf { Leaf { votes, tallies } }

pub fn Leaf.tally(edit self, example: [Reading], label: Size) {
  @votes[label] += 1
  @tallied += 1
  @tallies.add(example, label)
}
