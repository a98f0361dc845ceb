// The end of a path through the tree, where examples are counted and predictions come from.

import ./counts { zeros }

pub type Leaf {
  pub readonly votes: List<Size>,  // The examples that its prediction rests on, by label.
  pub readonly tallied: Size = 0,  // How many examples have ended at this leaf.
}

pub fn Leaf.new(label_count: Size) -> Leaf { Leaf { votes: zeros(label_count) } }

pub fn Leaf.tally(edit self, label: Size) {
  @votes[label] += 1
  @tallied += 1
}
