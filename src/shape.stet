// A tree's branches, which lead each example to a numbered leaf. The nodes are in one list, with
// the root first and children after their parent, so no walk has to recurse, however deep the tree
// is.

import ./question { Question }
import ./schema { Reading }

pub type Node = leaf(Size) | branch(question: Question, yes: Size, no: Size)

pub type Shape { pub readonly nodes: List<Node> }

pub fn Shape.new() -> Shape { Shape { nodes: [:leaf(0)] } }

// A leaf's position among the nodes, and its number.
pub data Place { node: Size, leaf: Size }

pub fn Shape.find(self, example: [Reading]) -> Place {
  var node: Size = 0
  loop {
    match @nodes[node] {
      :leaf(leaf) => return Place { node, leaf }
      :branch(question, yes, no) => node = if question.is_true_of(example) { yes } else { no }
    }
  }
}

// Turns a leaf into a branch. Its number goes to the "yes" side, and `new_leaf` to the "no" side.
pub fn Shape.split(edit self, place: Place, question: Question, new_leaf: Size) {
  @nodes[place.node] = :branch(question, @nodes.size, @nodes.size + 1)
  @nodes.push(:leaf(place.leaf))
  @nodes.push(:leaf(new_leaf))
}
