// A tree's branches, which lead each example to a numbered leaf. The nodes are in one list, with
// the root first and children after their parent, so no walk has to recurse, however deep the tree
// is.

import ./envelope { BadSave }
import ./question { Question, Test, passes }
import ./schema { Reading }
import ./wire { Reader, Writer, check }

pub type Node = leaf(Size) | branch(question: Question, yes: Size, no: Size)

pub type Shape { pub readonly nodes: List<Node> }
  claim not @nodes.is_empty() and every at, node in @nodes {
    if node is :branch(_, yes, no) { at < yes < no < @nodes.size }
  }

// The node that an example ends at, if it starts from this one and follows its answers.
spec fn Shape.end_from(self, node: Int, example: [Reading]) -> Int {
  decreases @nodes.size - node

  some(:branch(question, yes, no)) = @nodes.get(node) else return node
  @end_from(if passes(example, question) { yes } else { no }, example)
}

pub fn Shape.new() -> Shape { Shape { nodes: [:leaf(0)] } }

// A leaf's position among the nodes, and its number.
pub data Place { node: Size, leaf: Size }

pub fn Shape.find(self, example: [Reading]) -> Place {
  claim terminates
  claim result.node == @end_from(0, example) and @nodes[result.node] == :leaf(result.leaf)

  var node: Size = 0
  loop {
    decreases @nodes.size - node

    match @nodes[node] {
      :leaf(leaf) => return Place { node, leaf }
      :branch(question, yes, no) => node = if question.is_true_of(example) { yes } else { no }
    }
  }
}

// Turns a leaf into a branch. Its number goes to the "yes" side, and `new_leaf` to the "no" side.
pub fn Shape.split(edit self, place: Place, question: Question, new_leaf: Size) {
  @nodes[place.node] = :branch(question, @nodes.size, @nodes.size + 1)
  @nodes.push(:leaf(place.leaf))
  @nodes.push(:leaf(new_leaf))
}

pub fn Shape.leaf_count(self) -> Size { (@nodes.size + 1) / 2 }

const leaf_tag = 0
const cut_tag = 1
const category_tag = 2

// Writes the list of nodes. Each begins with a tag. A leaf then has its number, and a branch has
// its cut or its category, its field, and where yes and no lead.
pub fn Shape.save(self, edit out: Writer) {
  out.size(@nodes.size)
  for node in @nodes {
    match node {
      :leaf(leaf) => out.counts([leaf_tag, leaf])
      :branch(question, yes, no) => {
        match question.test {
          :at_most(threshold) => {
            out.size(cut_tag)
            out.number(threshold)
          }
          :equals(category) => out.counts([category_tag, category])
        }

        out.counts([question.field, yes, no])
      }
    }
  }
}

pub fn Shape.decode(edit input: Reader, max_nodes: Size) -> Shape fails BadSave {
  claim if succeeds {
    result.nodes.size <= max_nodes and result.nodes.size % 2 == 1
  }

  size = input.size(most: max_nodes)
  check(size % 2 == 1)

  var nodes = List<Node>()
  for at in 0..size {
    node = decode_node(edit input)
    if node is :branch(_, yes, no) { check(at < yes < no < size) }
    nodes.push(node)
  }

  Shape { nodes }
}

fn decode_node(edit input: Reader) -> Node fails BadSave {
  test: Test = match input.size() {
    shape.leaf_tag => return :leaf(input.size())
    shape.cut_tag => :at_most(input.number())
    shape.category_tag => :equals(input.size())
    else => fail :damaged
  }

  question = Question { field: input.size(), test }
  :branch(question, input.size(), input.size())
}
