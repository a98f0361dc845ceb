// What the tests in tests/ may see of a tree's insides. They import these from hoeffding.

// Whether each leaf is active, by its number.
pub fn activity(tree: Tree) -> List<Bool> { tree.leaves.map(leaf => leaf.is_active()) }

pub fn tallied_by_leaf(tree: Tree) -> List<Int> { tree.leaves.map(leaf => Int(leaf.tallied)) }

pub fn total_votes(tree: Tree) -> Int { tree.leaves.sum(leaf => leaf.votes.sum()) }

pub fn place_of(tree: Tree, values: [Value]) -> Place fails BadExample {
  tree.shape.find(tree.schema.read(values))
}

// The field that a branch asks about, and its cut or its category's position.
pub fn question_at(tree: Tree, node: Size) -> (Size, F64) {
  :branch(question, _, _) = tree.shape.nodes[node] else panic("the leaf that split is a branch")
  match question.test {
    :at_most(cut) => (question.field, cut)
    :equals(category) => (question.field, F64(category))
  }
}

pub fn are_equal_but_for_tallies(first: Tree, second: Tree) -> Bool {
  first.suspended() == second.suspended()
}

// All that a tree holds besides its tallies and when they began.
fn Tree.suspended(self) -> Tree {
  var tree = copy self
  for edit leaf in tree.leaves {
    leaf.suspend()
    leaf.activate(@schema, @options.bins, 0)
    leaf.suspend()
  }

  tree
}
