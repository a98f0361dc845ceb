// How a check fails. A `main` that fails prints what was broken, and exits with 1.

import hoeffding { Tree }

pub data Broken { what: Text }

pub fn check(holds: Bool, what: Str) fails Broken {
  if not holds { fail Broken { what } }
}

pub fn check_counts(tree: Tree, correct: Size, nodes: Size, active: Size) fails Broken {
  found = (tree.correct, tree.node_count(), tree.active_leaves())
  check(found == (correct, nodes, active), "correct, nodes and active leaves are {found}")
}
