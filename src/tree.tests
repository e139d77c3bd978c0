// ((a, b), (c, (d, e))), whose nodes are numbered a b ab c d e de cde root.
fn five_tips() -> Tree {
  var builder = Builder()
  for name in ["a", "b", "ab", "c", "d", "e", "de", "cde", "root"] {
    if name.size == 1 { builder.add_tip(name) } else { builder.join() }
  }

  builder.finish()
}

test "each node knows its depth and its parent" {
  tree = five_tips()
  expect tree.nodes.map(node => Int(node.depth)) == [2, 2, 1, 2, 3, 3, 2, 1, 0]
  expect tree.nodes.filter_map(node => node.parent) == [2, 2, 8, 7, 6, 6, 7, 8]
}

test "the common ancestor is the lowest one" {
  tree = five_tips()
  expect tree.common_ancestor(0, 0) == 0
  expect tree.common_ancestor(4, 5) == 6
  expect tree.common_ancestor(5, 3) == 7
  expect tree.common_ancestor(7, 4) == 7
  expect tree.common_ancestor(1, 4) == 8
}
