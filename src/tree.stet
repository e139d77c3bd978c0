// A rooted tree that forks in two, used for both species and genes.
//
// The nodes are in a list, with each subtree in one run that ends at its root. So a loop over the
// list meets children before their parents, and no tree is too deep for the stack.

// The two children of an ancestor, in the order in which they were written.
pub data Fork { upper: Size, lower: Size }

pub data Node {
  name: Text,   // Every tip has one, and a species ancestor may.
  fork: Fork?,  // A tip has none.
  first: Size,  // Where this node's subtree starts in the list. That's always a tip.
  parent: Size? = none,
  depth: Size = 0,
}

pub type Tree { pub readonly nodes: List<Node> }
  where nodes.size > 0,
    every at in 0..nodes.size { fits_children(nodes, at) },
    every at in 0..nodes.size { fits_parent(nodes, at) }

fn fits_children(nodes: [Node], at: Size) -> Bool {
  node = nodes[at]
  Fork { upper, lower } = node.fork else return node.first == at
  upper < lower
    and lower + 1 == at
    and nodes[lower].first == upper + 1
    and node.first == nodes[upper].first
    and node.first <= upper
    and nodes[upper].parent == at
    and nodes[lower].parent == at
}

fn fits_parent(nodes: [Node], at: Size) -> Bool {
  node = nodes[at]
  parent = node.parent else return at == nodes.size - 1 and node.first == 0 and node.depth == 0
  at < parent < nodes.size
    and node.depth == nodes[parent].depth + 1
    and nodes[parent].fork is some(fork)
    and (fork.upper == at or fork.lower == at)
}

pub fn Tree.size(self) -> Size { @nodes.size }

pub fn Tree.root(self) -> Size { @nodes.size - 1 }

pub fn Tree.is_tip(self, node: Size) -> Bool {
  require node < @size()
  claim never panics

  @nodes[node].fork is none
}

pub fn Tree.tips_by_name(self) -> Map<Text, Size> {
  var tips = Map<Text, Size>()
  for at, node in @nodes {
    if @is_tip(at) { tips[node.name] = at }
  }

  tips
}

// Returns whether `node` is `ancestor` or one of its descendants.
pub fn Tree.covers(self, ancestor: Size, node: Size) -> Bool {
  require ancestor < @size()
  claim never panics

  @nodes[ancestor].first <= node <= ancestor
}

// Returns the lowest node that covers both `a` and `b`.
pub fn Tree.common_ancestor(self, a: Size, b: Size) -> Size {
  require a < @size() and b < @size()
  claim result < @size() and @covers(result, a) and @covers(result, b)
  claim every other in 0..@size() {
    if @covers(other, a) and @covers(other, b) { @covers(other, result) }
  }

  var ancestor = a
  while not @covers(ancestor, b) {
    prove every other in 0..@size() {
      if @covers(other, ancestor) and other != ancestor {
        @nodes[ancestor].parent is some(parent) and @covers(other, parent)
      }
    } by {
      descends(self, other, ancestor)
    }

    ancestor = @nodes[ancestor].parent else panic("the root covers every node")
  }

  ancestor
}

// What follows from one node's being at or below another.
pub proof fn descends(tree: Tree, ancestor: Size, node: Size) {
  require ancestor < tree.size() and node < tree.size()
  decreases ancestor
  claim if tree.covers(ancestor, node) {
    tree.nodes[ancestor].first <= tree.nodes[node].first
      and tree.nodes[ancestor].depth <= tree.nodes[node].depth
  }

  claim if tree.covers(ancestor, node) and node != ancestor {
    tree.nodes[node].parent is some(parent) and tree.covers(ancestor, parent)
  }

  if tree.nodes[ancestor].fork is some(fork) {
    descends(tree, fork.upper, node)
    descends(tree, fork.lower, node)
  }
}

// The other claims lean on `covers`, so this ties it to the links from children to their parents.
pub proof fn covers_follows_parents(tree: Tree, ancestor: Size, node: Size) {
  require ancestor < tree.size() and node < tree.size()
  claim tree.covers(ancestor, node)
    == (node == ancestor
      or (tree.nodes[node].parent is some(parent) and tree.covers(ancestor, parent)))

  descends(tree, ancestor, node)
  if tree.nodes[node].parent is some(parent) { descends(tree, ancestor, parent) }
}

// Builds a Tree from its tips up.
pub type Builder { nodes: List<Node> = [] }

pub fn Builder.new() -> Builder { Builder {} }

pub fn Builder.add_tip(edit self, name: Str) {
  @nodes.push(Node { name, fork: none, first: @nodes.size })
}

// Gives the last two subtrees a parent.
pub fn Builder.join(edit self) {
  lower = @nodes.size - 1
  upper = @nodes[lower].first - 1
  @nodes[upper].parent = @nodes.size
  @nodes[lower].parent = @nodes.size
  @nodes.push(Node { name: "", fork: Fork { upper, lower }, first: @nodes[upper].first })
}

// The root of the last subtree.
pub fn Builder.last(self) -> Size { @nodes.size - 1 }

pub fn Builder.name_if_unnamed(edit self, node: Size, take name: Text) {
  if @nodes[node].name.is_empty() { @nodes[node].name = name }
}

// All the subtrees have to have been joined into one.
pub fn Builder.finish(take self) -> Tree {
  var nodes = take @nodes
  for at in reverse 0..nodes.size {
    if nodes[at].parent is some(parent) { nodes[at].depth = nodes[parent].depth + 1 }
  }

  Tree { nodes }
}
