// The branches of the gene file, and where they are in a tree that was chosen from it.
//
// A branch is known by the genes that it sets apart, and not by what the search did with it. So the
// labels and the guesses that are shown are true of the chosen tree, whatever the search did.
import ./family { Family }
import ./support
import ./tree { Builder, Fork, Node, Tree }

// How far the chosen tree may differ from the file's. No support is below 0, so by default no
// branch is weak.
pub data Rules { is_unrooted: Bool = false, min_support: F64 = 0.0 }

// Returns the support of the branch above a node, if that makes it weak.
pub fn Rules.weak_support(self, node: Node) -> F64? {
  if @min_support == 0.0 or node.fork is none or node.parent is none { return none }
  value = try support.of_label(node.name)
  if value < @min_support { value } else { none }
}

// Sums up a group of genes, by their nodes in the file. The file's own groups have no gaps, so any
// group that has the same Group as one of those has the same genes.
type Group { first: Size, last: Size, count: Size }

fn Group.joined(self, other: Group) -> Group {
  Group {
    first: min(@first, other.first),
    last: max(@last, other.last),
    count: @count + other.count,
  }
}

// Returns the group that each node's branch sets apart. `in_file` gives each tip's node in the
// file. With no root, a branch goes by its side that lacks the file's first gene.
fn groups_of(tree: Tree, is_unrooted: Bool, in_file: fn(Size) -> Size) -> List<Group> {
  var groups = List<Group>()
  for at, node in tree.nodes {
    groups.push(match node.fork {
      some(pair) => groups[pair.upper].joined(groups[pair.lower])
      none => Group { first: in_file(at), last: in_file(at), count: 1 }
    })
  }

  var node = tree.root()
  while is_unrooted and tree.nodes[node].fork is some(Fork { upper, lower }) {
    (child, sibling) = if groups[upper].first == 0 { (upper, lower) } else { (lower, upper) }
    groups[child] = if node == tree.root() {
      groups[sibling]
    } else {
      groups[sibling].joined(groups[node])
    }

    node = child
  }

  groups
}

// The children of the file's top fork, if it has just two.
fn top_pair(genes: Tree) -> Fork? {
  pair = try genes.nodes[genes.root()].fork
  if genes.nodes[pair.upper].is_guessed { none } else { pair }
}

// Of the two sides of an unrooted tree's top pair, says whether the later one stands for the
// branch.
fn replaces(later: Node, earlier: Node) -> Bool {
  earlier.fork is not none and (later.fork is none or support.is_lower(later.name, earlier.name))
}

// Lists the file's branches that aren't tips' branches, each as the node whose label it has.
pub fn inner(genes: Tree, rules: Rules) -> List<Size> {
  nodes = genes.nodes
  joined = if rules.is_unrooted { top_pair(genes) } else { none }
  spare_side = joined.map(pair => {
    if replaces(nodes[pair.lower], nodes[pair.upper]) { pair.upper } else { pair.lower }
  })

  below_root = List.filled_by(genes.root(), at => Size(at))
  below_root.filter(at => not genes.is_tip(at) and not nodes[at].is_guessed and at != spare_side)
}

// `by_group` has each branch of the file, as the node whose label it has.
pub type Branches {
  file: read Family,
  rules: Rules,
  pub readonly is_unrooted: Bool,
  by_group: Map<Group, Size>,
  written_root: Group?,  // What the top pair's first branch sets apart.
}

pub fn Branches.new(file: Family, rules: Rules) -> Branches {
  require file.genes.size() > 3

  nodes = file.genes.nodes
  is_unrooted = rules.is_unrooted or top_pair(file.genes) is none
  groups = groups_of(file.genes, is_unrooted, tip => tip)
  var by_group = Map<Group, Size>()
  for at, group in groups {
    if nodes[at].is_guessed { continue }
    edit branch = by_group.get_or_insert(group, at)
    if replaces(nodes[at], nodes[branch]) { branch = at }
  }

  written_root = top_pair(file.genes).map(pair => groups[pair.upper])
  Branches { file, rules, is_unrooted, by_group, written_root }
}

// The side of an unrooted tree's top pair that doesn't stand for their branch. Keeping it too makes
// the written root a fork by itself.
pub fn Branches.spare_side(self) -> Size? {
  pair = try top_pair(@file.genes)
  if not @is_unrooted { return none }
  if @by_group[try @written_root] == pair.upper { pair.lower } else { pair.upper }
}

// Says for each node whether every allowed tree has the branch above it.
pub fn Branches.required(self) -> List<Bool> {
  var is_required = List.filled(@file.genes.size(), false)
  for _, branch in @by_group {
    is_required[branch] = @rules.weak_support(@file.genes.nodes[branch]) is none
  }

  is_required
}

// Lists the weak branches, best supported first. Nodes are in the order of their labels in the
// file.
pub fn Branches.weak(self) -> List<Size> {
  found = @by_group.filter_map(
    (_, branch) => (-(try @rules.weak_support(@file.genes.nodes[branch])), branch)
  )
  found.sorted_by(entry => entry).map(entry => entry.1)
}

// Gives each ancestor of `chosen` its branch's label, or marks it as guessed. Returns none if the
// tree isn't allowed.
pub fn Branches.label(self, chosen: Tree) -> Family? {
  genes = @file.genes
  tips = genes.tips_by_name()
  if chosen.size() != genes.size() or chosen.tips_by_name().size != tips.size { return none }
  groups = groups_of(chosen, @is_unrooted, tip => tips[chosen.nodes[tip].name])

  var builder = Builder(), homes = List<Size?>(), is_missing = @required()
  for at, node in chosen.nodes {
    branch = @by_group.get(groups[at])
    if branch is some(found) { is_missing[found] = false }
    pair = node.fork else {
      builder.add_tip(node.name)
      homes.push(@file.homes[tips[node.name]])
      continue
    }

    is_new_root = @is_unrooted and at == chosen.root() and @written_root != groups[pair.upper]
    if branch is some(found) and not is_new_root {
      // With no root, an ancestor may be on the far side of a tip's branch, which has no label.
      builder.join(if genes.is_tip(found) { "" } else { genes.nodes[found].name })
    } else {
      builder.guess()
    }

    homes.push(none)
  }

  if is_missing.has(true) { return none }
  Family { species: @file.species, genes: builder.finish(), homes }
}
