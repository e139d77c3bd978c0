// The branches of the gene file, and where they are in a tree that was chosen from it.
//
// A branch is known by the genes that it sets apart, and not by what the search did with it. So the
// labels and the guesses that are shown are true of the chosen tree, whatever the search did.
import ./support
import ./tree { Builder, Fork, Node, Tree }

// What the command line says about how far the chosen tree may differ from the file's.
pub data Rules { ignores_root: Bool = false, min_support: F64? = none }

// Each branch goes by the node below it, whose label it has.
pub type Branches {
  pub readonly genes: read Tree,
  pub readonly rules: Rules,
  pub readonly is_unrooted: Bool,

  // An unrooted tree's top pair has one branch, and this is the side that doesn't stand for it.
  // Keeping it too makes the written root a fork by itself.
  pub readonly spare_side: Size?,
}

pub fn Branches.new(genes: Tree, rules: Rules) -> Branches {
  pair = top_pair(genes) else return Branches { genes, rules, is_unrooted: true, spare_side: none }
  if not rules.ignores_root {
    return Branches { genes, rules, is_unrooted: false, spare_side: none }
  }

  is_replaced = replaces(genes.nodes[pair.lower], genes.nodes[pair.upper])
  Branches {
    genes,
    rules,
    is_unrooted: true,
    spare_side: if is_replaced { pair.upper } else { pair.lower },
  }
}

// The children of the file's top fork, if it has just two.
fn top_pair(genes: Tree) -> Fork? {
  pair = try genes.nodes[genes.root()].fork
  if genes.nodes[pair.upper].is_guessed { none } else { pair }
}

// Of the two sides of an unrooted tree's top pair, says whether the later one stands for the
// branch.
fn replaces(later: Node, earlier: Node) -> Bool {
  earlier.fork is not none and (later.fork is none or support.is_lower(later.name, earlier.name))
}

// Whether a node stands for a branch of the file. The root counts as one, which holds every gene.
fn Branches.has(self, node: Size) -> Bool {
  not @genes.nodes[node].is_guessed and node != @spare_side
}

// Lists the branches that can have a support, which are all but the root and the tips' branches.
pub fn Branches.inner(self) -> List<Size> {
  below_root = List.filled_by(@genes.root(), node => Size(node))
  below_root.filter(node => @has(node) and not @genes.is_tip(node))
}

// Returns a branch's support, if that makes it weak.
fn Branches.weak_support(self, branch: Size) -> F64? {
  minimum = try @rules.min_support
  if @genes.is_tip(branch) or branch == @genes.root() { return none }
  value = try support.of_label(@genes.nodes[branch].name)
  if value < minimum { value } else { none }
}

// Whether the file allows any tree but the one that's written. One or two genes make only one.
pub fn Branches.leave_a_choice(self) -> Bool {
  @genes.size() > 3 and (@is_unrooted or @required().has(false))
}

// Says for each node whether every allowed tree has the branch above it.
pub fn Branches.required(self) -> List<Bool> {
  List.filled_by(@genes.size(), node => @has(node) and @weak_support(node) is none)
}

// Lists the weak branches, best supported first. Nodes are in the order of their labels in the
// file.
pub fn Branches.weak(self) -> List<Size> {
  found = @inner().filter_map(branch => (-(try @weak_support(branch)), branch))
  found.sorted_by(entry => entry).map(entry => entry.1)
}

// Gives each ancestor of `chosen` its branch's label, or marks it as guessed. Returns none if the
// tree isn't allowed.
pub fn Branches.label(self, chosen: Tree) -> Tree? {
  tips = @genes.tips_by_name()
  if chosen.size() != @genes.size() or chosen.tips_by_name().size != tips.size { return none }
  groups = groups_of(chosen, @is_unrooted, tip => tips[chosen.nodes[tip].name])

  written = groups_of(@genes, @is_unrooted, tip => tip)
  written_root = top_pair(@genes).map(pair => written[pair.upper])
  var by_group = Map<Group, Size>()
  for node, group in written {
    if @has(node) { by_group[group] = node }
  }

  var builder = Builder(), is_missing = @required()
  for at, node in chosen.nodes {
    branch = by_group.get(groups[at])
    if branch is some(found) { is_missing[found] = false }
    pair = node.fork else {
      builder.add_tip(node.name)
      continue
    }

    is_new_root = @is_unrooted and at == chosen.root() and written_root != groups[pair.upper]
    if branch is some(found) and not is_new_root {
      // With no root, an ancestor may be on the far side of a tip's branch, which has no label.
      builder.join(if @genes.is_tip(found) { "" } else { @genes.nodes[found].name })
    } else {
      builder.guess()
    }
  }

  if is_missing.has(true) { none } else { builder.finish() }
}

// Sums up a group of genes, by their nodes in the file. The file's own groups have no gaps, so any
// group that has the same Group as one of those has the same genes.
type Group { first: Size, last: Size, count: Size }

fn Group.joined(self, other: Group) -> Group {
  Group {
    first: min(@first, other.first),
    last: max(@last, other.last),
    count: @count + other.count,
  }
}

// Returns the group that each node's branch sets apart. `in_file` gives each tip's node in the
// file. With no root, a branch goes by its side that lacks the file's first gene.
fn groups_of(tree: Tree, is_unrooted: Bool, in_file: fn(Size) -> Size) -> List<Group> {
  var groups = List<Group>()
  for at, node in tree.nodes {
    groups.push(match node.fork {
      some(pair) => groups[pair.upper].joined(groups[pair.lower])
      none => Group { first: in_file(at), last: in_file(at), count: 1 }
    })
  }

  var node = tree.root()
  while is_unrooted and tree.nodes[node].fork is some(Fork { upper, lower }) {
    (child, sibling) = if groups[upper].first == 0 { (upper, lower) } else { (lower, upper) }
    groups[child] = if node == tree.root() {
      groups[sibling]
    } else {
      groups[sibling].joined(groups[node])
    }

    node = child
  }

  groups
}
