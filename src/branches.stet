// The branches of the gene file, and where they are in a tree that was chosen from it.
//
// A branch is known by the genes that it sets apart, and not by what the search did with it. So the
// supports and the guesses that are shown are true of the chosen tree, whatever the search did.
import ./family { Evidence }
import ./gene_file { GeneFile }
import ./support
import ./tree { Fork, Tree }

// What the command line says about how far the chosen tree may differ from the file's.
pub data Rules { ignores_root: Bool = false, min_support: F64? = none }

// Each branch goes by the node below it.
pub type Branches {
  pub readonly file: read GeneFile,
  pub readonly rules: Rules,
  pub readonly is_unrooted: Bool,

  // An unrooted tree's top pair has one branch, and this is the side that doesn't stand for it.
  // Keeping it too makes the written root a fork by itself.
  pub readonly spare_side: Size?,
}

pub fn Branches.new(file: GeneFile, rules: Rules) -> Branches {
  pair = top_pair(file)
  is_unrooted = rules.ignores_root or file.is_marked_unrooted or pair is none
  spare_side = if is_unrooted { pair.map(sides => spare_side_of(file, sides)) } else { none }
  Branches { file, rules, is_unrooted, spare_side }
}

// The children of the file's top fork, if it has just two.
fn top_pair(file: GeneFile) -> Fork? {
  pair = try file.tree.nodes[file.tree.root()].fork
  if file.is_filler[pair.upper] { none } else { pair }
}

// A tip stands for the branch if there is one, and otherwise the side with the lower support does.
// A tie goes to the side that's written first.
fn spare_side_of(file: GeneFile, pair: Fork) -> Size {
  Fork { upper, lower } = pair
  if file.tree.is_tip(upper) { return lower }
  if file.tree.is_tip(lower) { return upper }
  if support.is_lower(file.supports[lower], file.supports[upper]) { upper } else { lower }
}

// Whether a node stands for a branch of the file. The root counts as one, which holds every gene.
fn Branches.has(self, node: Size) -> Bool { not @file.is_filler[node] and node != @spare_side }

// Lists the branches that can have a support, which are all but the root and the tips' branches.
pub fn Branches.inner(self) -> List<Size> {
  below_root = List.filled_by(@file.tree.root(), node => Size(node))
  below_root.filter(node => @has(node) and not @file.tree.is_tip(node))
}

// Returns a branch's support, if that makes it weak.
fn Branches.weak_support(self, branch: Size) -> F64? {
  minimum = try @rules.min_support
  value = try @file.supports[branch]?.value
  if value < minimum { value } else { none }
}

// Whether the file allows any tree but the one that's written. One or two genes make only one.
pub fn Branches.leave_a_choice(self) -> Bool {
  @file.tips.size > 2 and (@is_unrooted or @required().has(false))
}

// Says for each node whether every allowed tree has the branch above it.
pub fn Branches.required(self) -> List<Bool> {
  List.filled_by(@file.tree.size(), node => @has(node) and @weak_support(node) is none)
}

// Lists the weak branches, best supported first. Nodes are in the order of their labels in the
// file.
pub fn Branches.weak(self) -> List<Size> {
  found = @inner().filter_map(branch => (-(try @weak_support(branch)), branch))
  found.sorted_by(entry => entry).map(entry => entry.1)
}

// Finds each branch of `chosen` in the file, or calls it a guess. Returns none if the tree isn't
// allowed.
pub fn Branches.evidence_for(self, chosen: Tree) -> List<Evidence>? {
  if chosen.size() != @file.tree.size() or chosen.tips_by_name().size != @file.tips.size {
    return none
  }

  written = groups_of(@file.tree, @is_unrooted, tip => tip)
  written_root = top_pair(@file).map(pair => written[pair.upper])
  var by_group = Map<Group, Size>()
  for node, group in written {
    if @has(node) { by_group[group] = node }
  }

  groups = groups_of(chosen, @is_unrooted, tip => @file.tips[chosen.nodes[tip].name])
  var evidence = List<Evidence>.filled(chosen.size(), :guessed), is_missing = @required()
  for node, group in groups {
    branch = by_group.get(group) else continue
    is_missing[branch] = false
    evidence[node] = :in_file(@file.supports[branch]?.written)
  }

  if @is_unrooted
      and chosen.nodes[chosen.root()].fork is some(pair)
      and groups[pair.upper] != written_root {
    evidence[chosen.root()] = :guessed
  }

  if is_missing.has(true) { none } else { evidence }
}

// Sums up a group of genes, by their nodes in the file. The file's own groups have no gaps, so any
// group that has the same Group as one of those has the same genes.
type Group { first: Size, last: Size, count: Size }

fn Group.joined(self, other: Group) -> Group {
  Group {
    first: min(@first, other.first),
    last: max(@last, other.last),
    count: @count + other.count,
  }
}

// Returns the group that each node's branch sets apart. `in_file` gives each tip's node in the
// file. With no root, a branch goes by its side that lacks the file's first gene.
fn groups_of(tree: Tree, is_unrooted: Bool, in_file: fn(Size) -> Size) -> List<Group> {
  var groups = List<Group>()
  for at, node in tree.nodes {
    groups.push(match node.fork {
      some(pair) => groups[pair.upper].joined(groups[pair.lower])
      none => Group { first: in_file(at), last: in_file(at), count: 1 }
    })
  }

  var node = tree.root()
  while is_unrooted and tree.nodes[node].fork is some(Fork { upper, lower }) {
    (child, sibling) = if groups[upper].first == 0 { (upper, lower) } else { (lower, upper) }
    groups[child] = if node == tree.root() {
      groups[sibling]
    } else {
      groups[sibling].joined(groups[node])
    }

    node = child
  }

  groups
}
