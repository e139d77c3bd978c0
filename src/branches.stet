// The branches of the gene file, and where they are in a tree that was chosen from it.
//
// A branch is known by the genes that it sets apart, and not by what the search did with it. So the
// labels and the guesses that are shown are true of the chosen tree, whatever the search did.
import ./family { Family, tips_by_name }
import ./support
import ./tree { Builder, Node, Tree }

// What the user allows. No support is below 0, so by default no branch is weak.
pub data Rules { min_support: F64 = 0.0 }

// Returns the support of the branch above a node, if that makes it weak.
pub fn Rules.weak_support(self, node: Node) -> F64? {
  if @min_support == 0.0 or node.fork is none or node.parent is none { return none }
  value = try support.of_label(node.name)
  if value < @min_support { value } else { none }
}

// Sums up a group of genes, by their nodes in the file. The file's own groups have no gaps, so any
// group that has the same Group as one of those has the same genes.
type Group { first: Size, last: Size, count: Size }

fn Group.joined(self, other: Group) -> Group {
  Group {
    first: min(@first, other.first),
    last: max(@last, other.last),
    count: @count + other.count,
  }
}

// Returns the group below each node. `in_file` gives each tip's node in the file.
fn groups_of(tree: Tree, in_file: fn(Size) -> Size) -> List<Group> {
  var groups = List<Group>()
  for at, node in tree.nodes {
    groups.push(match node.fork {
      some(pair) => groups[pair.upper].joined(groups[pair.lower])
      none => Group { first: in_file(at), last: in_file(at), count: 1 }
    })
  }

  groups
}

// `by_group` has each branch of the file, as the node whose label it has.
pub type Branches { file: read Family, rules: Rules, by_group: Map<Group, Size> }

pub fn Branches.new(file: Family, rules: Rules) -> Branches {
  var by_group = Map<Group, Size>()
  for at, group in groups_of(file.genes, tip => tip) {
    if not file.genes.nodes[at].is_guessed { by_group[group] = at }
  }

  Branches { file, rules, by_group }
}

// Says for each node whether every allowed tree has the branch above it.
pub fn Branches.required(self) -> List<Bool> {
  var is_required = List.filled(@file.genes.size(), false)
  for _, branch in @by_group {
    is_required[branch] = @rules.weak_support(@file.genes.nodes[branch]) is none
  }

  is_required
}

// Lists the weak branches, best supported first. Nodes are in the order of their labels in the
// file.
pub fn Branches.weak(self) -> List<Size> {
  found = @by_group.filter_map(
    (_, branch) => (-(try @rules.weak_support(@file.genes.nodes[branch])), branch)
  )
  found.sorted_by(entry => entry).map(entry => entry.1)
}

// Gives each ancestor of `chosen` its branch's label, or marks it as guessed. Returns none if the
// tree isn't allowed.
pub fn Branches.label(self, chosen: Tree) -> Family? {
  genes = @file.genes
  tips = tips_by_name(genes)
  groups = groups_of(chosen, tip => tips[chosen.nodes[tip].name])

  var builder = Builder(), homes = List<Size?>(), is_missing = @required()
  for at, node in chosen.nodes {
    branch = @by_group.get(groups[at])
    if branch is some(found) { is_missing[found] = false }
    if chosen.is_tip(at) {
      builder.add_tip(node.name)
      homes.push(@file.homes[tips[node.name]])
    } else {
      if branch is some(found) { builder.join(genes.nodes[found].name) } else { builder.guess() }
      homes.push(none)
    }
  }

  // Each gene's branch is required, so a tree of the same size has each gene once.
  if is_missing.has(true) or chosen.size() != genes.size() { return none }

  Family { species: @file.species, genes: builder.finish(), homes }
}
