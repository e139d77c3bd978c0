// A gene tree with only the branches that are to be kept, so that its forks may be of any size.
//
// A branch goes by the gene node below it. A fork is a group of ancestors that are joined by
// branches that aren't kept, and goes by any of them.
import ./forks { Child, shared_home }
import ./tree { Builder, Fork, Tree }

// A kept branch, seen from the fork at one end. `home` covers the genes that it leads to.
pub data Arm { branch: Size, is_up: Bool, home: Size }

pub type Skeleton {
  pub readonly species: read Tree,
  pub readonly genes: read Tree,  // The file's tree, with its fillers.
  pub readonly is_kept: List<Bool>,
  home_below: List<Size>,
  home_outside: List<Size>,  // For the genes that aren't below each node. The root's is unused.
}

pub fn Skeleton.new(
  species: Tree,
  genes: Tree,
  homes: [Size?],
  take is_kept: List<Bool>,
) -> Skeleton {
  var home_below = List<Size>()
  for at, node in genes.nodes {
    home_below.push(match node.fork {
      some(pair) => shared_home(species, home_below[pair.upper], home_below[pair.lower])
      none => homes[at] else panic("a tip has a home")
    })
  }

  var home_outside = copy home_below
  for at, node in reverse genes.nodes {
    pair = node.fork else continue
    for (child, sibling) in [(pair.upper, pair.lower), (pair.lower, pair.upper)] {
      home_outside[child] = if node.parent is none {
        home_below[sibling]
      } else {
        shared_home(species, home_outside[at], home_below[sibling])
      }
    }
  }

  Skeleton { species, genes, is_kept, home_below, home_outside }
}

pub fn Skeleton.arm(self, branch: Size, is_up: Bool) -> Arm {
  Arm { branch, is_up, home: if is_up { @home_outside[branch] } else { @home_below[branch] } }
}

pub fn Skeleton.set_kept(edit self, branch: Size, is_kept: Bool) { @is_kept[branch] = is_kept }

// The nearest kept branches below an ancestor, in their written order.
pub fn Skeleton.arms_below(self, ancestor: Size) -> List<Arm> {
  var arms = List<Arm>(), pending: List<Size> = [ancestor]
  while pending.pop() is some(node) {
    if node != ancestor and @is_kept[node] {
      arms.push(@arm(node, is_up: false))
    } else {
      pair = @genes.nodes[node].fork else panic("a tip's branch is kept")
      pending.extend([pair.lower, pair.upper])
    }
  }

  arms
}

// The arms of an ancestor's fork, in the order of their branches, so that any that goes up is last.
pub fn Skeleton.arms_of(self, ancestor: Size) -> List<Arm> {
  var top = ancestor
  while not @is_kept[top] and @genes.nodes[top].parent is some(parent) { top = parent }

  var arms = @arms_below(top)
  if top != @genes.root() { arms.push(@arm(top, is_up: true)) }
  arms
}

// The other arms of the fork that an arm leads to.
pub fn Skeleton.arms_beyond(self, arm: Arm) -> List<Arm> {
  if not arm.is_up { return @arms_below(arm.branch) }
  parent = @genes.nodes[arm.branch].parent else panic("no arm goes up from the root")
  @arms_of(parent).filter(other => other.branch != arm.branch)
}

// Returns the best tree of pairs that has the kept branches, and whose root is in the same fork as
// the ancestor `root`, or on one of that fork's arms.
pub fn Skeleton.resolve(self, root: Size) -> Tree {
  // Each fork is listed after the one that leads to it, with the branch between them.
  var found: List<(Size, List<Arm>)> = [(@genes.root(), @arms_of(root))], done = 0
  while done < found.size {
    for arm in copy found[done].1 {
      if not @genes.is_tip(arm.branch) { found.push((arm.branch, @arms_beyond(arm))) }
    }

    done += 1
  }

  var pairs = Pairs(@genes), reached_by = List.filled_by(@genes.size(), node => Size(node))
  for (branch, arms) in reverse found {
    children = arms.map(arm => Child { id: reached_by[arm.branch], home: arm.home })
    reached_by[branch] = forks.resolve(@species, children, (a, b) => pairs.join(a, b))
  }

  pairs.as_tree(reached_by[@genes.root()])
}

// Subtrees that are joined in any order. A gene's id is its node in `genes`, and pairs come after
// those.
type Pairs { genes: read Tree, joined: List<Fork> = [], earliest_gene: List<Size> }

fn Pairs.new(genes: Tree) -> Pairs {
  Pairs { genes, earliest_gene: List.filled_by(genes.size(), node => Size(node)) }
}

// The child that holds the earliest written gene comes first.
fn Pairs.join(edit self, a: Size, b: Size) -> Size {
  (upper, lower) = if @earliest_gene[a] < @earliest_gene[b] { (a, b) } else { (b, a) }
  @joined.push(Fork { upper, lower })
  @earliest_gene.push(@earliest_gene[upper])
  @earliest_gene.size - 1
}

fn Pairs.as_tree(self, root: Size) -> Tree {
  // Visiting the lower child first gives the reverse of the order in which a tree is built.
  var ids = List<Size>(), pending: List<Size> = [root]
  while pending.pop() is some(id) {
    ids.push(id)
    if id >= @genes.size() {
      pair = @joined[id - @genes.size()]
      pending.extend([pair.upper, pair.lower])
    }
  }

  var builder = Builder()
  for id in reverse ids {
    if id < @genes.size() { builder.add_tip(@genes.nodes[id].name) } else { builder.join() }
  }

  builder.finish()
}
