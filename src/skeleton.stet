// A gene tree with only the branches that are to be kept, so that its forks may be of any size.
//
// A branch goes by the gene node below it. A fork is a group of ancestors that are joined by
// branches that aren't kept, and goes by any of them.
import ./family { Family }
import ./forks { Child, shared_home }
import ./tree { Builder, Fork, Tree }

// A kept branch, seen from a fork at one end. `home` covers the genes that it leads to.
pub data Arm { branch: Size, home: Size }

pub type Skeleton { family: read Family, is_kept: List<Bool>, pub readonly home_below: List<Size> }

pub fn Skeleton.new(family: Family, take is_kept: List<Bool>) -> Skeleton {
  var home_below = List<Size>()
  for at, node in family.genes.nodes {
    home_below.push(match node.fork {
      some(pair) => shared_home(family.species, home_below[pair.upper], home_below[pair.lower])
      none => family.homes[at] else panic("a tip has a home")
    })
  }

  Skeleton { family, is_kept, home_below }
}

pub fn Skeleton.set_kept(edit self, branch: Size, is_kept: Bool) { @is_kept[branch] = is_kept }

// The highest ancestor in the same fork as this one.
pub fn Skeleton.top_of(self, ancestor: Size) -> Size {
  var top = ancestor
  while not @is_kept[top] and @family.genes.nodes[top].parent is some(parent) { top = parent }
  top
}

// The nearest kept branches below an ancestor, in their written order.
pub fn Skeleton.arms_below(self, ancestor: Size) -> List<Arm> {
  var arms = List<Arm>(), pending: List<Size> = [ancestor]
  while pending.pop() is some(node) {
    if node != ancestor and @is_kept[node] {
      arms.push(Arm { branch: node, home: @home_below[node] })
    } else {
      pair = @family.genes.nodes[node].fork else panic("a tip's branch is kept")
      pending.extend([pair.lower, pair.upper])
    }
  }

  arms
}

// Returns the best tree of pairs that has the kept branches. Its ancestors have no labels.
pub fn Skeleton.resolve(self) -> Tree {
  genes = @family.genes

  // Each fork is listed after the one that leads to it, with the branch between them.
  var found: List<(Size, List<Arm>)> = [(genes.root(), @arms_below(genes.root()))], done = 0
  while done < found.size {
    for arm in copy found[done].1 {
      if not genes.is_tip(arm.branch) { found.push((arm.branch, @arms_below(arm.branch))) }
    }

    done += 1
  }

  var pairs = Pairs(genes), reached_by = List.filled_by(genes.size(), node => Size(node))
  for (branch, arms) in reverse found {
    children = arms.map(arm => Child { id: reached_by[arm.branch], home: arm.home })
    reached_by[branch] = forks.resolve(@family.species, children, (a, b) => pairs.join(a, b))
  }

  pairs.as_tree(reached_by[genes.root()])
}

// Subtrees that are joined in any order. A gene's id is its node in `genes`, and pairs come after
// those.
type Pairs { genes: read Tree, joined: List<Fork> = [], earliest_gene: List<Size> }

fn Pairs.new(genes: Tree) -> Pairs {
  Pairs { genes, earliest_gene: List.filled_by(genes.size(), node => Size(node)) }
}

// The child that holds the earliest written gene comes first.
fn Pairs.join(edit self, a: Size, b: Size) -> Size {
  (upper, lower) = if @earliest_gene[a] < @earliest_gene[b] { (a, b) } else { (b, a) }
  @joined.push(Fork { upper, lower })
  @earliest_gene.push(@earliest_gene[upper])
  @earliest_gene.size - 1
}

fn Pairs.as_tree(self, root: Size) -> Tree {
  // Visiting the lower child first gives the reverse of the order in which a tree is built.
  var ids = List<Size>(), pending: List<Size> = [root]
  while pending.pop() is some(id) {
    ids.push(id)
    if id >= @genes.size() {
      pair = @joined[id - @genes.size()]
      pending.extend([pair.upper, pair.lower])
    }
  }

  var builder = Builder()
  for id in reverse ids {
    if id < @genes.size() { builder.add_tip(@genes.nodes[id].name) } else { builder.join("") }
  }

  builder.finish()
}
