// Chooses the best rooted tree of pairs that the gene file allows.
//
// We begin with just the branches that have to be kept, and find the forks that can hold the root
// of a best tree. Each weak branch is then kept if one of those trees has it, which may rule out
// some of the roots.
import ./branches { Branches, Rules }
import ./family { Evidence, Family }
import ./forks { Cost }
import ./gene_file { GeneFile }
import ./skeleton { Arm, Skeleton }
import ./support { Support }
import ./tree { Tree }

// `homes` has the species of each node of the file.
pub fn choose(
  take species: Tree,
  take file: GeneFile,
  take homes: List<Size?>,
  rules: Rules,
) -> Family {
  written = Branches(file, rules)
  if not written.leave_a_choice() { return as_written(species, file, homes) }

  genes = best_tree(species, written, homes)
  evidence = written.evidence_for(genes)
    else panic("the chosen tree has each gene once, and every required branch")

  chosen_homes =
    genes.nodes.map(node => if node.fork is none { homes[file.tips[node.name]] } else { none })
  Family { species, genes, homes: chosen_homes, evidence }
}

fn as_written(take species: Tree, take file: GeneFile, take homes: List<Size?>) -> Family {
  GeneFile { tree, supports, .. } = take file
  var evidence = List<Evidence>()
  evidence.reserve(supports.size)
  for support in take supports {
    evidence.push(match take support {
      some(Support { written, .. }) => :in_file(written)
      none => :in_file(none)
    })
  }

  Family { species, genes: tree, homes, evidence }
}

fn best_tree(species: Tree, written: Branches, homes: [Size?]) -> Tree {
  genes = written.file.tree
  var kept = Skeleton(species, genes, homes, written.required())
  var roots: List<Size> = if written.is_unrooted { best_roots(kept) } else { [genes.root()] }
  for branch in written.weak() { keep_if_free(edit kept, edit roots, branch) }
  if written.spare_side is some(side) { keep_if_free(edit kept, edit roots, side) }

  // The written root is the last node, so it's chosen if it can be.
  kept.resolve(roots[roots.size - 1])
}

// Lists the ancestors whose forks can hold the root of a best tree.
//
// A fork's children are all of its arms if it holds the root, and otherwise all but the one that
// leads there. So moving the root to the next fork changes the cost of just those two.
fn best_roots(kept: Skeleton) -> List<Size> {
  genes = kept.genes
  species = kept.species

  // How much more the best tree costs with its root at each ancestor than at the top.
  var extra = List<Cost>.filled(genes.size(), 0)
  for at, node in reverse genes.nodes {
    if genes.is_tip(at) { continue }
    if not kept.is_kept[at] and node.parent is some(parent) {
      extra[at] = extra[parent]
      continue
    }

    arms = kept.arms_of(at)
    as_root = forks.cost(species, homes_of(arms))
    if node.parent is not none {
      extra[at] += as_root - forks.cost(species, homes_of(arms, but: at))
    }

    var without_home = Map<Size, Cost>()
    for arm in arms {
      if arm.is_up or genes.is_tip(arm.branch) { continue }
      without = without_home.get_or_insert_by(
        arm.home,
        () => forks.cost(species, homes_of(arms, but: arm.branch)),
      )
      extra[arm.branch] = extra[at] - as_root + without
    }
  }

  ancestors = List.filled_by(genes.size(), at => Size(at)).filter(at => not genes.is_tip(at))
  least = ancestors.map(at => extra[at]).min()
  ancestors.filter(at => extra[at] == least)
}

// Keeps a branch if that costs nothing with one of the roots, and drops the roots with which it
// would.
fn keep_if_free(edit kept: Skeleton, edit roots: List<Size>, branch: Size) {
  kept.set_kept(branch, true)
  remaining = roots_that_allow(kept, roots, branch)
  if remaining.is_empty() { kept.set_kept(branch, false) } else { roots = remaining }
}

// `branch` has just been kept, which split a fork in two. No other fork's cost has changed.
fn roots_that_allow(kept: Skeleton, roots: [Size], branch: Size) -> List<Size> {
  genes = kept.genes
  (up, down) = (kept.arm(branch, is_up: true), kept.arm(branch, is_up: false))
  (upper, lower) = (kept.arms_beyond(up), kept.arms_beyond(down))

  // All that matters of a root is its side of the branch, and the home of the arm that leads to it.
  var answers = Map<(Bool, Size?), Bool>()
  roots.filter(root => {
    is_below = genes.covers(branch, root)
    near = if is_below { lower[..] } else { upper[..] }
    far = if is_below { upper[..] } else { lower[..] }
    toward = arm_toward(genes, near, root)
    answers.get_or_insert_by(
      (is_below, toward?.home),
      () => can_split(
        kept.species,
        homes_of(near, but: toward?.branch),
        homes_of(far),
        far_home: if is_below { up.home } else { down.home },
      ),
    )
  })
}

// Returns the arm that leads to a node, unless the node is in the arms' own fork.
fn arm_toward(genes: Tree, arms: [Arm], node: Size) -> Arm? {
  last = arms[arms.size - 1]
  if last.is_up and not genes.covers(last.branch, node) { return last }
  arm = try arms.get(arms.partition_point(other => other.branch < node))
  if not arm.is_up and genes.covers(arm.branch, node) { arm } else { none }
}

fn homes_of(arms: [Arm], but: Size? = none) -> List<Size> {
  arms.filter(arm => arm.branch != but).map(arm => arm.home)
}

// Whether a fork costs no more if its `far` children have to be joined to each other first.
fn can_split(species: Tree, near: [Size], far: [Size], far_home: Size) -> Bool {
  forks.cost(species, near + [far_home]) + forks.cost(species, far)
    == forks.cost(species, near + far)
}
