// Chooses the best rooted tree of pairs that the gene file allows.
import ./branches { Branches, Rules }
import ./family { Family }
import ./forks
import ./skeleton { Skeleton }
import ./tree { Tree }

// Returns the family with the chosen tree in place of the file's.
pub fn choose(take file: Family, rules: Rules) -> Family {
  if not file.genes.nodes.any(node => node.is_guessed or rules.weak_support(node) is not none) {
    return file
  }

  written = Branches(file, rules)
  var kept = Skeleton(file, written.required())
  for branch in written.weak() { keep_if_free(edit kept, file, branch) }
  written.label(kept.resolve())
    else panic("the chosen tree has each gene once, and every required branch")
}

// Keeps a branch, unless the best tree would then cost more.
fn keep_if_free(edit kept: Skeleton, file: Family, branch: Size) {
  top = kept.top_of(branch)
  kept.set_kept(branch, true)
  near = kept.arms_below(top).filter(arm => arm.branch != branch).map(arm => arm.home)
  far = kept.arms_below(branch).map(arm => arm.home)
  kept.set_kept(branch, can_split(file.species, near, far, kept.home_below[branch]))
}

// Whether a fork costs no more if its `far` children have to be joined to each other first.
fn can_split(species: Tree, near: [Size], far: [Size], far_home: Size) -> Bool {
  forks.cost(species, near + [far_home]) + forks.cost(species, far)
    == forks.cost(species, near + far)
}
