// Says which species branches the picture and the table show.
import ./history { History, is_entered, is_reached, is_sampled }
import ./tree { Fork, Tree }

// `is_shown` has an item for each node of the species tree, and `top` is the branch to start with.
pub data Scope { top: Size, is_shown: List<Bool> }

pub fn Scope.shows(self, species: Size) -> Bool {
  require species < @is_shown.size
  claim never panics

  @is_shown[species]
}

// A branch's two children are shown together, or not at all.
pub fn Scope.shown_fork(self, tree: Tree, species: Size) -> Fork? {
  require species < tree.size() and @is_shown.size == tree.size()
  claim never panics

  sides = try tree.nodes[species].fork
  if @shows(sides.upper) { sides } else { none }
}

// The branches that are shown make one tree that begins at `top`, with no half of a fork missing.
pub spec fn Scope.is_one_tree(self, tree: Tree) -> Bool {
  @is_shown.size == tree.size()
    and @top < tree.size()
    and @shows(@top)
    and every species, node in tree.nodes {
      if @shows(species) and species != @top {
        tree.covers(@top, species)
          and node.parent is some(parent)
          and @shows(parent)
          and tree.nodes[parent].fork is some(sides)
          and @shows(sides.upper)
          and @shows(sides.lower)
      }
    }
}

// The scope is one tree, and hides no event.
pub spec fn Scope.fits(self, history: History) -> Bool {
  @is_one_tree(history.family.species) and every event in history.events { @shows(event.species) }
}

pub fn Scope.whole(history: History) -> Scope {
  claim result.fits(history) and result.top == history.family.species.root()
  claim every species in 0..history.family.species.size() { result.shows(species) }

  tree = history.family.species
  Scope { top: tree.root(), is_shown: List.filled(tree.size(), true) }
}

// A trimmed tree has just the branches in which something happened. So a group of species that lost
// the gene keeps its top branch, since the loss has to be marked there.
pub fn Scope.trimmed(history: History) -> Scope {
  claim result.fits(history) and result.top == history.origin()
  claim every species in 0..history.family.species.size() {
    result.shows(species) == any event in history.events { event.species == species }
  }

  // No species that has a gene is hidden.
  claim every gene, home in history.family.homes {
    if home is some(species) { result.shows(species) }
  } by {
    is_sampled(history, gene)
  }

  count = history.family.species.size()
  var is_shown = List.filled(count, false)
  for at, event in history.events {
    invariant is_shown.size == count
    invariant every species in 0..count {
      is_shown[species] == any done in 0..at { history.events[done].species == species }
    }

    is_shown[event.species] = true
  }

  prove every at in 0..history.events.size { is_reached(history, history.events[at].species) } by {
    is_entered(history, at)
  }

  Scope { top: history.origin(), is_shown }
}
