// Says which species branches the picture and the table show.
import ./history { History, is_entered, is_reached, is_sampled }
import ./tree { Tree }

// A trimmed tree has just the branches in which something happened. So a group of species that lost
// the gene keeps its top branch, since the loss has to be marked there.
pub type Scope = whole | trimmed

// The branch that the picture starts with.
pub fn Scope.top(self, history: History) -> Size {
  match self {
    :whole => history.family.species.root()
    :trimmed => history.origin()
  }
}

pub spec fn Scope.shows(self, history: History, species: Size) -> Bool {
  self is :whole or any event in history.events { event.species == species }
}

// The branches that are shown make one tree that begins at `top`, with no half of a fork missing.
pub spec fn is_one_tree(tree: Tree, is_shown: [Bool], top: Size) -> Bool {
  is_shown.size == tree.size()
    and top < tree.size()
    and is_shown[top]
    and every species, node in tree.nodes {
      if is_shown[species] and species != top {
        tree.covers(top, species)
          and node.parent is some(parent)
          and is_shown[parent]
          and tree.nodes[parent].fork is some(sides)
          and is_shown[sides.upper]
          and is_shown[sides.lower]
      }
    }
}

// Says for each node of the species tree whether its branch is shown.
pub fn Scope.shown(self, history: History) -> List<Bool> {
  claim is_one_tree(history.family.species, result, @top(history))
  claim every species, is_shown in result { is_shown == @shows(history, species) }

  // No event is hidden, and nor is a species that has a gene.
  claim every event in history.events { result[event.species] }
  claim every gene, home in history.family.homes {
    if home is some(species) { result[species] }
  } by {
    is_sampled(history, gene)
  }

  count = history.family.species.size()
  if self is :whole { return List.filled(count, true) }

  var is_shown = List.filled(count, false)
  for at, event in history.events {
    invariant is_shown.size == count
    invariant every species in 0..count {
      is_shown[species] == any done in 0..at { history.events[done].species == species }
    }

    is_shown[event.species] = true
  }

  prove every at in 0..history.events.size { is_reached(history, history.events[at].species) } by {
    is_entered(history, at)
  }

  is_shown
}
