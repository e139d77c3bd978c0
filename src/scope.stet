// Says which species branches the picture and the table show.
import ./history { History }

// A trimmed tree has just the branches in which something happened. So a group of species that lost
// the gene keeps its top branch, since the loss has to be marked there.
pub type Scope = whole | trimmed

// The branch that the picture starts with.
pub fn Scope.top(self, history: History) -> Size {
  match self {
    :whole => history.family.species.root()
    :trimmed => history.origin()
  }
}

// Says for each node of the species tree whether its branch is shown.
pub fn Scope.shown(self, history: History) -> List<Bool> {
  count = history.family.species.size()
  if self is :whole { return List.filled(count, true) }

  var is_shown = List.filled(count, false)
  for event in history.events { is_shown[event.species] = true }
  is_shown
}
