import ./history { infer }
import ./samples { family_of }
import ./scope { Scope }

// The events are a1, a2, their duplication, b and the speciation.
fn small_history() -> History { infer(family_of("(A,B);", "((a1,a2),b);")) }

test "a branch's arm joins it to its parent" {
  history = small_history()
  placed = layout.arrange(history, Scope.whole(history))
  expect outline(history, placed, 2).path() == "M0 51H42V81H0Z"
  expect outline(history, placed, 0).path()
    == "M42 51C70 51 85 11 113 11H197V59H113C85 59 70 81 42 81Z"
}

test "a line is level at first, turns a corner at a duplication, and curves at a fork" {
  history = small_history()
  placed = layout.arrange(history, Scope.whole(history))
  expect first(history, placed).path() == "M4 66H42"
  expect between(history, placed, 2, 0).path() == "M148 35V26H183"
  expect between(history, placed, 4, 2).path() == "M42 66C70 66 85 35 113 35H148"
}
