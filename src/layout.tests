import ./history { infer }
import ./order
import ./samples { Sample, family_of }

fn overlap(a: Rect, b: Rect) -> Bool {
  a.left <= b.right and b.left <= a.right and a.top <= b.bottom and b.top <= a.bottom
}

fn in_each_scope(history: History) -> Layout {
  arrange(history, each(Scope.whole(history), Scope.trimmed(history)))
}

test "a branch is as wide as its lines need" {
  history = infer(family_of("((A,B),C);", "((a1,a2),(a3,b));"))
  layout = arrange(history, Scope.whole(history))

  // A has three genes, and B has one and a loss. Nothing enters C.
  expect layout.boxes.map(box => box.bottom - box.top) == [66, 48, 48, 12, 12]
}

test "an ancestor whose children are left out stops short of the tips" {
  history = infer(family_of("((A,(B,C)),D);", "(a,d);"))
  layout = arrange(history, Scope.trimmed(history))
  expect not layout.scope.shows(1) and not layout.scope.shows(2)
  expect layout.branch(3).right < layout.branch(0).right
}

test "branches and forks keep apart, and the tips line up" (sample: Sample) {
  family = sample.family()
  layout = in_each_scope(infer(family))
  var shapes = List<Rect>()  // Each branch, stretched to take in its fork.
  for species, node in family.species.nodes {
    if not layout.scope.shows(species) { continue }
    var shape = layout.branch(species)
    if node.fork is some(sides) and layout.scope.shows(sides.upper) {
      (upper, lower) = (layout.branch(sides.upper), layout.branch(sides.lower))
      expect shape.right < upper.left and upper.left == lower.left and upper.bottom < lower.top
      shape.right = upper.left - 1
      shape.top = min(shape.top, upper.top)
      shape.bottom = max(shape.bottom, lower.bottom)
    } else if node.fork is none {
      expect shape.right == layout.width
    }

    expect shape.left >= 0 and shape.top >= 0 and shape.bottom <= layout.height
    expect shapes.all(other => not overlap(shape, other))
    shapes.push(shape)
  }
}

test "every line runs forward in time, and no two marks touch" (sample: Sample) {
  history = infer(sample.family())
  points = in_each_scope(history).points
  for at, point in points {
    if history.events[at].copies() is some(copies) {
      expect point.x < points[copies.upper].x and point.x < points[copies.lower].x
    }

    expect points[..at].all(
      other => (point.x - other.x).abs() > 10 or (point.y - other.y).abs() > 10
    )
  }
}

// order.tests shows that this order has the fewest crossings.
test "a branch's lines end from top to bottom in the chosen order" (sample: Sample) {
  history = infer(sample.family())
  points = in_each_scope(history).points
  var last_height = Map<Size, Int>()
  for at in order.top_to_bottom(history) {
    event = history.events[at]
    if event.kind is :duplication(_) { continue }
    if last_height.get(event.species) is some(above) { expect above < points[at].y }
    last_height[event.species] = points[at].y
  }
}
