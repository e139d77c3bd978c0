import ./history { infer }
import ./order
import ./samples { Sample, family_of }

fn overlap(a: Rect, b: Rect) -> Bool {
  a.left <= b.right and b.left <= a.right and a.top <= b.bottom and b.top <= a.bottom
}

test "a branch is as wide as its lines need" {
  layout = arrange(infer(family_of("((A,B),C);", "((a1,a2),(a3,b));")))

  // A has three genes, and B has one and a loss. Nothing enters C.
  expect layout.branches.filter_map(branch => branch.map(box => box.bottom - box.top))
    == [66, 48, 48, 12, 12]
}

test "an ancestor whose children are left out stops short of the tips" {
  layout = arrange(infer(family_of("((A,(B,C)),D);", "(a,d);")), :trimmed)
  expect layout.branches[1] is none and layout.branches[2] is none
  expect layout.branch(3).right < layout.branch(0).right
}

test "branches and forks keep apart, and the tips line up" (sample: Sample) {
  family = sample.family()
  layout = arrange(infer(family), each(Scope.all))
  var shapes = List<Rect>()  // Each branch, stretched to take in its fork.
  for species, node in family.species.nodes {
    var shape = layout.branches[species] else continue
    if node.fork is some(sides) and layout.branches[sides.upper] is some(upper) {
      lower = layout.branch(sides.lower)
      expect shape.right < upper.left and upper.left == lower.left and upper.bottom < lower.top
      shape.right = upper.left - 1
      shape.top = min(shape.top, upper.top)
      shape.bottom = max(shape.bottom, lower.bottom)
    } else if node.fork is none {
      expect shape.right == layout.width
    }

    expect shape.left >= 0 and shape.top >= 0 and shape.bottom <= layout.height
    expect shapes.all(other => not overlap(shape, other))
    shapes.push(shape)
  }
}

test "every line runs forward in time, and no two marks touch" (sample: Sample) {
  history = infer(sample.family())
  points = arrange(history, each(Scope.all)).points
  for at, point in points {
    if history.events[at].copies() is some(copies) {
      expect point.x < points[copies.upper].x and point.x < points[copies.lower].x
    }

    expect points[..at].all(
      other => (point.x - other.x).abs() > 10 or (point.y - other.y).abs() > 10
    )
  }
}

// order.tests shows that this order has the fewest crossings.
test "a branch's lines end from top to bottom in the chosen order" (sample: Sample) {
  history = infer(sample.family())
  points = arrange(history, each(Scope.all)).points
  var last_height = Map<Size, Int>()
  for at in order.top_to_bottom(history) {
    event = history.events[at]
    if event.kind is :duplication(_) { continue }
    if last_height.get(event.species) is some(above) { expect above < points[at].y }
    last_height[event.species] = points[at].y
  }
}
