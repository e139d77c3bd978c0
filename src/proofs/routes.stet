// Why a curve that's between two others at its ends stays between them.
part of routes

// Each of the lower curve's four points is straight below the upper one's.
spec fn is_above(upper: Curve, lower: Curve) -> Bool {
  is_over(upper.start, lower.start)
    and is_over(upper.lead, lower.lead)
    and is_over(upper.trail, lower.trail)
    and is_over(upper.end, lower.end)
}

spec fn is_over(upper: Point, lower: Point) -> Bool {
  upper.x == lower.x and upper.y + padding <= lower.y
}

proof fn stays_between(arm: Arm, line: Curve) {
  about arm.holds(line)

  require is_above(arm.upper_edge, line) and is_above(line, arm.lower_edge)

  claim arm.holds(line)

  prove every at: Progress {
    if at.done >= 0 and at.left >= 0 {
      passes_above(arm.upper_edge, line, at) and passes_above(line, arm.lower_edge, at)
    }
  } by {
    keeps_apart(at, arm.upper_edge, line)
    keeps_apart(at, line, arm.lower_edge)
  }
}

// A blend's weights are never negative, and add up to (done + left)³.
proof fn keeps_apart(at: Progress, upper: Curve, lower: Curve) {
  require at.done >= 0 and at.left >= 0 and is_above(upper, lower)
  claim passes_above(upper, lower, at)

  Progress { done, left } = at
  scales(left * left * left, upper.start.y + padding, lower.start.y)
  scales(left * left * done, upper.lead.y + padding, lower.lead.y)
  scales(left * done * done, upper.trail.y + padding, lower.trail.y)
  scales(done * done * done, upper.end.y + padding, lower.end.y)
}

proof fn scales(weight: Int, low: Int, high: Int) {
  require weight >= 0 and low <= high
  claim weight * low <= weight * high
}
