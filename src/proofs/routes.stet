// Why a curve that's between two others at its ends stays between them.
part of routes

// Each of the lower curve's four points is straight below the upper one's.
spec fn is_above(upper: Curve, lower: Curve) -> Bool {
  is_over(upper.start, lower.start)
    and is_over(upper.lead, lower.lead)
    and is_over(upper.trail, lower.trail)
    and is_over(upper.end, lower.end)
}

spec fn is_over(upper: Point, lower: Point) -> Bool {
  upper.x == lower.x and upper.y + clearance <= lower.y
}

// A point on a curve is a blend of its four points, by weights that are never negative.
proof fn stays_between(arm: Arm, line: Curve) {
  about arm.holds(line)

  require is_above(arm.upper_edge, line) and is_above(line, arm.lower_edge)

  claim arm.holds(line)
}
