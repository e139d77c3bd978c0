// Works out the outline of each branch, and the route of each gene line through it.
import ./history { History, is_linked }
import ./layout { Layout, Point, Rect, clearance, is_layout_of }

part proofs/routes

// A cubic Bézier curve, as SVG draws it. `lead` and `trail` are its control points.
pub data Curve { start: Point, lead: Point, trail: Point, end: Point }

// The part of a branch that leads from its parent to its box. Both edges run from left to right.
pub data Arm { upper_edge: Curve, lower_edge: Curve }

// The branch that the picture starts with has no arm.
pub data Outline { box: Rect, arm: Arm? }

// Each route ends with a level run, to `end_x`.
pub type Route =
  | level(start: Point, end_x: Int)
  | elbow(start: Point, end_y: Int, end_x: Int)  // It begins by going straight up or down.
  | swerve(curve: Curve, end_x: Int)

// A moment on the way along a curve, when `done` parts of it are behind and `left` are ahead. SVG's
// parameter t is done / (done + left), so these are all the fractions from 0 to 1.
pub spec data Progress { done: Int, left: Int }

// One coordinate of a curve at that moment. It's multiplied by (done + left)³, to keep it whole.
spec fn blend(at: Progress, start: Int, lead: Int, trail: Int, end: Int) -> Int {
  Progress { done, left } = at
  left * left * left * start
    + 3 * left * left * done * lead
    + 3 * left * done * done * trail
    + done * done * done * end
}

spec fn Curve.x_at(self, at: Progress) -> Int { blend(at, @start.x, @lead.x, @trail.x, @end.x) }

spec fn Curve.y_at(self, at: Progress) -> Int { blend(at, @start.y, @lead.y, @trail.y, @end.y) }

// The curve goes from left to right, and never doubles back.
spec fn Curve.advances(self) -> Bool {
  @start.x <= @lead.x <= @trail.x <= @end.x and @start.x < @end.x
}

// At that moment, one curve is straight above the other, with the clearance between them.
spec fn passes_above(upper: Curve, lower: Curve, at: Progress) -> Bool {
  whole = at.done + at.left
  upper.x_at(at) == lower.x_at(at)
    and upper.y_at(at) + clearance * whole * whole * whole <= lower.y_at(at)
}

// The line is between the arm's edges all the way.
spec fn Arm.holds(self, line: Curve) -> Bool {
  every at: Progress {
    if at.done >= 0 and at.left >= 0 {
      passes_above(@upper_edge, line, at) and passes_above(line, @lower_edge, at)
    }
  }
}

// The box holds all of the straight line from (x1, y1) to (x2, y2), with room above and below.
spec fn holds_run(box: Rect, x1: Int, y1: Int, x2: Int, y2: Int) -> Bool {
  box.left <= min(x1, x2)
    and max(x1, x2) <= box.right
    and box.top + clearance <= min(y1, y2)
    and max(y1, y2) <= box.bottom - clearance
}

// Whether every point of the route is inside the outline.
pub spec fn Outline.holds(self, route: Route) -> Bool {
  match route {
    :level(start, end_x) => holds_run(@box, start.x, start.y, end_x, start.y)
    :elbow(start, end_y, end_x) => holds_run(@box, start.x, start.y, start.x, end_y)
      and holds_run(@box, start.x, end_y, end_x, end_y)
    :swerve(line, end_x) => @arm is some(arm)
      and arm.holds(line)
      and holds_run(@box, line.end.x, line.end.y, end_x, line.end.y)
  }
}

pub spec fn Route.joins(self, from: Point, to: Point) -> Bool {
  match self {
    :level(start, end_x) => start == from and end_x == to.x and start.y == to.y
    :elbow(start, end_y, end_x) => start == from and end_x == to.x and end_y == to.y
    :swerve(line, end_x) => line.start == from and end_x == to.x and line.end.y == to.y
  }
}

// The arm's edges run from the right corners of one box to the left corners of the next.
spec fn Arm.joins(self, from: Rect, to: Rect) -> Bool {
  @upper_edge.advances()
    and @lower_edge.advances()
    and @upper_edge.start == Point { x: from.right, y: from.top }
    and @upper_edge.end == Point { x: to.left, y: to.top }
    and @lower_edge.start == Point { x: from.right, y: from.bottom }
    and @lower_edge.end == Point { x: to.left, y: to.bottom }
}

// A curve that's level at both ends. A fork's lines and edges all have this shape, over the same
// span of x. So a line that's inside an arm at both ends is inside it all the way.
fn curve(start: Point, end: Point) -> Curve {
  reach = (end.x - start.x) * 2 / 5
  Curve {
    start,
    lead: Point { x: start.x + reach, y: start.y },
    trail: Point { x: end.x - reach, y: end.y },
    end,
  }
}

pub fn outline(history: History, placed: Layout, species: Size) -> Outline {
  proved require is_layout_of(history, placed) and species < history.family.species.size()
  proved require placed.scope.shows(species)
  claim result.box == placed.branch(species)
  claim if history.family.species.nodes[species].parent is some(parent)
      and placed.scope.shows(parent) {
    result.arm is some(arm) and arm.joins(placed.branch(parent), result.box)
  } else {
    result.arm is none
  }

  box = placed.branch(species)
  parent = history.family.species.nodes[species].parent else return Outline { box, arm: none }
  if not placed.scope.shows(parent) { return Outline { box, arm: none } }
  from = placed.branch(parent)
  upper_edge = curve(Point { x: from.right, y: from.top }, Point { x: box.left, y: box.top })
  lower_edge = curve(Point { x: from.right, y: from.bottom }, Point { x: box.left, y: box.bottom })
  Outline { box, arm: Arm { upper_edge, lower_edge } }
}

pub fn start_of_family(history: History, placed: Layout) -> Point {
  proved require is_layout_of(history, placed)

  Point { x: placed.branch(history.origin()).left + 4, y: placed.points[history.first_event()].y }
}

// The route of the family's first line.
pub fn first(history: History, placed: Layout) -> Route {
  proved require is_layout_of(history, placed)
  claim result.joins(start_of_family(history, placed), placed.points[history.first_event()])
  claim outline(history, placed, history.origin()).holds(result)

  :level(start_of_family(history, placed), placed.points[history.first_event()].x)
}

// The route from one event to the event `next`, which ends one of its copies.
pub fn between(history: History, placed: Layout, event: Size, next: Size) -> Route {
  proved require is_layout_of(history, placed) and event < history.events.size
  proved require history.events[event].copies() is some(copies)
    and (next == copies.upper or next == copies.lower)
  claim result.joins(placed.points[event], placed.points[next])

  // The line never leaves the branch that it ends in.
  claim outline(history, placed, history.events[next].species).holds(result)

  (from, to) = (placed.points[event], placed.points[next])
  if history.events[event].kind is :duplication(_) { return :elbow(from, to.y, to.x) }
  entry = Point { x: placed.branch(history.events[next].species).left, y: to.y }
  :swerve(curve(from, entry), to.x)
}

fn curve_to(lead: Point, trail: Point, end: Point) -> Text {
  "C{lead.x} {lead.y} {trail.x} {trail.y} {end.x} {end.y}"
}

// Returns the route in the syntax of an SVG path.
pub fn Route.path(self) -> Text {
  match self {
    :level(start, end_x) => "M{start.x} {start.y}H{end_x}"
    :elbow(start, end_y, end_x) => "M{start.x} {start.y}V{end_y}H{end_x}"
    :swerve(Curve { start, lead, trail, end }, end_x) => {
      "M{start.x} {start.y}{curve_to(lead, trail, end)}H{end_x}"
    }
  }
}

// Returns the outline in the syntax of an SVG path, which goes around it clockwise.
pub fn Outline.path(self) -> Text {
  Rect { left, right, top, bottom } = @box
  Arm { upper_edge: upper, lower_edge: lower } =
    @arm else return "M{left} {top}H{right}V{bottom}H{left}Z"

  out = curve_to(upper.lead, upper.trail, upper.end)
  back = curve_to(lower.trail, lower.lead, lower.start)
  "M{upper.start.x} {upper.start.y}{out}H{right}V{bottom}H{left}{back}Z"
}
