// Works out the outline of each branch, and the route of each gene line through it.
import ./history { History }
import ./layout { Layout, Point, Rect }

// A cubic Bézier curve, as SVG draws it. `lead` and `trail` are its control points.
pub data Curve { start: Point, lead: Point, trail: Point, end: Point }

// The part of a branch that leads from its parent to its box. Both edges run from left to right.
pub data Arm { upper_edge: Curve, lower_edge: Curve }

// The root has no arm.
pub data Outline { box: Rect, arm: Arm? }

// Each route ends with a level run, to `end_x`.
pub type Route =
  | level(start: Point, end_x: Int)
  | elbow(start: Point, end_y: Int, end_x: Int)  // It begins by going straight up or down.
  | swerve(curve: Curve, end_x: Int)

// A curve that's level at both ends. A fork's lines and edges all have this shape, over the same
// span of x. So a line that's inside an arm at both ends is inside it all the way.
fn curve(start: Point, end: Point) -> Curve {
  reach = (end.x - start.x) * 2 / 5
  Curve {
    start,
    lead: Point { x: start.x + reach, y: start.y },
    trail: Point { x: end.x - reach, y: end.y },
    end,
  }
}

pub fn outline(history: History, placed: Layout, species: Size) -> Outline {
  box = placed.branches[species]
  parent = history.family.species.nodes[species].parent else return Outline { box, arm: none }
  from = placed.branches[parent]
  upper_edge = curve(Point { x: from.right, y: from.top }, Point { x: box.left, y: box.top })
  lower_edge = curve(Point { x: from.right, y: from.bottom }, Point { x: box.left, y: box.bottom })
  Outline { box, arm: Arm { upper_edge, lower_edge } }
}

pub fn start_of_family(history: History, placed: Layout) -> Point {
  Point { x: placed.branches[history.origin()].left + 4, y: placed.points[history.first_event()].y }
}

// The route of the family's first line.
pub fn first(history: History, placed: Layout) -> Route {
  :level(start_of_family(history, placed), placed.points[history.first_event()].x)
}

// The route from one event to the event `next`, which ends one of its copies.
pub fn between(history: History, placed: Layout, event: Size, next: Size) -> Route {
  (from, to) = (placed.points[event], placed.points[next])
  if history.events[event].kind is :duplication(_) { return :elbow(from, to.y, to.x) }
  entry = Point { x: placed.branches[history.events[next].species].left, y: to.y }
  :swerve(curve(from, entry), to.x)
}

fn curve_to(lead: Point, trail: Point, end: Point) -> Text {
  "C{lead.x} {lead.y} {trail.x} {trail.y} {end.x} {end.y}"
}

// Returns the route in the syntax of an SVG path.
pub fn Route.path(self) -> Text {
  match self {
    :level(start, end_x) => "M{start.x} {start.y}H{end_x}"
    :elbow(start, end_y, end_x) => "M{start.x} {start.y}V{end_y}H{end_x}"
    :swerve(Curve { start, lead, trail, end }, end_x) => {
      "M{start.x} {start.y}{curve_to(lead, trail, end)}H{end_x}"
    }
  }
}

// Returns the outline in the syntax of an SVG path, which goes around it clockwise.
pub fn Outline.path(self) -> Text {
  Rect { left, right, top, bottom } = @box
  Arm { upper_edge: upper, lower_edge: lower } =
    @arm else return "M{left} {top}H{right}V{bottom}H{left}Z"

  out = curve_to(upper.lead, upper.trail, upper.end)
  back = curve_to(lower.trail, lower.lead, lower.start)
  "M{upper.start.x} {upper.start.y}{out}H{right}V{bottom}H{left}{back}Z"
}
