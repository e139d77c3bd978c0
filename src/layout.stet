// Works out where the branches and the events go, in pixels. Time runs from left to right.
//
// A branch is a level box. From its right side, an arm curves to the left side of each child's box.
import ./history { Event, History, is_linked }
import ./lanes { Room, Slot, lane_height }
import ./lettering
import ./names
import ./scope { Scope }
import ./tree { Tree }

// The space between a branch's edge and its nearest lane.
const padding = 6

// What the claims mean by inside: far enough from the edge for a mark to fit. They don't use
// `padding`, since a mistake there would then loosen them too.
pub const clearance = 6

const column_width = 28
const branch_gap = 22
const shortest_fork = 44

// How far a loss or a sampled gene is from the end of its branch.
const inset = 14

pub data Rect { left: Int, right: Int, top: Int, bottom: Int }
pub data Point { x: Int, y: Int }

pub type Layout {
  pub readonly scope: Scope,
  boxes: List<Rect>,  // For each species node. `branch` gives out only those that are shown.
  pub readonly points: List<Point>,  // For each event.
  pub readonly width: Int,
  pub readonly height: Int,
}

// The room that a branch and all below it need.
type Extent {
  above: Size,  // This and `below` are measured from the middle of the branch.
  below: Size,
  length: Size,
  forks: Size = 0,   // The most forks on a path from here to a tip.
  spread: Size = 0,  // The distance between the middles of its children.
  fork_length: Size = 0,
}

// Where a branch starts, and how much length it and its descendants have to spare.
type Anchor { left: Int = 0, middle: Int = 0, spare: Size = 0 }

pub spec fn is_inside(point: Point, branch: Rect) -> Bool {
  branch.left < point.x <= branch.right
    and branch.top + clearance <= point.y <= branch.bottom - clearance
}

// Each event is inside the branch where it happened, and a speciation is at the very end of it.
pub spec fn is_placed(event: Event, point: Point, branch: Rect) -> Bool {
  is_inside(point, branch) and if event.kind is :speciation(_) { point.x == branch.right }
}

// Each branch that's shown begins after its parent ends.
pub spec fn run_forward(tree: Tree, scope: Scope, boxes: [Rect]) -> Bool {
  boxes.size == tree.size()
    and scope.is_shown.size == tree.size()
    and every species, node in tree.nodes {
      if scope.shows(species) {
        boxes[species].left + column_width <= boxes[species].right
          and if node.parent is some(parent) and scope.shows(parent) {
            boxes[parent].right < boxes[species].left
          }
      }
    }
}

pub spec fn is_layout_of(history: History, placed: Layout) -> Bool {
  run_forward(history.family.species, placed.scope, placed.boxes)
    and placed.points.size == history.events.size
    and every at, event in history.events {
      placed.scope.shows(event.species)
        and is_placed(event, placed.points[at], placed.boxes[event.species])
    }
}

pub fn Layout.branch(self, species: Size) -> Rect {
  proved require species < @boxes.size and species < @scope.is_shown.size and @scope.shows(species)
  claim result == @boxes[species]

  @boxes[species]
}

pub fn arrange(history: History, scope: Scope) -> Layout {
  proved require scope.fits(history)
  claim is_layout_of(history, result) and result.scope == scope

  tree = history.family.species
  assigned = lanes.assign(history)
  extents = measure(tree, scope, assigned.rooms)
  boxes = place_branches(tree, scope, assigned.rooms, extents)

  var points = List<Point>()
  for at, event in history.events {
    species = event.species
    points.push(
      place_event(event.kind, assigned.slots[at], assigned.rooms[species], boxes[species])
    )
  }

  whole = extents[scope.top]
  Layout { scope, boxes, points, width: whole.length, height: whole.above + whole.below }
}

fn thickness(room: Room) -> Size { room.lanes * lane_height + 2 * padding }

// The length that a branch needs for its events and, if it's an ancestor, for its name above it.
fn shortest_length(tree: Tree, species: Size, room: Room) -> Size {
  claim result >= (room.columns + 1) * column_width

  for_events = (room.columns + 1) * column_width + inset
  if tree.is_tip(species) { return for_events + inset }
  name = names.label(tree, species) else return for_events
  max(for_events, lettering.width(name, lettering.ancestor_size) + padding)
}

fn measure(tree: Tree, scope: Scope, rooms: [Room]) -> List<Extent> {
  proved require scope.is_shown.size == tree.size()
  claim result.size == tree.size()
  claim every species, extent in result {
    if scope.shown_fork(tree, species) is not none { extent.fork_length > 0 }
  }

  var extents = List<Extent>()
  for species in 0..tree.size() {
    reach = (thickness(rooms[species]) + branch_gap) / 2
    length = shortest_length(tree, species, rooms[species])
    above = if tree.is_tip(species) { reach } else { reach + lettering.ancestor_size }
    sides = scope.shown_fork(tree, species) else {
      extents.push(Extent { above, below: reach, length })
      continue
    }

    (upper, lower) = (extents[sides.upper], extents[sides.lower])
    spread = (upper.below + lower.above).round_up(2)

    // A long way up or down takes a longer curve, or its lines would run together.
    fork_length = shortest_fork + spread / 3 + thickness(rooms[species]) / 4
    extents.push(Extent {
      above: max(above, spread / 2 + upper.above),
      below: max(reach, spread / 2 + lower.below),
      length: length + fork_length + max(upper.length, lower.length),
      forks: 1 + max(upper.forks, lower.forks),
      spread,
      fork_length,
    })
  }

  extents
}

spec fn can_hold(branch: Rect, room: Room) -> Bool {
  branch.bottom - branch.top == room.lanes * lane_height + 2 * padding
    and branch.right - branch.left >= (room.columns + 1) * column_width
}

// The tips line up on the right. A short path shares its spare length among its branches and forks.
// An ancestor whose children aren't shown takes no share, so that it doesn't look like a tip.
fn place_branches(tree: Tree, scope: Scope, rooms: [Room], extents: [Extent]) -> List<Rect> {
  require rooms.size == tree.size()
  proved require extents.size == tree.size() and scope.is_one_tree(tree)
  proved require every species, extent in extents {
    if scope.shown_fork(tree, species) is not none { extent.fork_length > 0 }
  }

  claim run_forward(tree, scope, result)
  claim every species, box in result {
    if scope.shows(species) { can_hold(box, rooms[species]) }
  }

  var boxes = List.filled(tree.size(), Rect { left: 0, right: 0, top: 0, bottom: 0 })
  var anchors = List.filled(tree.size(), Anchor {})
  anchors[scope.top].middle = extents[scope.top].above
  for species in reverse 0..tree.size() {
    invariant every child, node in tree.nodes {
      if node.parent is some(parent)
          and parent > species
          and scope.shows(parent)
          and scope.shows(child) {
        boxes[parent].right < anchors[child].left
      }
    }

    if not scope.shows(species) { continue }
    Anchor { left, middle, spare } = anchors[species]
    extent = extents[species]
    is_cut_short = extent.forks == 0 and not tree.is_tip(species)
    share = if is_cut_short { 0 } else { spare / (2 * extent.forks + 1) }
    right = left + shortest_length(tree, species, rooms[species]) + share
    top = middle - thickness(rooms[species]) / 2
    boxes[species] = Rect { left, right, top, bottom: top + thickness(rooms[species]) }

    sides = scope.shown_fork(tree, species) else continue
    start = right + extent.fork_length + share
    available = left + extent.length + spare - start
    anchors[sides.upper] = Anchor {
      left: start,
      middle: middle - extent.spread / 2,
      spare: available - extents[sides.upper].length,
    }

    anchors[sides.lower] = Anchor {
      left: start,
      middle: middle + extent.spread / 2,
      spare: available - extents[sides.lower].length,
    }
  }

  boxes
}

fn place_event(kind: history.Kind, slot: Slot, room: Room, branch: Rect) -> Point {
  proved require can_hold(branch, room)
  proved require slot.offset <= room.lanes * lane_height and slot.column <= room.columns
  claim is_inside(result, branch)
  claim if kind is :speciation(_) { result.x == branch.right }

  x = match kind {
    :sample(_) => branch.right - inset
    :loss => branch.left + inset
    :speciation(_) => branch.right
    :duplication(_) => {
      step = (branch.right - branch.left - inset) / (room.columns + 1)
      branch.left + (slot.column + 1) * step
    }
  }

  Point { x, y: branch.top + padding + slot.offset }
}
