// Works out where the branches and the events go, in pixels. Time runs from left to right.
//
// A branch is a level box. From its right side, an arm curves to the left side of each child's box.
import ./history { Event, History, is_linked }
import ./lanes { Room, Slot, lane_height }
import ./lettering
import ./names
import ./scope { Scope, is_one_tree }
import ./tree { Fork, Tree }

// The space between a branch's edge and its nearest lane.
const padding = 6

// What the claims mean by inside: far enough from the edge for a mark to fit. They don't use
// `padding`, since a mistake there would then loosen them too.
pub const clearance = 6

const column_width = 28
const branch_gap = 22
const shortest_fork = 44

// How far a loss or a sampled gene is from the end of its branch.
const inset = 14

pub data Rect { left: Int, right: Int, top: Int, bottom: Int }
pub data Point { x: Int, y: Int }

// There's a Rect for each species node that's shown, and a Point for each event.
pub data Layout { branches: List<Rect?>, points: List<Point>, width: Int, height: Int }

// The room that a branch and all below it need.
type Extent {
  above: Size,  // This and `below` are measured from the middle of the branch.
  below: Size,
  length: Size,
  forks: Size = 0,   // The most forks on a path from here to a tip.
  spread: Size = 0,  // The distance between the middles of its children.
  fork_length: Size = 0,
}

// Where a branch starts, and how much length it and its descendants have to spare.
type Anchor { left: Int = 0, middle: Int = 0, spare: Size = 0 }

pub spec fn is_inside(point: Point, branch: Rect) -> Bool {
  branch.left < point.x <= branch.right
    and branch.top + clearance <= point.y <= branch.bottom - clearance
}

// Each event is inside the branch where it happened, and a speciation is at the very end of it.
pub spec fn is_placed(event: Event, point: Point, branch: Rect) -> Bool {
  is_inside(point, branch) and if event.kind is :speciation(_) { point.x == branch.right }
}

// Each branch begins after its parent ends.
pub spec fn run_forward(tree: Tree, branches: [Rect?]) -> Bool {
  branches.size == tree.size() and every species, node in tree.nodes {
    if branches[species] is some(branch) {
      branch.left + column_width <= branch.right
        and if node.parent is some(parent) and branches[parent] is some(before) {
          before.right < branch.left
        }
    }
  }
}

pub spec fn is_layout_of(history: History, placed: Layout) -> Bool {
  run_forward(history.family.species, placed.branches)
    and placed.points.size == history.events.size
    and every at, event in history.events {
      placed.branches[event.species] is some(branch) and is_placed(event, placed.points[at], branch)
    }
}

pub fn Layout.branch(self, species: Size) -> Rect {
  proved require species < @branches.size and @branches[species] is not none

  @branches[species] else panic("the branch is shown")
}

pub fn arrange(history: History, scope: Scope = :whole) -> Layout {
  claim is_layout_of(history, result)
  claim every species, branch in result.branches {
    (branch is not none) == scope.shows(history, species)
  }

  tree = history.family.species
  assigned = lanes.assign(history)
  is_shown = scope.shown(history)
  extents = measure(tree, is_shown, assigned.rooms)
  branches = place_branches(tree, is_shown, scope.top(history), assigned.rooms, extents)

  var points = List<Point>()
  for at, event in history.events {
    species = event.species
    branch = branches[species] else panic("a branch with an event is shown")
    points.push(place_event(event.kind, assigned.slots[at], assigned.rooms[species], branch))
  }

  whole = extents[scope.top(history)]
  Layout { branches, points, width: whole.length, height: whole.above + whole.below }
}

fn thickness(room: Room) -> Size { room.lanes * lane_height + 2 * padding }

// The length that a branch needs for its events and, if it's an ancestor, for its name above it.
fn shortest_length(tree: Tree, species: Size, room: Room) -> Size {
  claim result >= (room.columns + 1) * column_width

  for_events = (room.columns + 1) * column_width + inset
  if tree.is_tip(species) { return for_events + inset }
  name = names.label(tree, species) else return for_events
  max(for_events, lettering.width(name, lettering.ancestor_size) + padding)
}

// A branch's two children are shown together, or not at all.
fn shown_fork(tree: Tree, is_shown: [Bool], species: Size) -> Fork? {
  require species < tree.size() and is_shown.size == tree.size()
  claim never panics

  sides = try tree.nodes[species].fork
  if is_shown[sides.upper] { sides } else { none }
}

fn measure(tree: Tree, is_shown: [Bool], rooms: [Room]) -> List<Extent> {
  proved require is_shown.size == tree.size()
  claim result.size == tree.size()
  claim every species, extent in result {
    if shown_fork(tree, is_shown, species) is not none { extent.fork_length > 0 }
  }

  var extents = List<Extent>()
  for species in 0..tree.size() {
    reach = (thickness(rooms[species]) + branch_gap) / 2
    length = shortest_length(tree, species, rooms[species])
    above = if tree.is_tip(species) { reach } else { reach + lettering.ancestor_size }
    sides = shown_fork(tree, is_shown, species) else {
      extents.push(Extent { above, below: reach, length })
      continue
    }

    (upper, lower) = (extents[sides.upper], extents[sides.lower])
    spread = (upper.below + lower.above).round_up(2)

    // A long way up or down takes a longer curve, or its lines would run together.
    fork_length = shortest_fork + spread / 3 + thickness(rooms[species]) / 4
    extents.push(Extent {
      above: max(above, spread / 2 + upper.above),
      below: max(reach, spread / 2 + lower.below),
      length: length + fork_length + max(upper.length, lower.length),
      forks: 1 + max(upper.forks, lower.forks),
      spread,
      fork_length,
    })
  }

  extents
}

spec fn can_hold(branch: Rect, room: Room) -> Bool {
  branch.bottom - branch.top == room.lanes * lane_height + 2 * padding
    and branch.right - branch.left >= (room.columns + 1) * column_width
}

// The tips line up on the right. A short path shares its spare length among its branches and forks.
// An ancestor whose children aren't shown takes no share, so that it doesn't look like a tip.
fn place_branches(
  tree: Tree,
  is_shown: [Bool],
  first: Size,
  rooms: [Room],
  extents: [Extent],
) -> List<Rect?> {
  require rooms.size == tree.size()
  proved require extents.size == tree.size() and is_one_tree(tree, is_shown, first)
  proved require every species, extent in extents {
    if shown_fork(tree, is_shown, species) is not none { extent.fork_length > 0 }
  }

  claim run_forward(tree, result)
  claim every species, branch in result { (branch is not none) == is_shown[species] }
  claim every species, branch in result {
    if branch is some(box) { can_hold(box, rooms[species]) }
  }

  var branches = List<Rect?>.filled(tree.size(), none)
  var anchors = List.filled(tree.size(), Anchor {})
  anchors[first].middle = extents[first].above
  for species in reverse 0..tree.size() {
    invariant every child, node in tree.nodes {
      if node.parent is some(parent) and branches[parent] is some(before) and is_shown[child] {
        before.right < anchors[child].left
      }
    }

    if not is_shown[species] { continue }
    Anchor { left, middle, spare } = anchors[species]
    extent = extents[species]
    is_cut_short = extent.forks == 0 and not tree.is_tip(species)
    share = if is_cut_short { 0 } else { spare / (2 * extent.forks + 1) }
    right = left + shortest_length(tree, species, rooms[species]) + share
    top = middle - thickness(rooms[species]) / 2
    branches[species] = Rect { left, right, top, bottom: top + thickness(rooms[species]) }

    sides = shown_fork(tree, is_shown, species) else continue
    start = right + extent.fork_length + share
    available = left + extent.length + spare - start
    for (child, shift) in [(sides.upper, -extent.spread / 2), (sides.lower, extent.spread / 2)] {
      anchors[child] = Anchor {
        left: start,
        middle: middle + shift,
        spare: available - extents[child].length,
      }
    }
  }

  branches
}

fn place_event(kind: history.Kind, slot: Slot, room: Room, branch: Rect) -> Point {
  proved require can_hold(branch, room)
  proved require slot.offset <= room.lanes * lane_height and slot.column <= room.columns
  claim is_inside(result, branch)
  claim if kind is :speciation(_) { result.x == branch.right }

  x = match kind {
    :sample(_) => branch.right - inset
    :loss => branch.left + inset
    :speciation(_) => branch.right
    :duplication(_) => {
      step = (branch.right - branch.left - inset) / (room.columns + 1)
      branch.left + (slot.column + 1) * step
    }
  }

  Point { x, y: branch.top + padding + slot.offset }
}
