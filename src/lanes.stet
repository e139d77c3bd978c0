// Arranges the events inside each branch, and works out how much room that takes.
import ./history { History, is_linked }
import ./order

pub const lane_height = 18

// `offset` is in pixels from the top of the branch's first lane. `column` is how many duplications
// the line has been through in this branch.
pub data Slot { offset: Size = 0, column: Size = 0 }

// `columns` is the longest run of duplications.
pub data Room { lanes: Size = 0, columns: Size = 0 }

// There's a slot for each event, and a room for each branch.
pub data Lanes { slots: List<Slot>, rooms: List<Room> }

pub spec fn fits(history: History, slots: [Slot], rooms: [Room]) -> Bool {
  slots.size == history.events.size
    and rooms.size == history.family.species.size()
    and every at, event in history.events {
      event.species < rooms.size
        and slots[at].offset <= rooms[event.species].lanes * lane_height
        and slots[at].column <= rooms[event.species].columns
    }
}

// Each line that's lost or leaves the branch gets a lane of its own, so none has to cross another.
pub fn assign(history: History) -> Lanes {
  claim fits(history, result.slots, result.rooms)

  var slots = List.filled(history.events.size, Slot {})
  var rooms = List.filled(history.family.species.size(), Room {})
  for at in order.top_to_bottom(history) {
    event = history.events[at]
    prove is_linked(history.family, history.events, at)
    edit room = rooms[event.species]
    if event.kind is :duplication(copies) {
      column = slots[at].column + 1
      slots[copies.upper].column = column
      slots[copies.lower].column = column
      room.columns = max(room.columns, column)
    } else {
      slots[at].offset = room.lanes * lane_height + lane_height / 2
      room.lanes += 1
    }
  }

  // A duplication sits halfway between its copies.
  for at, event in history.events {
    invariant fits(history, slots, rooms)

    prove is_linked(history.family, history.events, at)
    if event.kind is :duplication(copies) {
      slots[at].offset = (slots[copies.upper].offset + slots[copies.lower].offset) / 2
    }
  }

  Lanes { slots, rooms }
}
