// Orders the gene lines from top to bottom, so that few surviving lines cross.
//
// Lines keep their order from branch to branch, so they only cross at a fork, where one goes down
// and a line below it goes up. Any two lines in a branch parted at one duplication, and which copy
// is on top there decides their order. So each duplication can make its best choice by itself.
import ./history { History }
import ./tree { Fork }

// How many surviving lines go each way at one fork.
type Turns { up: Int = 0, down: Int = 0 }

// The turns of all the lines that descend from one event, by species.
type Traffic = Map<Size, Turns>

// Lists every event, each before its descendants. Those of one branch come from top to bottom.
pub fn top_to_bottom(history: History) -> List<Size> {
  is_swapped = choose_swaps(history)
  var order = List<Size>(), pending: List<Size> = [history.first_event()]
  while pending.pop() is some(event) {
    order.push(event)
    copies = history.events[event].copies() else continue
    if is_swapped[event] {
      pending.extend([copies.upper, copies.lower])
    } else {
      pending.extend([copies.lower, copies.upper])
    }
  }

  order
}

// Says for each event whether its second copy is better on top. A tie keeps the order as written.
fn choose_swaps(history: History) -> List<Bool> {
  var is_swapped = List.filled(history.events.size, false)
  var traffic = List.filled(history.events.size, Traffic())
  for at, event in history.events {
    copies = event.copies() else continue
    upper = replace(edit traffic[copies.upper], Traffic())
    lower = replace(edit traffic[copies.lower], Traffic())
    is_swapped[at] = crossings(upper: lower, lower: upper) < crossings(upper, lower)
    traffic[at] = if upper.size < lower.size { merged(lower, upper) } else { merged(upper, lower) }
    if event.kind is :speciation(_) { traffic[at][event.species] = turns_of(history, copies) }
  }

  is_swapped
}

fn turns_of(history: History, copies: Fork) -> Turns {
  Turns {
    up: if history.events[copies.upper].kind is :loss { 0 } else { 1 },
    down: if history.events[copies.lower].kind is :loss { 0 } else { 1 },
  }
}

// This and `merged` only loop over the smaller map, which keeps a lopsided tree fast.
fn crossings(upper: Traffic, lower: Traffic) -> Int {
  var total = 0
  for species, _ in if upper.size < lower.size { upper } else { lower } {
    if upper.get(species) is some(above) and lower.get(species) is some(below) {
      total += above.down * below.up
    }
  }

  total
}

fn merged(take larger: Traffic, smaller: Traffic) -> Traffic {
  for species, turns in smaller {
    edit total = larger.get_or_insert(species, Turns {})
    total.up += turns.up
    total.down += turns.down
  }

  larger
}
