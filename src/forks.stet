// Resolves one gene fork into pairs, with the fewest duplications and losses.
//
// All that matters of a child is its home: the lowest species node that covers its genes. And
// however a fork is resolved, its own home is the same, so each fork can be resolved by itself.
//
// Working up the species tree, we find what it costs to explain the children in each branch and
// below it, for each number of lines that might enter the branch. Each further line saves less than
// the one before, so a search for the best number can stop at the first that doesn't pay.
import ./tree { Tree }

// Each event counts for more than any number of duplications could, so of two costs the lower has
// fewer events, or as many and fewer duplications.
pub type Cost = i128
pub const loss: Cost = 1 << 64
pub const duplication: Cost = loss + 1

// A species node that's the home of a child, or where the ways to two homes part. Leaving out the
// other nodes keeps a small fork quick in a large species tree.
type Stop {
  species: Size,
  residents: Size,       // How many children have their home here.
  below: List<Size>,     // The nearest stop on each side, if it has one.
  fewest_passing: Size,  // With fewer lines passing on to `below`, it pays to duplicate here.
  costs: List<Cost>,     // For one line entering, two and so on. Any further line is lost.
}

// The cost of the fork's ancestors and the lines from them to its children, at best.
pub fn cost(species: Tree, homes: [Size]) -> Cost {
  stops = plan(species, homes)
  stops[stops.size - 1].costs[0]
}

pub data Child { id: Size, home: Size }

// Joins the children two at a time, and returns the id of the whole. `join` makes an id for a pair.
pub fn resolve(species: Tree, children: [Child], join: fn(Size, Size) -> Size) -> Size {
  stops = plan(species, children.map(child => child.home))
  var entering = List<Size>.filled(stops.size, 1)
  for at, stop in reverse stops {
    passing = max(entering[at] - stop.residents, stop.fewest_passing)
    for next in stop.below { entering[next] = min(passing, stops[next].costs.size) }
  }

  by_home = children.sorted_by(child => child.home)
  var lines_into = List<List<Size>>(), placed = 0
  for at, stop in stops {
    // A speciation joins a line from each side, for as long as both have one.
    var lines = List<Size>()
    for next in stop.below {
      for lane, line in lines_into[next] {
        if lane < lines.size { lines[lane] = join(lines[lane], line) } else { lines.push(line) }
      }
    }

    for child in by_home[placed..placed + stop.residents] { lines.push(child.id) }
    placed += stop.residents

    // Duplications join the lines that are too many.
    while lines.size > entering[at] {
      last = lines.pop() else panic("there's more than one line")
      lines[lines.size - 1] = join(lines[lines.size - 1], last)
    }

    lines_into.push(lines)
  }

  lines_into[stops.size - 1][0]
}

// Returns the lowest species node that covers both. It climbs from the one that has less far to go.
pub fn shared_home(species: Tree, a: Size, b: Size) -> Size {
  if species.nodes[a].depth < species.nodes[b].depth {
    species.common_ancestor(a, b)
  } else {
    species.common_ancestor(b, a)
  }
}

// Lists the stops, each after those below it.
fn plan(species: Tree, homes: [Size]) -> List<Stop> {
  require not homes.is_empty()

  var stops = List<Stop>(), unjoined = List<Size>()
  for (node, residents) in places(species, homes) {
    below = unjoined.split_off(
      unjoined.partition_point(at => not species.covers(node, stops[at].species))
    )

    // A line loses a copy at each fork that has no children on its other side.
    for next in below {
      forks = species.nodes[stops[next].species].depth - species.nodes[node].depth
      add_losses(edit stops[next].costs, per_line: if below.size == 2 { forks - 1 } else { forks })
    }

    unjoined.push(stops.size)
    stops.push(stop_above(stops, below, node, residents))
  }

  stops
}

// Returns each stop's species node and how many homes are there, in the species tree's order.
fn places(species: Tree, homes: [Size]) -> List<(Size, Size)> {
  var found = homes.sorted().chunks_by(home => home).map(same => (same[0], Size(same.size)))
  for at in 1..found.size {
    found.push((shared_home(species, found[at - 1].0, found[at].0), 0))
  }

  found.sort_by_int(place => place.0)
  found.dedup_by(place => place.0)  // The sort is stable, so a node that's a home keeps its count.
  found
}

// Moves the costs up to where the lines have each lost `per_line` more copies on their way.
fn add_losses(edit costs: List<Cost>, per_line: Int) {
  for at, edit total in costs { total += (at + 1) * per_line * loss }
  var useful = 1
  while useful < costs.size and costs[useful] < costs[useful - 1] + loss { useful += 1 }
  costs.truncate(useful)
}

fn stop_above(stops: [Stop], take below: List<Size>, species: Size, residents: Size) -> Stop {
  most_passing = below.map(next => stops[next].costs.size).max() else 0
  var fewest_passing = min(1, most_passing)
  while fewest_passing < most_passing
      and cost_below(stops, below, fewest_passing + 1) + duplication
        < cost_below(stops, below, fewest_passing) {
    fewest_passing += 1
  }

  costs = List.filled_by(residents + most_passing, at => {
    entering = at + 1
    passing = max(entering - residents, fewest_passing)
    cost_below(stops, below, passing) + (residents + passing - entering) * duplication
  })

  Stop { species, residents, below, fewest_passing, costs }
}

fn cost_below(stops: [Stop], below: [Size], lines: Size) -> Cost {
  below.sum(next => {
    costs = stops[next].costs
    useful = min(lines, costs.size)
    costs[useful - 1] + (lines - useful) * loss
  })
}
