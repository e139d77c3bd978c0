// Terms and lemmas for following a history's counts while it's built.
part of history

spec fn duplications_in(events: [Event]) -> Int {
  events.count(event => event.kind is :duplication(_))
}

spec fn losses_in(events: [Event]) -> Int { events.count(event => event.kind is :loss) }

// This is 1 if there's an event `at` and no line leads to it yet.
spec fn loose_ends(events: [Event], at: Size) -> Int {
  one_if(at < events.size) - lines_into(events, at)
}

// Adding events changes nothing below an earlier one.
proof fn still_traces(family: Family, before: [Event], after: [Event], at: Size, gene: Size) {
  about before.is_prefix_of(after), traces(family, before, at, gene)

  require before.is_prefix_of(after)
  decreases at

  claim if traces(family, before, at, gene) { traces(family, after, at, gene) }
}

// `after` adds only ancestors and losses to `before`.
spec fn extends(family: Family, before: [Event], after: [Event]) -> Bool {
  before.is_prefix_of(after)
    and are_linked(family, after)
    and every gene in 0..family.genes.size() {
      sample_count(after, gene) == sample_count(before, gene)
    }
}

// The same genes are below the event `line` as were below the event `start`.
spec fn continues(
  family: Family,
  before: [Event],
  start: Size,
  after: [Event],
  line: Size,
) -> Bool {
  every gene in 0..family.genes.size() {
    if traces(family, before, start, gene) { traces(family, after, line, gene) }
  }
}

// The line that began with the event `start` now begins higher up, with the event `line`.
spec fn has_climbed(
  family: Family,
  before: [Event],
  start: Size,
  after: [Event],
  line: Size,
) -> Bool {
  if start >= before.size or line >= after.size { return false }
  tree = family.species
  from = before[start].species
  to = after[line].species
  from < tree.size()
    and to < tree.size()
    and extends(family, before, after)
    and continues(family, before, start, after, line)
    and every at: Size {
      loose_ends(after, at) == loose_ends(before, at) + one_if(at == line) - one_if(at == start)
    }
    and duplications_in(after) == duplications_in(before)
    and losses_in(after) == losses_in(before) + tree.nodes[from].depth - tree.nodes[to].depth
    and every species in 0..tree.size() {
      surplus(tree, after, species)
        == surplus(tree, before, species) + one_if(species == to) - one_if(species == from)
    }
}

// Each gene node has a spot, which is its branch or its event. This is how many of the first
// `count` are at `spot`, and don't yet have their parent.
spec fn unjoined(family: Family, spots: [Size], count: Int, spot: Size) -> Int {
  require 0 <= count <= spots.size <= family.genes.size()

  if count == 0 { return 0 }
  total = unjoined(family, spots, count - 1, spot) + one_if(spots[count - 1] == spot)
  children = family.genes.nodes[count - 1].fork else return total
  total - one_if(spots[children.upper] == spot) - one_if(spots[children.lower] == spot)
}

proof fn ignores_later(family: Family, spots: [Size], more: [Size], count: Int, spot: Size) {
  require spots.is_prefix_of(more) and 0 <= count <= spots.size and more.size <= family.genes.size()
  claim unjoined(family, more, count, spot) == unjoined(family, spots, count, spot)
}

// Of a whole subtree, only the root is left without a parent.
proof fn leaves_one_line(family: Family, spots: [Size], gene: Size, spot: Size) {
  require gene < spots.size <= family.genes.size()
  decreases gene
  claim unjoined(family, spots, gene + 1, spot)
    == unjoined(family, spots, family.genes.nodes[gene].first, spot) + one_if(spots[gene] == spot)

  if family.genes.nodes[gene].fork is some(children) {
    leaves_one_line(family, spots, children.upper, spot)
    leaves_one_line(family, spots, children.lower, spot)
  }
}

// Each gene has an event in its own species.
pub proof fn is_sampled(history: History, gene: Size) {
  require gene < history.family.genes.size()
  claim if history.family.homes[gene] is some(home) {
    any event in history.events { event.species == home }
  }
}

// The family begins in this branch, or comes down to it through a speciation.
pub spec fn is_reached(history: History, species: Size) -> Bool {
  require species < history.family.species.size()

  tree = history.family.species
  tree.covers(history.origin(), species)
    and (species == history.origin() or any event in history.events {
      event.kind is :speciation(_) and tree.nodes[species].parent == event.species
    })
}

// Each event but the first in time ends a line from another, so we can follow its line back.
pub proof fn is_entered(history: History, at: Size) {
  require at < history.events.size
  decreases history.events.size - at
  claim is_reached(history, history.events[at].species)

  if at < history.first_event() {
    prove lines_into(history.events, at) == 1
    before = history.events.find_where(
      event => event.copies() is some(copies) and (copies.upper == at or copies.lower == at)
    )
    if before is some(earlier) {
      is_entered(history, earlier)
      descends(history.family.species, history.origin(), history.events[earlier].species)
    }
  }
}
