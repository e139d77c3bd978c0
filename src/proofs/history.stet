// Terms and lemmas for following a history's counts while it's built.
part of history

spec fn duplications_in(events: [Event]) -> Int {
  events.count(event => event.kind is :duplication(_))
}

spec fn losses_in(events: [Event]) -> Int { events.count(event => event.kind is :loss) }

// Adding events changes nothing below an earlier one.
proof fn still_traces(family: Family, before: [Event], after: [Event], at: Size, gene: Size) {
  about before.is_prefix_of(after), traces(family, before, at, gene)

  require before.is_prefix_of(after)
  decreases at

  claim if traces(family, before, at, gene) { traces(family, after, at, gene) }
}

// `after` adds only ancestors and losses to `before`.
spec fn extends(family: Family, before: [Event], after: [Event]) -> Bool {
  before.is_prefix_of(after)
    and are_linked(family, after)
    and every gene in 0..family.genes.size() {
      sample_count(after, gene) == sample_count(before, gene)
    }
}

// The line that began with the event `start` now begins higher up, with the event `line`.
spec fn has_climbed(
  family: Family,
  before: [Event],
  start: Size,
  after: [Event],
  line: Size,
) -> Bool {
  if start >= before.size or line >= after.size { return false }
  tree = family.species
  from = before[start].species
  to = after[line].species
  from < tree.size()
    and to < tree.size()
    and extends(family, before, after)
    and every gene in 0..family.genes.size() {
      if traces(family, before, start, gene) { traces(family, after, line, gene) }
    }
    and duplications_in(after) == duplications_in(before)
    and losses_in(after) == losses_in(before) + tree.nodes[from].depth - tree.nodes[to].depth
    and every species in 0..tree.size() {
      surplus(tree, after, species)
        == surplus(tree, before, species) + one_if(species == to) - one_if(species == from)
    }
}

// How many of the first `count` gene nodes are in `species`, and don't yet have their parent.
spec fn unjoined(family: Family, placements: [Placement], count: Int, species: Size) -> Int {
  require is_in_range(family, placements) and 0 <= count <= placements.size

  if count == 0 { return 0 }
  total = unjoined(family, placements, count - 1, species)
    + one_if(placements[count - 1].species == species)
  children = family.genes.nodes[count - 1].fork else return total
  total
    - one_if(placements[children.upper].species == species)
    - one_if(placements[children.lower].species == species)
}

// Of a whole subtree, only the root is left without a parent.
proof fn leaves_one_line(family: Family, placements: [Placement], gene: Size, species: Size) {
  require is_in_range(family, placements) and gene < placements.size
  decreases gene
  claim unjoined(family, placements, gene + 1, species)
    == unjoined(family, placements, family.genes.nodes[gene].first, species)
      + one_if(placements[gene].species == species)

  if family.genes.nodes[gene].fork is some(children) {
    leaves_one_line(family, placements, children.upper, species)
    leaves_one_line(family, placements, children.lower, species)
  }
}
