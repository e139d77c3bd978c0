// Spells out a family's history as a tree of events, with the speciations and losses that the gene
// tree leaves out. Each event is the end of one gene line, which lies in one species branch.
import ./family { Family }
import ./reconcile {
  Placement, duplications, is_lowest_cover, is_possible, is_possible_at, losses, losses_up_to,
}
import ./tree { Fork, Tree, descends }

part proofs/history

// A Fork here holds the events that end the two new lines.
pub type Kind = sample(gene: Size) | loss | duplication(Fork) | speciation(Fork)

pub data Event { species: Size, kind: Kind }

// An event is listed after those that descend from it, so the last one ends the family's first
// line.
pub type History { pub readonly family: Family, pub readonly events: List<Event> }
  claim @events.size > 0 and are_linked(@family, @events)
  // Following the lines from the first one gives back the gene tree.
  claim traces(@family, @events, @events.size - 1, @family.genes.root())
  // No event is adrift, or shared. Each but the last ends a line from exactly one other.
  claim every at in 0..@events.size - 1 { lines_into(@events, at) == 1 }
  // Each gene is sampled once.
  claim every gene in 0..@family.genes.size() {
    if @family.genes.is_tip(gene) { sample_count(@events, gene) == 1 }
  }
  // Every branch accounts for its lines, apart from the family's first.
  claim every species in 0..@family.species.size() {
    surplus(@family.species, @events, species)
      == one_if(species == @events[@events.size - 1].species)
  }

// A gene ends in its own species. A duplication's lines stay in its branch, and a speciation's go
// into the two branches below.
pub spec fn is_linked(family: Family, events: [Event], at: Size) -> Bool {
  species = events[at].species
  species < family.species.size() and match events[at].kind {
    :sample(gene) => gene < family.genes.size() and family.homes[gene] == species
    :loss => true
    :duplication(copies) => copies.upper < at
      and copies.lower < at
      and events[copies.upper].species == species
      and events[copies.lower].species == species
    :speciation(copies) => copies.upper < at
      and copies.lower < at
      and family.species.nodes[species].fork is some(sides)
      and events[copies.upper].species == sides.upper
      and events[copies.lower].species == sides.lower
  }
}

pub spec fn are_linked(family: Family, events: [Event]) -> Bool {
  every at in 0..events.size { is_linked(family, events, at) }
}

// Whether the lines below the event `at`, less the lost ones, are the gene tree below `gene`. Two
// surviving lines part only at a gene ancestor, which is as low in the species tree as it can be.
pub spec fn traces(family: Family, events: [Event], at: Size, gene: Size) -> Bool {
  decreases at

  if at >= events.size or gene >= family.genes.size() { return false }
  if events[at].kind is :sample(sampled) { return sampled == gene }
  Fork { upper, lower } = events[at].copies() else return false
  if upper >= at or lower >= at { return false }
  if events[upper].kind is :loss { return traces(family, events, lower, gene) }
  if events[lower].kind is :loss { return traces(family, events, upper, gene) }

  Fork { upper: a, lower: b } = family.genes.nodes[gene].fork else return false
  is_lowest_cover(family, events[at].species, gene)
    and ((traces(family, events, upper, a) and traces(family, events, lower, b))
      or (traces(family, events, upper, b) and traces(family, events, lower, a)))
}

pub spec fn one_if(condition: Bool) -> Int {
  if condition { 1 } else { 0 }
}

spec fn sample_count(events: [Event], gene: Int) -> Int {
  events.count(event => event.kind is :sample(sampled) and sampled == gene)
}

spec fn lines_into(events: [Event], at: Int) -> Int {
  events.sum(event => match event.kind {
    :duplication(copies) | :speciation(copies) =>
      one_if(copies.upper == at) + one_if(copies.lower == at)
    :sample(_) | :loss => 0
  })
}

// The lines that end in a branch, less those that begin there at a duplication or a fork.
pub spec fn surplus(tree: Tree, events: [Event], species: Size) -> Int {
  require species < tree.size()

  events.sum(event => {
    ended = one_if(event.species == species)
    copied = one_if(event.species == species and event.kind is :duplication(_))
    inherited = one_if(tree.nodes[species].parent == event.species and event.kind is :speciation(_))
    ended - 2 * copied - inherited
  })
}

pub fn Event.copies(self) -> Fork? {
  match @kind {
    :duplication(copies) | :speciation(copies) => copies
    :sample(_) | :loss => none
  }
}

pub fn History.first_event(self) -> Size { @events.size - 1 }

// The branch in which the family begins.
pub fn History.origin(self) -> Size { @events[@first_event()].species }

pub fn History.duplication_count(self) -> Int {
  @events.count(event => event.kind is :duplication(_))
}

pub fn History.loss_count(self) -> Int { @events.count(event => event.kind is :loss) }

pub fn infer(take family: Family) -> History {
  claim result.family == family

  // The events are as few as in any possible history.
  claim every rival: List<Placement> {
    if is_possible(family, rival) {
      result.duplication_count() <= duplications(rival)
        and result.loss_count() <= losses(family, rival)
    }
  }

  placements = reconcile.place(family)
  spell_out(family, placements)
}

fn spell_out(take family: Family, placements: [Placement]) -> History {
  proved require is_possible(family, placements)
  proved require every gene, placement in placements {
    is_lowest_cover(family, placement.species, gene)
  }

  claim result.family == family
  claim result.duplication_count() == duplications(placements)
  claim result.loss_count() == losses(family, placements)

  spec branch_of = placements.map(placement => placement.species)
  var events = List<Event>(), event_of = List<Size>()
  for gene, placement in placements {
    invariant event_of.size == gene and are_linked(family, events)
    invariant every done in 0..gene {
      event_of[done] < events.size and events[event_of[done]].species == placements[done].species
    }

    invariant every done in 0..gene { traces(family, events, event_of[done], done) }
    invariant every at: Size {
      loose_ends(events, at) == unjoined(family, event_of, gene, at)
    }

    invariant gene == 0 or event_of[gene - 1] == events.size - 1
    invariant duplications_in(events) == duplications(placements[..gene])
    invariant losses_in(events) == losses_up_to(family, placements, gene)
    invariant every tip in 0..placements.size {
      sample_count(events, tip) == one_if(tip < gene and family.genes.is_tip(tip))
    }

    invariant every species in 0..family.species.size() {
      surplus(family.species, events, species) == unjoined(family, branch_of, gene, species)
    }

    prove is_possible_at(family, placements, gene)
    if family.genes.nodes[gene].fork is some(children) {
      add_ancestor(
        edit events,
        family,
        placement,
        event_of[children.upper],
        event_of[children.lower],
      )
    } else {
      add_sample(edit events, family, placement.species, gene)
    }

    spec earlier = event_of
    event_of.push(events.size - 1)
    prove every at: Size {
      unjoined(family, event_of, gene, at) == unjoined(family, earlier, gene, at)
    } by {
      ignores_later(family, earlier, event_of, gene, at)
    }
  }

  prove every at in 0..events.size - 1 { loose_ends(events, at) == 0 } by {
    leaves_one_line(family, event_of, family.genes.root(), at)
  }

  prove every species in 0..family.species.size() {
    unjoined(family, branch_of, placements.size, species)
      == one_if(species == placements[placements.size - 1].species)
  } by {
    leaves_one_line(family, branch_of, family.genes.root(), species)
  }

  History { family, events }
}

fn add_sample(edit events: List<Event>, family: Family, species: Size, gene: Size) {
  proved require are_linked(family, events)
    and gene < family.genes.size()
    and family.homes[gene] == species
  claim events == old events + [Event { species, kind: :sample(gene) }]
    and are_linked(family, events)
  claim traces(family, events, events.size - 1, gene)

  events.push(Event { species, kind: :sample(gene) })
}

// Adds a gene ancestor, and the lines from it down to the events `a` and `b`.
fn add_ancestor(edit events: List<Event>, family: Family, placement: Placement, a: Size, b: Size) {
  proved require are_linked(family, events) and a < events.size and b < events.size
  proved require placement.species < family.species.size()
  proved require reconcile.can_be_parent(
    family.species,
    placement,
    events[a].species,
    events[b].species,
  )
  spec from_a = old events[a].species
  spec from_b = old events[b].species
  claim extends(family, old events, events) and events.size > old events.size
  claim events[events.size - 1].species == placement.species
  claim every gene, node in family.genes.nodes {
    if node.fork is some(children)
        and traces(family, old events, a, children.upper)
        and traces(family, old events, b, children.lower)
        and is_lowest_cover(family, placement.species, gene) {
      traces(family, events, events.size - 1, gene)
    }
  }

  claim every at: Size {
    loose_ends(events, at)
      == loose_ends(old events, at)
        + one_if(at == events.size - 1)
        - one_if(at == a)
        - one_if(at == b)
  }

  claim duplications_in(events) == duplications_in(old events) + one_if(placement.is_duplication)
  claim losses_in(events)
    == losses_in(old events) + reconcile.losses_between(family.species, placement, from_a, from_b)
  claim every species in 0..family.species.size() {
    surplus(family.species, events, species)
      == surplus(family.species, old events, species)
        + one_if(species == placement.species)
        - one_if(species == from_a)
        - one_if(species == from_b)
  }

  species = placement.species
  if placement.is_duplication {
    upper = climb(edit events, family, a, species)
    lower = climb(edit events, family, b, species)
    prove continues(family, old events, a, events, upper)
    prove continues(family, old events, b, events, lower)
    events.push(Event { species, kind: :duplication(Fork { upper, lower }) })
  } else {
    sides = family.species.nodes[species].fork else panic("a speciation is at a fork")
    a_is_upper = family.species.covers(sides.upper, events[a].species)
    upper = climb(edit events, family, if a_is_upper { a } else { b }, sides.upper)
    lower = climb(edit events, family, if a_is_upper { b } else { a }, sides.lower)
    prove continues(family, old events, a, events, if a_is_upper { upper } else { lower })
    prove continues(family, old events, b, events, if a_is_upper { lower } else { upper })
    events.push(Event { species, kind: :speciation(Fork { upper, lower }) })
  }
}

// Follows a line back from the event `start` to the branch `top`, and returns its event there. At
// each fork on the way, the copy that went to the other side was lost.
fn climb(edit events: List<Event>, family: Family, start: Size, top: Size) -> Size {
  proved require are_linked(family, events) and start < events.size and top < family.species.size()
  proved require family.species.covers(top, events[start].species)
  claim has_climbed(family, old events, start, events, result) and events[result].species == top

  var line = start
  while events[line].species != top {
    // The line is still below `top`, so it gets there before it runs out of forks.
    invariant family.species.covers(top, events[line].species)

    proof descends(family.species, top, events[line].species)
    line = pass_fork(edit events, family, line)
  }

  line
}

fn pass_fork(edit events: List<Event>, family: Family, line: Size) -> Size {
  proved require are_linked(family, events) and line < events.size
  claim has_climbed(family, old events, line, events, result)
  claim family.species.nodes[old events[line].species].parent == events[result].species

  branch = events[line].species
  parent = family.species.nodes[branch].parent else panic("a line stops at the root")
  sides = family.species.nodes[parent].fork else panic("a parent has children")
  lost = events.size
  (sibling, copies) = if branch == sides.upper {
    (sides.lower, Fork { upper: line, lower: lost })
  } else {
    (sides.upper, Fork { upper: lost, lower: line })
  }

  events.push(Event { species: sibling, kind: :loss })
  events.push(Event { species: parent, kind: :speciation(copies) })
  events.size - 1
}
