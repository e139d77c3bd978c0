// Places each gene ancestor in the species tree, and says whether it's a duplication.
import ./family { Family }
import ./tree { Fork, Tree, descends }

part proofs/reconcile

// A duplication happened somewhere along the branch that leads to `species`. Any other ancestor is
// a speciation, which happened as `species` split in two.
pub data Placement { species: Size, is_duplication: Bool }

// The model, for a gene whose children are in the species `a` and `b`. The copies from a
// duplication stay in or below its branch, and those from a speciation go one to each side.
pub spec fn can_be_parent(tree: Tree, parent: Placement, a: Size, b: Size) -> Bool {
  require parent.species < tree.size()

  if parent.is_duplication {
    return tree.covers(parent.species, a) and tree.covers(parent.species, b)
  }

  sides = tree.nodes[parent.species].fork else return false
  (tree.covers(sides.upper, a) and tree.covers(sides.lower, b))
    or (tree.covers(sides.upper, b) and tree.covers(sides.lower, a))
}

// On its way from a parent to a child, a line loses a copy at each fork that it passes.
pub spec fn losses_between(tree: Tree, parent: Placement, a: Size, b: Size) -> Int {
  require parent.species < tree.size() and a < tree.size() and b < tree.size()

  start = tree.nodes[parent.species].depth + if parent.is_duplication { 0 } else { 1 }
  (tree.nodes[a].depth - start) + (tree.nodes[b].depth - start)
}

pub spec fn is_possible_at(family: Family, placements: [Placement], gene: Size) -> Bool {
  here = placements[gene]
  children = family.genes.nodes[gene].fork
    else return family.homes[gene] == here.species and not here.is_duplication

  a = placements[children.upper].species
  can_be_parent(family.species, here, a, placements[children.lower].species)
}

pub spec fn is_in_range(family: Family, placements: [Placement]) -> Bool {
  placements.size == family.genes.size()
    and every placement in placements { placement.species < family.species.size() }
}

pub spec fn is_possible(family: Family, placements: [Placement]) -> Bool {
  is_in_range(family, placements)
    and every gene in 0..placements.size { is_possible_at(family, placements, gene) }
}

spec fn losses_below(family: Family, placements: [Placement], gene: Size) -> Int {
  require is_in_range(family, placements) and gene < placements.size

  children = family.genes.nodes[gene].fork else return 0
  a = placements[children.upper].species
  losses_between(family.species, placements[gene], a, placements[children.lower].species)
}

// The losses below the first `count` gene nodes.
pub spec fn losses_up_to(family: Family, placements: [Placement], count: Int) -> Int {
  require is_in_range(family, placements) and 0 <= count <= placements.size

  if count == 0 { return 0 }
  losses_up_to(family, placements, count - 1) + losses_below(family, placements, count - 1)
}

pub spec fn losses(family: Family, placements: [Placement]) -> Int {
  require is_in_range(family, placements)

  losses_up_to(family, placements, placements.size)
}

pub spec fn duplications(placements: [Placement]) -> Int {
  placements.count(placement => placement.is_duplication)
}

// Whether `species` covers the species of every sampled gene at or below `gene`.
spec fn covers_descendants(family: Family, species: Size, gene: Size) -> Bool {
  every tip in family.genes.nodes[gene].first..=gene {
    if family.homes[tip] is some(home) { family.species.covers(species, home) }
  }
}

// The species nodes that cover a gene's descendants are just `species` and those above that.
pub spec fn is_lowest_cover(family: Family, species: Size, gene: Size) -> Bool {
  opaque

  require gene < family.genes.size()

  every other in 0..family.species.size() {
    covers_descendants(family, other, gene) == family.species.covers(other, species)
  }
}

// Returns a placement for each node of the gene tree.
pub fn place(family: Family) -> List<Placement> {
  claim is_possible(family, result)
  claim every gene in 0..family.genes.size() {
    is_lowest_cover(family, result[gene].species, gene)
  } by {
    covers_all(family, result)
  }

  // No other history has fewer duplications, and none has fewer losses.
  claim every rival: List<Placement> {
    if is_possible(family, rival) {
      duplications(result) <= duplications(rival)
        and losses(family, result) <= losses(family, rival)
    }
  } by {
    is_fewest(family, result, rival)
  }

  var placements = List<Placement>()
  for gene, node in family.genes.nodes {
    invariant placements.size == gene
    invariant every placement in placements { placement.species < family.species.size() }
    invariant every done in 0..gene { is_lowest_at(family, placements, done) }

    placement = if node.fork is some(children) {
      join(family.species, placements[children.upper].species, placements[children.lower].species)
    } else {
      Placement {
        species: family.homes[gene] else panic("a tip has a home"),
        is_duplication: false,
      }
    }

    placements.push(placement)
  }

  placements
}

// Places the parent of two genes that are in the species `a` and `b`.
fn join(tree: Tree, a: Size, b: Size) -> Placement {
  require a < tree.size() and b < tree.size()
  claim is_join(tree, result, a, b)

  species = tree.common_ancestor(a, b)
  Placement { species, is_duplication: species == a or species == b }
}
