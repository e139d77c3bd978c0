// Why placing each gene as low as it can go gives the fewest duplications and losses.
part of reconcile

spec fn is_join(tree: Tree, parent: Placement, a: Size, b: Size) -> Bool {
  parent.species < tree.size()
    and tree.covers(parent.species, a)
    and tree.covers(parent.species, b)
    and parent.is_duplication == (parent.species == a or parent.species == b)
    and every other in 0..tree.size() {
      if tree.covers(other, a) and tree.covers(other, b) { tree.covers(other, parent.species) }
    }
}

spec fn is_lowest_at(family: Family, placements: [Placement], gene: Size) -> Bool {
  here = placements[gene]
  children = family.genes.nodes[gene].fork
    else return family.homes[gene] == here.species and not here.is_duplication

  a = placements[children.upper].species
  is_join(family.species, here, a, placements[children.lower].species)
}

spec fn is_lowest(family: Family, placements: [Placement]) -> Bool {
  is_in_range(family, placements)
    and every gene in 0..placements.size { is_lowest_at(family, placements, gene) }
}

proof fn covers_all(family: Family, lowest: [Placement]) {
  require is_lowest(family, lowest)
  claim every gene in 0..family.genes.size() {
    every species in 0..family.species.size() {
      covers_descendants(family, species, gene)
        == family.species.covers(species, lowest[gene].species)
    }
  } by {
    covers_one(family, lowest, gene, species)
  }
}

proof fn covers_one(family: Family, lowest: [Placement], gene: Size, species: Size) {
  require is_lowest(family, lowest) and gene < lowest.size and species < family.species.size()
  decreases gene
  claim covers_descendants(family, species, gene)
    == family.species.covers(species, lowest[gene].species)

  if family.genes.nodes[gene].fork is some(children) {
    covers_one(family, lowest, children.upper, species)
    covers_one(family, lowest, children.lower, species)
    descends(family.species, species, lowest[gene].species)
  }
}

// A rival puts each gene at or above its lowest place, and can't save a duplication by doing so.
proof fn is_no_lower(family: Family, lowest: [Placement], rival: [Placement], gene: Size) {
  require is_lowest(family, lowest) and is_possible(family, rival) and gene < lowest.size
  decreases gene
  claim family.species.covers(rival[gene].species, lowest[gene].species)
  claim rival[gene].is_duplication or rival[gene] == lowest[gene]

  if family.genes.nodes[gene].fork is some(children) {
    is_no_lower(family, lowest, rival, children.upper)
    is_no_lower(family, lowest, rival, children.lower)
    tree = family.species
    a = rival[children.upper].species
    b = rival[children.lower].species
    descends(tree, rival[gene].species, a)
    descends(tree, rival[gene].species, b)
    if tree.nodes[rival[gene].species].fork is some(sides) {
      descends(tree, sides.lower, a)
      descends(tree, sides.lower, b)
      descends(tree, sides.lower, lowest[gene].species)
    }
  }
}

// The losses in a gene's subtree, plus one for each fork above its place.
spec fn losses_from_root(family: Family, placements: [Placement], gene: Size) -> Int {
  require is_in_range(family, placements) and gene < placements.size

  losses_up_to(family, placements, gene + 1)
    - losses_up_to(family, placements, family.genes.nodes[gene].first)
    + family.species.nodes[placements[gene].species].depth
}

proof fn loses_no_less(family: Family, lowest: [Placement], rival: [Placement], gene: Size) {
  require is_lowest(family, lowest) and is_possible(family, rival) and gene < lowest.size
  decreases gene
  claim losses_from_root(family, lowest, gene) <= losses_from_root(family, rival, gene)

  is_no_lower(family, lowest, rival, gene)
  descends(family.species, rival[gene].species, lowest[gene].species)
  if family.genes.nodes[gene].fork is some(children) {
    loses_no_less(family, lowest, rival, children.upper)
    loses_no_less(family, lowest, rival, children.lower)
  }
}

proof fn is_fewest(family: Family, lowest: [Placement], rival: [Placement]) {
  require is_lowest(family, lowest)
  claim if is_possible(family, rival) {
    duplications(lowest) <= duplications(rival) and losses(family, lowest) <= losses(family, rival)
  }

  if is_possible(family, rival) {
    prove every gene in 0..lowest.size {
      if lowest[gene].is_duplication { rival[gene].is_duplication }
    } by {
      is_no_lower(family, lowest, rival, gene)
    }

    root = family.genes.root()
    loses_no_less(family, lowest, rival, root)
    is_no_lower(family, lowest, rival, root)
    descends(family.species, rival[root].species, lowest[root].species)
  }
}
