import random
import ./newick
import ./samples { Sample }

// Resolves a fork whose children have these species nodes as their names and homes.
fn resolved(species_text: Str, names: [Str]) -> Text {
  species = newick.parse_species(species_text)
  var texts: List<Text> = names.map(name => "{name}")
  children = List.filled_by(names.size, id => Child {
    id,
    home: species.nodes.find_where(node => node.name == names[id]) else panic("no such species"),
  })

  whole = resolve(species, children, (a, b) => {
    texts.push("({min(texts[a], texts[b])},{max(texts[a], texts[b])})")
    texts.size - 1
  })

  texts[whole]
}

test "a fork follows the species tree where it can" {
  expect resolved("((A,B),(C,D));", ["D", "A", "C", "B"]) == "((A,B),(C,D))"
  expect resolved("((A,B)X,C);", ["C", "X", "X"]) == "((X,X),C)"
  expect resolved("(A,B);", ["A"]) == "A"
}

test "one old duplication and a loss beat two young duplications" {
  expect resolved("((A,B),C);", ["A", "A", "B", "C", "C"]) == "(((A,B),C),(A,C))"
}

// The cost of one ancestor and the lines to its children, from the model's own words.
fn pair_cost(species: Tree, a: Size, b: Size) -> Cost {
  home = species.common_ancestor(a, b)
  forks = species.nodes[a].depth + species.nodes[b].depth - 2 * species.nodes[home].depth
  if home == a or home == b { duplication + forks * loss } else { (forks - 2) * loss }
}

// Tries every way of joining the children.
fn lowest_of_all(species: Tree, homes: [Size]) -> Cost {
  var costs = List<Cost>()
  for second in 1..homes.size {
    for first in 0..second {
      var rest = copy homes
      rest[first] = species.common_ancestor(homes[first], homes[second])
      _ = rest.remove(second)
      costs.push(pair_cost(species, homes[first], homes[second]) + lowest_of_all(species, rest))
    }
  }

  costs.min() else 0
}

fn random_homes(species: Tree, count: Size, seed: u32) -> List<Size> {
  var rng = random.new(seed)
  List.filled_by(count, _ => rng.below(species.size()))
}

type FewChildren = Int where 1 <= it <= 6

test "no way of resolving a fork costs less" (sample: Sample, count: FewChildren) {
  species = sample.family().species
  homes = random_homes(species, count, sample.seed)
  expect cost(species, homes) == lowest_of_all(species, homes)
}

type ManyChildren = Int where 1 <= it <= 60

test "the pairs use each child once, and cost what was promised" (
  sample: Sample,
  count: ManyChildren,
) {
  species = sample.family().species
  var homes = random_homes(species, count, sample.seed), used = List<Size>(), total: Cost = 0
  promised = cost(species, homes)
  whole = resolve(species, List.filled_by(count, id => Child { id, home: homes[id] }), (a, b) => {
    total += pair_cost(species, homes[a], homes[b])
    used.extend([a, b])
    homes.push(species.common_ancestor(homes[a], homes[b]))
    homes.size - 1
  })

  expect total == promised
  expect (used + [whole]).sorted() == List.filled_by(2 * count - 1, id => Size(id))
}
