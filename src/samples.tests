// Gene families for the tests of other modules.
import random
import ./branches { Rules }
import ./choice
import ./family { Evidence, Family }
import ./gene_map
import ./newick
import ./tree { Tree }

// Each gene is from the species that its first letter names, so a1 and a2 are from A.
pub fn family_of(species: Str, genes: Str, rules: Rules = Rules {}) -> Family {
  tips = newick.parse_genes(genes).tips
  map = tips.keys().map(tip => "{tip} {tip.first_bytes(1).upper_ascii()}").join("\n")
  family_from(species, genes, map, rules)
}

pub fn family_from(species_text: Str, genes: Str, map: Str, rules: Rules = Rules {}) -> Family {
  species = newick.parse_species(species_text)
  file = newick.parse_genes(genes)
  choice.choose(species, file, gene_map.read(map, species, file).homes, rules)
}

// For tests of the gene tree alone.
pub fn in_one_species(genes: Tree, evidence: [Evidence]) -> Family {
  homes = genes.nodes.map(node => if node.fork is none { some(Size(0)) } else { none })
  Family { species: newick.parse_species("A;"), genes, homes, evidence }
}

type SpeciesCount = Int where 1 <= it <= 7
type GeneCount = Int where 1 <= it <= 11

// Two trees of random shapes, which seldom agree.
pub data Sample { species_count: SpeciesCount, gene_count: GeneCount, seed: u32 }

pub fn Sample.family(self) -> Family {
  var rng = random.new(@seed)
  species = List.filled_by(@species_count, at => "{"ABCDEFG"[at..at + 1]}")
  var genes = List<Text>()
  for number in 0..@gene_count {
    genes.push("{species[rng.below(species.size)].lower_ascii()}{number}")
  }

  family_of(random_tree(edit rng, species), random_tree(edit rng, genes))
}

fn random_tree(edit rng: random.Rng, tips: [Text]) -> Text {
  if tips.size == 1 { return tips[0] }
  split = 1 + rng.below(tips.size - 1)
  upper = random_tree(edit rng, tips[..split])
  "({upper},{random_tree(edit rng, tips[split..])})"
}
