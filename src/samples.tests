// Gene families for the tests of other modules.
import random
import ./family { Family }
import ./gene_map
import ./newick

// Each gene is from the species that its first letter names, so a1 and a2 are from A.
pub fn family_of(species: Str, genes: Str) -> Family {
  gene_tree = newick.parse(genes, :genes).tree
  tips = gene_tree.nodes.filter(node => node.fork is none)
  map = tips.map(tip => "{tip.name} {tip.name.first_bytes(1).upper_ascii()}").join("\n")
  family_from(species, genes, map)
}

pub fn family_from(species_text: Str, genes_text: Str, map: Str) -> Family {
  species = newick.parse(species_text, :species).tree
  genes = newick.parse(genes_text, :genes).tree
  Family { species, genes, homes: gene_map.read(map, species, genes).homes }
}

type SpeciesCount = Int where 1 <= it <= 7
type GeneCount = Int where 1 <= it <= 11

// Two trees of random shapes, which seldom agree.
pub data Sample { species_count: SpeciesCount, gene_count: GeneCount, seed: u32 }

pub fn Sample.family(self) -> Family {
  var rng = random.new(@seed)
  species = List.filled_by(@species_count, at => "{"ABCDEFG"[at..at + 1]}")
  var genes = List<Text>()
  for number in 0..@gene_count {
    genes.push("{species[rng.below(species.size)].lower_ascii()}{number}")
  }

  family_of(random_tree(edit rng, species), random_tree(edit rng, genes))
}

fn random_tree(edit rng: random.Rng, tips: [Text]) -> Text {
  if tips.size == 1 { return tips[0] }
  split = 1 + rng.below(tips.size - 1)
  upper = random_tree(edit rng, tips[..split])
  "({upper},{random_tree(edit rng, tips[split..])})"
}
