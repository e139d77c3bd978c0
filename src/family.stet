// A gene family: both trees, and the species that each sampled gene came from.
import ./names
import ./tree { Tree }

// `homes` has an item for each gene node. A tip's is a tip of the species tree, and an ancestor's
// is none.
pub data Family { species: Tree, genes: Tree, homes: List<Size?> }
  where homes.size == genes.size(),
    every gene in 0..homes.size {
      match homes[gene] {
        some(home) => genes.is_tip(gene) and home < species.size() and species.is_tip(home)
        none => not genes.is_tip(gene)
      }
    }

pub type MapError =
  | not_a_pair(line: Int)
  | unknown_species(line: Int, name: Text)
  | second_species(line: Int, gene: Text)
  | unlisted_gene(name: Text)

pub fn MapError.message(self) -> Text {
  match self {
    :not_a_pair(line) => "line {line}: expected a gene and its species"
    :unknown_species(line, name) => "line {line}: '{name}' isn't a tip of the species tree"
    :second_species(line, gene) => "line {line}: '{gene}' already has another species"
    :unlisted_gene(name) => "no species is given for '{name}'"
  }
}

// Each line of `map` has a gene's name and then its species'. Genes that aren't in the tree are
// skipped, so that one map can serve many families. That skips a # comment too, and still lets a
// gene's name begin with #. A line ends in LF, CRLF or CR.
pub fn Family.new(take species: Tree, take genes: Tree, map: Str) -> Family {
  species_tips = tips_by_name(species)
  gene_tips = tips_by_name(genes)
  var homes = List<Size?>.filled(genes.size(), none)
  for index, text in map.replace("\r\n", "\n").replace("\r", "\n").lines() {
    line = index + 1
    (gene_name, species_name) = split_pair(text) else {
      if text.is_blank() or text.trim().starts_with("#") { continue }
      fail MapError.not_a_pair(line)
    }

    gene = gene_tips.get(gene_name) else continue
    home = species_tips.get(names.of_species(species_name))
      else fail MapError.unknown_species(line, species_name)

    if homes[gene] is some(earlier) and earlier != home {
      fail MapError.second_species(line, gene_name)
    }

    homes[gene] = home
  }

  for name, gene in gene_tips {
    if homes[gene] is none { fail MapError.unlisted_gene(name) }
  }

  Family { species, genes, homes }
}

// A tab comes first, so that a gene's name can have spaces in it. A spreadsheet may add blank
// columns, or further ones.
fn split_pair(line: Str) -> (Str, Str)? {
  if line.has('\t') {
    [gene, species, ..] = line.split('\t').filter(column => not column.is_blank()) else return none
    return (gene.trim(), species.trim())
  }

  (gene, species) = line.trim().cut(' ')
  (gene.trim(), (try species).trim())
}

pub fn tips_by_name(tree: Tree) -> Map<Text, Size> {
  var tips = Map<Text, Size>()
  for at, node in tree.nodes {
    if tree.is_tip(at) { tips[node.name] = at }
  }

  tips
}
