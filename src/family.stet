// A gene family: both trees, and the species that each sampled gene came from.
import ./names
import ./tree { Tree }

// `homes` has an item for each gene node. A tip's is a tip of the species tree, and an ancestor's
// is none.
pub data Family { species: Tree, genes: Tree, homes: List<Size?> }
  where homes.size == genes.size(),
    every gene in 0..homes.size {
      match homes[gene] {
        some(home) => genes.is_tip(gene) and home < species.size() and species.is_tip(home)
        none => not genes.is_tip(gene)
      }
    }

pub type MapError =
  | not_a_pair(line: Int)
  | blank_species(line: Int, gene: Text)
  | unknown_species(line: Int, name: Text)
  | second_species(line: Int, gene: Text)
  | unlisted_gene(name: Text)

pub fn MapError.message(self) -> Text {
  match self {
    :not_a_pair(line) => "line {line}: expected a gene and its species"
    :blank_species(line, gene) => "line {line}: '{gene}' has no species in the column after it"
    :unknown_species(line, name) => "line {line}: '{name}' isn't a tip of the species tree"
    :second_species(line, gene) => "line {line}: '{gene}' already has another species"
    :unlisted_gene(name) => "no species is given for '{name}'"
  }
}

// Each line of `map` has a gene's name and then its species'. Genes that aren't in the tree are
// skipped, so that one map can serve many families. That skips a # comment too, and still lets a
// gene's name begin with #. `on_skipped` gets each such name. A line ends in LF, CRLF or CR.
pub fn Family.new(take species: Tree, take genes: Tree, map: Str, on_skipped: fn(Str)) -> Family {
  species_tips = tips_by_name(species)
  gene_tips = tips_by_name(genes)
  var homes = List<Size?>.filled(genes.size(), none)
  with_line_feeds = map.replace("\r\n", "\n").replace("\r", "\n")
  lines = with_line_feeds.lines()

  // If any line fills three columns, a blank one is a missing value. Otherwise it only lines up the
  // species. Most maps never need to be searched for that.
  var has_three_columns: Bool? = none

  for index, text in lines {
    line = index + 1
    row = split_row(text) else continue
    if not row.is_next_filled and gene_tips.has(row.gene) {
      has_three_columns = has_three_columns else lines.any(fills_three_columns)
      if has_three_columns == true { fail MapError.blank_species(line, row.gene) }
    }

    species_name = row.species else {
      if text.trim().starts_with("#") { continue }
      fail MapError.not_a_pair(line)
    }

    gene = gene_tips.get(row.gene) else {
      on_skipped(row.gene)
      continue
    }

    home = species_tips.get(names.of_species(species_name))
      else fail MapError.unknown_species(line, species_name)

    if homes[gene] is some(earlier) and earlier != home {
      fail MapError.second_species(line, row.gene)
    }

    homes[gene] = home
  }

  for name, gene in gene_tips {
    if homes[gene] is none { fail MapError.unlisted_gene(name) }
  }

  Family { species, genes, homes }
}

fn fills_three_columns(line: Str) -> Bool {
  line.split('\t').filter(column => not column.is_blank()).size >= 3
}

// A line's first two columns that aren't blank, and whether the one right after the gene is filled.
type Row { gene: Str, species: Str?, is_next_filled: Bool }

// Returns none for a blank line. A tab comes first, so that a gene's name can have spaces in it.
fn split_row(line: Str) -> Row? {
  if not line.has('\t') {
    if line.is_blank() { return none }
    (gene, species) = line.trim().cut(' ')
    return Row { gene: gene.trim(), species: species?.trim(), is_next_filled: species is not none }
  }

  var first: Str? = none, has_gap = false
  for column in line.split('\t') {
    if column.is_blank() {
      has_gap = first is not none
    } else if first is some(gene) {
      return Row { gene, species: column.trim(), is_next_filled: not has_gap }
    } else {
      first = column.trim()
    }
  }

  Row { gene: try first, species: none, is_next_filled: false }
}

pub fn tips_by_name(tree: Tree) -> Map<Text, Size> {
  var tips = Map<Text, Size>()
  for at, node in tree.nodes {
    if tree.is_tip(at) { tips[node.name] = at }
  }

  tips
}
