// Reads the map, in which each line has a gene's name and then its species'.
import ./gene_file { GeneFile }
import ./names
import ./tree { Tree }

const line_enders = ascii_set("\r\n")

pub data GeneMap {
  homes: List<Size?>,  // The species of each node of the gene file. An ancestor has none.
  listed: List<Str>,   // Every gene that's given a species, whether or not it's in the tree.
}

pub type MapError =
  | not_a_pair(line: Int)
  | blank_species(line: Int, gene: Text)
  | unknown_species(line: Int, name: Text)
  | second_species(line: Int, gene: Text)
  | unlisted_gene(name: Text)

pub fn MapError.message(self) -> Text {
  match self {
    :not_a_pair(line) => "line {line}: expected a gene and its species"
    :blank_species(line, gene) => "line {line}: '{gene}' has no species in the column after it"
    :unknown_species(line, name) => "line {line}: '{name}' isn't a tip of the species tree"
    :second_species(line, gene) => "line {line}: '{gene}' already has another species"
    :unlisted_gene(name) => "no species is given for '{name}'"
  }
}

// Genes that aren't in the tree are skipped, so that one map can serve many families. That skips a
// # comment too, and still lets a gene's name begin with #.
pub fn read(text: Str, species: Tree, genes: GeneFile) -> GeneMap {
  from text

  species_tips = species.tips_by_name()
  is_spreadsheet = Lines(text).any(fills_three_columns)
  var homes = List<Size?>.filled(genes.tree.size(), none), listed = List<Str>()
  for index, line in Lines(text) {
    row = split_row(line, number: index + 1) else continue
    gene = genes.tips.get(row.gene)
    species_name = row.species_name(must_be_next: is_spreadsheet and gene is not none) else continue
    listed.push(row.gene)
    if gene is some(tip) {
      home = species_tips.get(names.of_species(species_name))
        else fail MapError.unknown_species(row.number, species_name)

      if homes[tip] is some(earlier) and earlier != home {
        fail MapError.second_species(row.number, row.gene)
      }

      homes[tip] = home
    }
  }

  for name, tip in genes.tips {
    if homes[tip] is none { fail MapError.unlisted_gene(name) }
  }

  GeneMap { homes, listed }
}

// If any line does, a blank column is a missing value. Otherwise it only lines up the species.
fn fills_three_columns(line: Str) -> Bool {
  // Most lines have one tab or none, which is quicker to see than their columns are.
  after_tab = line.cut('\t').1 else return false
  if not after_tab.has('\t') { return false }

  var filled = 0
  for column in line.split('\t') {
    if not column.is_blank() { filled += 1 }
  }

  filled >= 3
}

// A line that isn't blank.
type Row {
  number: Int,
  line: Str,
  gene: Str,             // The first column that isn't blank.
  species: Str?,         // The second.
  is_next_filled: Bool,  // Whether the column right after the gene is.
}

// Returns none for a comment that has no second column.
fn Row.species_name(self, must_be_next: Bool) -> Str? {
  if must_be_next and not @is_next_filled { fail MapError.blank_species(@number, @gene) }
  if @species is none and not @line.trim().starts_with("#") { fail MapError.not_a_pair(@number) }
  @species
}

// Returns none for a blank line. A tab comes first, so that a gene's name can have spaces in it.
fn split_row(line: Str, number: Int) -> Row? {
  if not line.has('\t') {
    if line.is_blank() { return none }
    (gene, rest) = line.trim().cut(' ')
    species = rest?.trim()
    return Row { number, line, gene: gene.trim(), species, is_next_filled: species is not none }
  }

  var first: Str? = none, has_gap = false
  for column in line.split('\t') {
    if column.is_blank() {
      has_gap = first is not none
    } else if first is some(gene) {
      return Row { number, line, gene, species: column.trim(), is_next_filled: not has_gap }
    } else {
      first = column.trim()
    }
  }

  Row { number, line, gene: try first, species: none, is_next_filled: false }
}

// A line ends in LF, CRLF or CR. As in Str.lines, a byte-order mark is no part of the first.
type Lines { rest: Str? }

fn Lines.new(text: Str) -> Lines { Lines { rest: text.trim_prefix("\u{feff}") } }

Lines is Iterator {
  fn next(edit self) -> Str? {
    text = try @rest
    (line, rest) = text.cut_in(line_enders)
    @rest = if text.get(line.size) == '\r' { rest?.trim_prefix("\n") } else { rest }
    line
  }
}
