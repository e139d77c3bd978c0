// genetrees SPECIES GENES MAP [-o FILE] [--unrooted] [--min-support N] [--trim] [--table | --tree]
//
// This is the only module that reads or writes anything.
import cli
import io
import scan
import system
import ./branches { Branches, Rules }
import ./choice
import ./family { Family }
import ./gene_file { GeneFile }
import ./gene_map { GeneMap }
import ./history
import ./ledger
import ./newick
import ./picture
import ./scope { Scope }
import ./support
import ./tree { Tree }
import ./warnings { Warning }

// Draws a gene tree inside a species tree as SVG, with its duplications and losses.
data Options {
  species: cli.File,         // the species tree, in Newick format
  genes: cli.File,           // the gene tree, in Newick format
  map: cli.File,             // a line for each gene, with its name and then its species
  out: cli.File?,            // save to this file, instead of printing
  unrooted: Bool,            // choose the gene tree's root, even if its top fork is a pair
  min_support: MinSupport?,  // gene branches with less support than this may be given up
  trim: Bool,                // leave out species without the gene, but keep branches that lost it
  as_table: Bool,            // write each branch's counts, instead of the picture
  as_tree: Bool,             // write the gene tree as Newick, instead of the picture
} where not (as_table and as_tree), "--table and --tree can't be used together"

Options is cli.Cli {
  species as "SPECIES",
  genes as "GENES",
  map as "MAP",
  out as "-o --out FILE",
  min_support as "--min-support N",
  as_table as "--table",
  as_tree as "--tree"
}

// It's written as a support is, so it has no sign.
data MinSupport { value: F64 }

MinSupport is Shown {
  fn text(self) -> Text { "{@value}" }
}

MinSupport is FromText {
  misfit = "must be a number, zero or more"
  fn read(text: Str) -> MinSupport? { MinSupport { value: try support.number(text) } }
}

table Problem   | exit_code: u8 {
  wrong_input   | 1
  unusable_file | 2
  lost_output   | 3
}

type Failure { problem: Problem, message: Text }

fn read_text(file: cli.File) -> Text {
  text = io.read_text(file.path()) catch e {
    fail Failure { problem: :unusable_file, message: "{e.unquoted()}" }
  }

  text.trim_prefix("\u{feff}")  // Some editors begin a file with a byte-order mark.
}

fn read_tree<T: Owned>(file: cli.File, parse: fn(Str) -> T fails scan.ParseError) -> T {
  text = read_text(file)
  parse(text) catch e {
    message = "{file.text()}: line {e.line}, column {e.column}: {e.message}"
    fail Failure { problem: :wrong_input, message }
  }
}

fn read_map(file: cli.File, text: Str, species: Tree, genes: GeneFile) -> GeneMap {
  from text

  gene_map.read(text, species, genes) catch e {
    fail Failure { problem: :wrong_input, message: "{file.text()}: {e.message()}" }
  }
}

fn write_output(options: Options, output: Str) {
  {
    if options.out is some(out) {
      for input in [options.species, options.genes, options.map] {
        if io.is_same_file(out.path(), input.path()) {
          fail Failure { problem: :unusable_file, message: "{out.text()} is one of the inputs" }
        }
      }
    }

    io.save_or_print(options.out?.path(), add => add(output))
  } catch io.Error(e) {
    fail Failure { problem: :lost_output, message: "{e.unquoted()}" }
  }
}

fn show(options: Options, take family: Family) -> Text {
  if options.as_tree { return newick.write(family) }
  inferred = history.infer(family)
  scope = if options.trim { Scope.trimmed(inferred) } else { Scope.whole(inferred) }
  if options.as_table { ledger.as_table(inferred, scope) } else { picture.draw(inferred, scope) }
}

fn warn(file: cli.File, warning: Warning) {
  line = system.unquoted_line("{file.text()}: {warning.message()}")
  Log.line("genetrees: warning: {line}")
}

fn run(options: Options) {
  // A run that's refused gives only its reason.
  claim if fails { warn never called }
  claim never uses Log except [warn]

  species = read_tree(options.species, newick.parse_species)
  genes = read_tree(options.genes, newick.parse_genes)
  map_text = read_text(options.map)
  map = read_map(options.map, map_text, species, genes)

  rules = Rules { ignores_root: options.unrooted, min_support: options.min_support?.value }
  found = [
    warnings.about_supports(Branches(genes, rules)),
    warnings.about_labels(genes, map.listed),
  ]
  family = choice.choose(species, genes, take map.homes, rules)

  write_output(options, show(options, family))
  for warning in found.filter_map(warning => warning) { warn(options.genes, warning) }
}

fn main() -> u8 {
  options = cli.read<Options>("genetrees") catch e { return cli.report(e) }
  run(options) catch failure {
    line = system.unquoted_line(failure.message)
    return io.report(failure.problem.exit_code, "genetrees: {line}")
  }

  0
}
