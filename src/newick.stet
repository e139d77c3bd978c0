// Reads and writes a tree in the Newick format, such as `((Human:0.1,Mouse:0.3)Mammals,Chicken);`.
import scan
import unicode
import ./family { Evidence, Family }
import ./gene_file { GeneFile }
import ./names
import ./support { Support }
import ./tree { Builder, Tree }

const name_enders = ascii_set("()[]':;, \t\r\n")

// An ancestor takes the first of its labels that's a name.
pub fn parse_species(text: Str) -> Tree {
  parsed = parse(text, :species)
  var builder = take parsed.builder
  for label in take parsed.labels {
    if not names.is_support_value(label.text) {
      builder.name_if_unnamed(label.node, take label.text)
    }
  }

  builder.finish()
}

// A branch takes the first of its lowest supports.
pub fn parse_genes(text: Str) -> GeneFile {
  Parsed { builder, tips, labels, fillers, is_marked_unrooted } = parse(text, :genes)
  tree = builder.finish()
  var is_filler = List.filled(tree.size(), false)
  for node in fillers { is_filler[node] = true }

  var supports = List<Support?>.filled(tree.size(), none), other_labels = List<Text>()
  for label in take labels {
    node = label.node
    value = support.of_label(label.text) else {
      other_labels.push(take label.text)
      continue
    }

    if tree.is_tip(node) or node == tree.root() { continue }
    found: Support? = Support { value, written: take label.text }
    if support.is_lower(found, supports[node]) { supports[node] = found }
  }

  GeneFile { tree, is_filler, supports, tips, other_labels, is_marked_unrooted }
}

// What a tree's tips are, which decides how its names are read and whether it has to be rooted.
type Subject = species | genes

// What follows a closing parenthesis. Parentheses around a single child add no ancestor, so their
// label is the child's, and a node may have several.
data Label { node: Size, text: Text }

// A tree's shape and its tips' names, with labels that haven't yet been given a meaning.
data Parsed {
  builder: Builder,
  tips: Map<Text, Size>,
  labels: List<Label>,
  fillers: List<Size>,  // The nodes that were added to hold a fork of three or more as pairs.
  is_marked_unrooted: Bool,
}

// Branch lengths and [comments] are dropped, except for a leading [&U]. Every tip needs a name of
// its own.
fn parse(text: Str, subject: Subject) -> Parsed {
  var input = scan.new(text, scan.Comments { open: "[", close: "]" })
  var builder = Builder(), tips = Map<Text, Size>(), labels = List<Label>(), fillers = List<Size>()

  // There's an item for each open parenthesis, which says whether it has had a comma.
  var open = List<Bool>()

  if input.skip_to_token() is none { fail input.error("expected a tree") }
  is_marked_unrooted = has_unrooted_mark(input.text_since(0))
  if is_marked_unrooted and subject is :species {
    fail input.error("this tree is marked as unrooted, but a species tree must be rooted")
  }

  loop {
    while input.eat_token("(") { open.push(false) }
    name = read_tip(edit input, subject, tips)
    builder.add_tip(name)
    tips[name] = builder.last()

    while not open.is_empty() and input.eat_token(")") {
      if open.pop() == true { builder.join() }
      label = read_label(edit input, subject)
      if not label.is_empty() { labels.push(Label { node: builder.last(), text: label }) }
    }

    has_comma = open.last() else break
    if input.skip_to_token() != ',' {
      fail input.error("expected a comma or a closing parenthesis")
    }

    if has_comma {
      if subject is :species { fail input.error(too_many_children(is_root: open.size == 1)) }

      builder.join()
      fillers.push(builder.last())
    }

    input.expect_token(",")
    open[open.size - 1] = true
  }

  _ = input.eat_token(";")
  if input.skip_to_token() is not none { fail input.error("expected nothing after the tree") }

  Parsed { builder, tips, labels, fillers, is_marked_unrooted }
}

// `lead` is the spaces and comments before a tree. Comments don't nest, so each ] ends one.
fn has_unrooted_mark(lead: Str) -> Bool {
  lead.split(']').any(comment => comment.trim_start().equals_no_case_ascii("[&U"))
}

fn too_many_children(is_root: Bool) -> Str {
  if is_root {
    "the root has more than two children, so root the tree or resolve it into pairs"
  } else {
    "an ancestor has more than two children, so resolve it into pairs"
  }
}

fn read_tip(edit input: scan.Scanner, subject: Subject, seen: Map<Text, Size>) -> Text {
  _ = input.skip_to_token()
  start = input.offset()
  name = read_label(edit input, subject)
  if name.is_blank() { fail input.error_at(start, "expected a name") }
  if seen.has(name) { fail input.error_at(start, "two tips are named '{name}'") }
  name
}

// Reads a name and a branch length, either of which may be missing, and returns the name.
fn read_label(edit input: scan.Scanner, subject: Subject) -> Text {
  name = read_name(edit input, subject)
  if input.eat_token(":") {
    _ = input.skip_to_token()
    start = input.offset()
    if read_word(edit input).to_float() is none {
      fail input.error_at(start, "expected a branch length")
    }
  }

  name
}

// A tab or a line break in a name would break the map and the table. Spaces at its ends are
// dropped, as they are in the map.
fn read_name(edit input: scan.Scanner, subject: Subject) -> Text {
  is_quoted = input.skip_to_token() == '\''
  start = input.offset()
  name = if is_quoted { read_quoted(edit input) } else { read_word(edit input) }
  if name.chars.any(letter => unicode.category(letter) is :control) {
    fail input.error_at(start, "this name has a control character in it")
  }

  match subject {
    :species => names.of_species(name)
    :genes => name.trim()
  }
}

fn read_word(edit input: scan.Scanner) -> Text { input.eat_until_one_of(name_enders) }

// Inside quotes, two quotes in a row stand for one.
fn read_quoted(edit input: scan.Scanner) -> Text {
  start = input.offset()
  var pieces = List<Text>()
  while input.eat("'") {
    pieces.push(input.eat_until('\''))
    if not input.eat("'") { fail input.error_at(start, "this quote is never closed") }
  }

  pieces.join("'")
}

// Returns the gene tree as one line, with its supports, a ? for each guess and no other labels.
pub fn write(family: Family) -> Text {
  genes = family.genes
  var opening = List<Size>.filled(genes.size(), 0)
  for node in genes.nodes {
    if node.fork is not none { opening[node.first] += 1 }
  }

  var text = ""
  for at, node in genes.nodes {
    if genes.is_tip(at) {
      if at > 0 { text.add(",") }
      text.add("(".repeat(opening[at]) + quoted_if_needed(node.name))
    } else {
      text.add("){label_to_write(family.evidence[at])}")
    }
  }

  text + ";\n"
}

fn label_to_write(evidence: Evidence) -> Str {
  match evidence {
    :guessed => "?"
    :in_file(some(written)) => written
    :in_file(none) => ""
  }
}

fn quoted_if_needed(name: Str) -> Text {
  if name.find_in(name_enders) is none { name } else { "'{name.replace("'", "''")}'" }
}
