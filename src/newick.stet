// Reads and writes a tree in the Newick format, such as `((Human:0.1,Mouse:0.3)Mammals,Chicken);`.
import scan
import unicode
import ./names
import ./support
import ./tree { Builder, Node, Tree }

const name_enders = ascii_set("()[]':;, \t\r\n")

// What a tree's tips are, which decides how its names are read.
pub type Subject = species | genes

// A file's tree, and what else the file says about it.
pub data Parsed {
  tree: Tree,
  is_marked_unrooted: Bool,
  gene_labels: Set<Text>,  // Each label after a parenthesis, in order, even if no node keeps it.
}

// Branch lengths and [comments] are dropped, except for a leading [&U]. Every tip needs a name of
// its own.
// A gene fork of three or more becomes pairs in its written order, with guessed ancestors.
pub fn parse(text: Str, subject: Subject) -> Parsed {
  var input = scan.new(text, scan.Comments { open: "[", close: "]" })
  var builder = Builder(), tip_names = Set<Text>(), gene_labels = Set<Text>()

  // There's an item for each open parenthesis, which says whether it has had a comma.
  var open = List<Bool>()

  if input.skip_to_token() is none { fail input.error("expected a tree") }
  is_marked_unrooted = has_unrooted_mark(input.text_since(0))
  if is_marked_unrooted and subject is :species {
    fail input.error("this tree is marked as unrooted, but a species tree must be rooted")
  }

  loop {
    while input.eat_token("(") { open.push(false) }
    builder.add_tip(read_tip(edit input, subject, edit tip_names))

    while not open.is_empty() and input.eat_token(")") {
      name = read_ancestor(edit input, subject)
      if subject is :genes and not name.is_empty() { gene_labels.add(name) }

      // Parentheses around a single child add no ancestor, but may label the child.
      if open.pop() == true {
        builder.join(name)
      } else if takes_label(builder.last(), name, subject) {
        builder.rename_last(name)
      }
    }

    has_comma = open.last() else break
    if input.skip_to_token() != ',' {
      fail input.error("expected a comma or a closing parenthesis")
    }

    if has_comma {
      if subject is :species { fail input.error(too_many_children(is_root: open.size == 1)) }

      builder.guess()
    }

    input.expect_token(",")
    open[open.size - 1] = true
  }

  _ = input.eat_token(";")
  if input.skip_to_token() is not none { fail input.error("expected nothing after the tree") }

  Parsed { tree: builder.finish(), is_marked_unrooted, gene_labels }
}

// `lead` is the spaces and comments before a tree. Comments don't nest, so each ] ends one.
fn has_unrooted_mark(lead: Str) -> Bool {
  lead.split(']').any(comment => comment.trim_start().equals_no_case_ascii("[&U"))
}

// A tip always has a name already. A gene ancestor keeps the lowest support on its branch.
fn takes_label(only_child: Node, label: Str, subject: Subject) -> Bool {
  if only_child.name.is_empty() { return true }
  subject is :genes and only_child.fork is not none and support.is_lower(label, only_child.name)
}

fn too_many_children(is_root: Bool) -> Str {
  if is_root {
    "the root has more than two children, so root the tree or resolve it into pairs"
  } else {
    "an ancestor has more than two children, so resolve it into pairs"
  }
}

fn read_tip(edit input: scan.Scanner, subject: Subject, edit seen: Set<Text>) -> Text {
  _ = input.skip_to_token()
  start = input.offset()
  name = read_label(edit input, subject)
  if name.is_blank() { fail input.error_at(start, "expected a name") }
  if seen.has(name) { fail input.error_at(start, "two tips are named '{name}'") }
  seen.add(name)
  name
}

// Returns the name that follows a closing parenthesis, which is empty if there's none.
fn read_ancestor(edit input: scan.Scanner, subject: Subject) -> Text {
  name = read_label(edit input, subject)
  if subject is :species and names.is_support_value(name) { "" } else { name }
}

// Reads a name and a branch length, either of which may be missing, and returns the name.
fn read_label(edit input: scan.Scanner, subject: Subject) -> Text {
  name = read_name(edit input, subject)
  if input.eat_token(":") {
    _ = input.skip_to_token()
    start = input.offset()
    if read_word(edit input).to_float() is none {
      fail input.error_at(start, "expected a branch length")
    }
  }

  name
}

// A tab or a line break in a name would break the map and the table. Spaces at its ends are
// dropped, as they are in the map.
fn read_name(edit input: scan.Scanner, subject: Subject) -> Text {
  is_quoted = input.skip_to_token() == '\''
  start = input.offset()
  name = if is_quoted { read_quoted(edit input) } else { read_word(edit input) }
  if name.chars.any(letter => unicode.category(letter) is :control) {
    fail input.error_at(start, "this name has a control character in it")
  }

  match subject {
    :species => names.of_species(name)
    :genes => name.trim()
  }
}

fn read_word(edit input: scan.Scanner) -> Text { input.eat_until_one_of(name_enders) }

// Inside quotes, two quotes in a row stand for one.
fn read_quoted(edit input: scan.Scanner) -> Text {
  start = input.offset()
  var pieces = List<Text>()
  while input.eat("'") {
    pieces.push(input.eat_until('\''))
    if not input.eat("'") { fail input.error_at(start, "this quote is never closed") }
  }

  pieces.join("'")
}

// Returns a gene tree as one line, with its supports, a ? for each guess and no other labels.
pub fn write(genes: Tree) -> Text {
  var opening = List<Size>.filled(genes.size(), 0)
  for node in genes.nodes {
    if node.fork is not none { opening[node.first] += 1 }
  }

  var text = ""
  for at, node in genes.nodes {
    if genes.is_tip(at) {
      if at > 0 { text.add(",") }
      text.add("(".repeat(opening[at]) + quoted_if_needed(node.name))
    } else {
      text.add("){label_to_write(node)}")
    }
  }

  text + ";\n"
}

fn label_to_write(ancestor: Node) -> Str {
  if ancestor.is_guessed { return "?" }
  has_support = ancestor.parent is not none and support.of_label(ancestor.name) is not none
  if has_support { ancestor.name } else { "" }
}

fn quoted_if_needed(name: Str) -> Text {
  if name.find_in(name_enders) is none { name } else { "'{name.replace("'", "''")}'" }
}
