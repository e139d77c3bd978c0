import scan
import ./newick

// Returns the species of each gene, or why the map was refused.
fn homes_from(map: Str) -> Text {
  species = newick.parse_species("((Cat,'Red fox')Carnivores,Mouse);")
  genes = newick.parse_genes("((a,b)ab,'c 1');")
  homes = read(map, species, genes).homes catch e { return e.message() }
  homes.filter_map(home => home).map(home => species.nodes[home].name).join(",")
}

test "a map may use tabs or spaces, in any order" {
  expect homes_from("c 1\tMouse\r\n  b   Red fox \r\na\tCat") == "Cat,Red fox,Mouse"
}

test "a map may spell a species with underscores, but not a gene" {
  expect homes_from("a Red_fox\nb _Cat_\nc 1\tRed fox") == "Red fox,Cat,Red fox"
  expect homes_from("a Red_fox\na Red fox\nb Cat\nc_1 Cat") == "no species is given for 'c 1'"
  expect homes_from("a Grey_fox") == "line 1: 'Grey_fox' isn't a tip of the species tree"
}

test "comments, blank lines, repeats and other genes are skipped" {
  expect homes_from(
    "#map\n# of genes\n#a Mouse\n\ngene species\na Cat\na Cat\nb Cat\nab Mouse\nc 1\tCat\n"
  ) == "Cat,Cat,Cat"
}

test "every gene that's given a species is listed, in the tree or not" {
  species = newick.parse_species("Cat;")
  map = read("#note\n#of genes\nz Yeti\n\na Cat\n", species, newick.parse_genes("a;"))
  expect map.listed == ["#of", "z", "a"]
}

test "a byte-order mark is no part of the first gene's name" {
  expect homes_from("\u{feff}a Cat\nb Cat\nc 1\tMouse") == "Cat,Cat,Mouse"
}

test "a wrong map is refused" {
  expect homes_from("a Cat\nb\t\n") == "line 2: expected a gene and its species"
  expect homes_from("a cat") == "line 1: 'cat' isn't a tip of the species tree"
  expect homes_from("a Carnivores") == "line 1: 'Carnivores' isn't a tip of the species tree"
  expect homes_from("a Cat\na Mouse") == "line 2: 'a' already has another species"
  expect homes_from("a Cat\nc 1\tCat") == "no species is given for 'b'"
  expect homes_from("") == "no species is given for 'a'"
}

test "blank columns may line up a map in which no line fills three" {
  map = "a\tCat\n\t \tb\t\t Red fox \n\t\t\nc 1\t\u{a0}\tMouse\t"
  expect homes_from(map) == "Cat,Red fox,Mouse"
  expect homes_from("{map}\n{each("a\tCat\tMouse", "z\t\tCat\t9685", "#\tof\tgenes")}")
    == "line 2: 'b' has no species in the column after it"
}

test "further columns are ignored, but only on a line with tabs" {
  expect homes_from("a\tCat\tMouse\n\t \tb\t Red fox \t9627\n\t\t\nc 1\tMouse\t\u{a0}\t")
    == "Cat,Red fox,Mouse"
  expect homes_from("a Cat 9685") == "line 1: 'Cat 9685' isn't a tip of the species tree"
  expect homes_from("a\t_\tCat") == "line 1: '_' isn't a tip of the species tree"
}

test "a gene with no species is refused, even if it isn't in the tree" {
  line = each("z", "z\t \t", "\tz", "a,Cat", "c 1\t", "a Cat\t")
  expect homes_from("b Cat\n{line}\n") == "line 2: expected a gene and its species"
}

test "each kind of line ending counts as one line, in any mix" {
  first = each("\n", "\r\n", "\r")
  second = each("\n", "\r\n", "\r")
  expect homes_from("#map{first}a Cat{second}b\tMouse{first}c 1\tCat{second}") == "Cat,Mouse,Cat"
  expect homes_from("a Cat{first}{first}b Cat{second}{second}z")
    == "line 5: expected a gene and its species"
}

test "a CR before a CRLF ends a line of its own, and so does one after an LF" {
  expect homes_from("a Cat\r\r\nb Cat\n\rz") == "line 5: expected a gene and its species"
}

// Letters that mean something in a tree or a map, and a plain one.
table Letter     | text: Str {
  plain          | "a"
  space          | " "
  no_break_space | "\u{a0}"
  hash           | "#"
  underscore     | "_"
  quote          | "'"
  comma          | ","
  bracket        | "["
}

type Name = List<Letter> where it.size <= 3

fn spelled(name: Name) -> Text { name.map(letter => letter.text).join("") }

fn pair_of(names: [Text]) -> Text {
  "({names.map(name => "'{name.replace("'", "''")}'").join(",")});"
}

fn can_be_told_apart(names: [Text]) -> Bool {
  not names.any(name => name.is_blank()) and names[0].trim() != names[1].trim()
}

// Writes `gap`, if there is one, for each space or underscore.
fn respelled(name: Name, gap: Letter?) -> Text {
  spelled(name.map(letter => if letter is :space | :underscore { gap else letter } else { letter }))
}

test "whatever their names, genes get the species that the map gives" (
  gene_names: [Name; 2],
  species_names: [Name; 2],
) {
  genes = gene_names.map(name => spelled(name))
  species = species_names.map(name => spelled(name))
  if not can_be_told_apart(genes) {
    expect newick.parse_genes(pair_of(genes)) fails scan.ParseError { .. }
    return
  }

  if not can_be_told_apart(species_names.map(name => respelled(name, :space))) {
    expect newick.parse_species(pair_of(species)) fails scan.ParseError { .. }
    return
  }

  species_tree = newick.parse_species(pair_of(species))
  gene_tree = newick.parse_genes(pair_of(genes))
  gaps: [Letter?; 3] = [none, :space, :underscore]
  for gap in gaps {
    listed = species_names.map(name => respelled(name, gap))
    map = "{genes[0]}\t{listed[1]}\n{genes[1]}\t{listed[0]}\n"
    expect read(map, species_tree, gene_tree).homes == [1, 0, none]

    // A further column names the other species, so reading the wrong one would show.
    sheet = "\t{genes[0]}\t{listed[1]}\t{listed[0]}\r{genes[1]}\t{listed[0]}\t \t{listed[1]}\r"
    expect read(sheet, species_tree, gene_tree).homes == [1, 0, none]

    with_gap = "{genes[0]}\t{listed[1]}\r{genes[1]}\t \t{listed[0]}"
    expect read(with_gap, species_tree, gene_tree).homes == [1, 0, none]
    expect read("{with_gap}\t{listed[1]}", species_tree, gene_tree) fails :blank_species(2, _)
  }
}

// What a row of a spreadsheet begins with.
table Heading | text: Str | is_in_tree: Bool {
  gene        | "a"       | true
  hashed_gene | "#b"      | true
  other_gene  | "z"       | false
  comment     | "#note"   | false
}

table Cell | text: Str | is_filled: Bool {
  cat      | "Cat"     | true
  mouse    | "Mouse"   | true
  empty    | ""        | false
  spaces   | " \u{a0}" | false
}

type Cells = List<Cell> where it.size <= 3
data SheetRow { is_indented: Bool, heading: Heading, cells: Cells }

fn SheetRow.text(self) -> Text {
  (if @is_indented { "\t" } else { "" })
    + @heading.text
    + @cells.map(cell => "\t{cell.text}").join("")
}

// The species of a and #b, or the start of the reason for refusing the rows.
fn expected_from(rows: [SheetRow]) -> Text {
  fills_three = rows.any(row => row.cells.count(cell => cell.is_filled) >= 2)
  var homes = Map<Heading, Cell>()
  for index, row in rows {
    refusal = "line {index + 1}"
    is_strict = fills_three and row.heading.is_in_tree
    may_hold_species = if is_strict { row.cells.first_items(1) } else { row.cells[..] }
    species = may_hold_species.first_where(cell => cell.is_filled) else {
      if row.heading.text.starts_with("#") and not is_strict { continue }
      return refusal
    }

    if row.heading.is_in_tree and homes.get_or_insert(row.heading, species) != species {
      return refusal
    }
  }

  first = homes.get(:gene) else return "no species is given for 'a'"
  second = homes.get(:hashed_gene) else return "no species is given for '#b'"
  "{first.text},{second.text}"
}

// The other row may come first or last, and may be the only one that fills three columns.
test "in a map that fills three columns, a species only comes from the column after its gene" (
  first: Cells,
  second: Cells,
  is_indented: Bool,
  other: SheetRow,
) {
  var rows: List<SheetRow> = [
    SheetRow { is_indented, heading: :gene, cells: first },
    SheetRow { is_indented: false, heading: :hashed_gene, cells: second },
  ]
  rows.insert(each(0, 2), other)

  species = newick.parse_species("(Cat,Mouse);")
  genes = newick.parse_genes("(a,#b);")
  text = rows.map(row => row.text()).join("\n")
  map = read(text, species, genes) catch e {
    expect e.message().cut(':').0 == expected_from(rows)
    return
  }

  homes = map.homes.filter_map(home => home).map(home => species.nodes[home].name)
  expect homes.join(",") == expected_from(rows)
}
