import ./newick

// Returns the species of each gene, or why the map was refused.
fn homes_from(map: Str) -> Text {
  species = newick.parse("((Cat,'Red fox')Carnivores,Mouse);")
  genes = newick.parse("((a,b)ab,'c 1');")
  family = Family(species, genes, map) catch e { return e.message() }
  family.homes.filter_map(home => home).map(home => species.nodes[home].name).join(",")
}

test "a map may use tabs or spaces, in any order" {
  expect homes_from("c 1\tMouse\r\n  b   Red fox \r\na\tCat") == "Cat,Red fox,Mouse"
}

test "comments, blank lines, repeats and other genes are skipped" {
  expect homes_from("#map\n\ngene species\na Cat\na Cat\nb Cat\nab Mouse\nc 1\tCat\n")
    == "Cat,Cat,Cat"
}

test "a wrong map is refused" {
  expect homes_from("a Cat\nb\t\n") == "line 2: expected a gene and its species"
  expect homes_from("a cat") == "line 1: 'cat' isn't a tip of the species tree"
  expect homes_from("a Carnivores") == "line 1: 'Carnivores' isn't a tip of the species tree"
  expect homes_from("a Cat\na Mouse") == "line 2: 'a' already has another species"
  expect homes_from("a Cat\nc 1\tCat") == "no species is given for 'b'"
  expect homes_from("") == "no species is given for 'a'"
}
