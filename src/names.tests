import ./newick

test "an ancestor without a name, or with a support value, is named by its descendants" {
  species = newick.parse_species("(((Mus_musculus,9606)0.9/87,Hen)Amniota,Frog);")
  expect of_branches(species) == [
    "Mus musculus",
    "9606",
    "ancestor of Mus musculus and 9606",
    "Hen",
    "Amniota",
    "Frog",
    "ancestor of Mus musculus and Frog",
  ]
}

test "a support value is one number or several, each with an optional exponent and percent sign" {
  expect is_support_value(each("95%", "1e-05", "1.0E-4/88%", ".5e+2%", "5.%/1e3/7", "1.2.3//"))
  expect not is_support_value(each("E1", "2e", "N1", "%", "1%e2", "1e+-2", "1.2.3%", "95%/", "-1"))
}

// Returns what the table calls each ancestor.
fn ancestors_in(text: Str) -> List<Text> {
  species = newick.parse_species(text)
  var ancestors = List<Text>()
  for node, name in of_branches(species) {
    if not species.is_tip(node) { ancestors.push(name) }
  }

  ancestors
}

test "a name is shared if the table would show it twice" {
  expect ancestors_in("((A,B)'X y',C)X_y_;")
    == ["X y (ancestor of A and B)", "X y (ancestor of A and C)"]
  expect ancestors_in("(((A,B))C,C)Root;") == ["C (ancestor of A and B)", "Root"]
  expect ancestors_in("(((A,B)X)X,(C)Y)Y;") == ["X", "Y"]
  expect ancestors_in("((A,B)95,95)95;") == ["ancestor of A and B", "ancestor of A and 95"]
  expect ancestors_in("((A,B),C)ancestor_of_A_and_B;")
    == ["ancestor of A and B", "ancestor of A and B (ancestor of A and C)"]
}
