import ./samples { family_of }

// Lists the gene ancestors, children first.
fn ancestors(species: Str, genes: Str) -> Text {
  family = family_of(species, genes)
  var found = List<Text>()
  for gene, placement in place(family) {
    if family.genes.is_tip(gene) { continue }
    event = if placement.is_duplication { "duplication" } else { "speciation" }
    found.push("{event} {family.species.nodes[placement.species].name}")
  }

  found.join(", ")
}

const three_species = "((A,B)AB,C)ABC;"

test "trees that agree need only speciations, whichever way they're written" {
  expect ancestors(three_species, "((a,b),c);") == "speciation AB, speciation ABC"
  expect ancestors(three_species, "(c,(b,a));") == "speciation AB, speciation ABC"
}

test "two copies in one species come from a duplication there" {
  expect ancestors(three_species, "((a1,a2),c);") == "duplication A, speciation ABC"
  expect ancestors("A;", "(a1,a2);") == "duplication A"
}

test "trees that disagree need a duplication above the disagreement" {
  expect ancestors(three_species, "((a,c),b);") == "speciation ABC, duplication ABC"
}

test "one gene has no ancestors" { expect ancestors(three_species, "b;") == "" }
