import ./newick
import ./samples { family_of }

const vertebrates = "(((H,M),C),Z);"

fn chosen(genes: Str) -> Text {
  newick.write(choose(family_of(vertebrates, genes)).genes).trim_suffix(";\n")
}

test "a fork is resolved to fit the species, and its new ancestors are guesses" {
  expect chosen("((c,m,h)90,z);") == "((c,(m,h)?)90,z)"
  expect chosen("((h1,c1,m1),(z2,(c2,h2)70,m2)80);") == "(((h1,m1)?,c1),(z2,((c2,h2)70,m2)?)80)"
}

test "a rooted tree keeps its root, however badly that fits" {
  expect chosen("(h,(m,c,z));") == "(h,((m,c)?,z))"
}

test "a tree of pairs is left as it's written" {
  expect chosen("((z,h)10,(c,m));") == "((z,h)10,(c,m))"
}
