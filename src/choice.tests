import ./newick
import ./samples { family_of }

const vertebrates = "(((H,M),C),Z);"

fn chosen(genes: Str, rules: Rules = Rules {}) -> Text {
  newick.write(family_of(vertebrates, genes, rules)).trim_suffix(";\n")
}

test "a fork is resolved to fit the species, and its new ancestors are guesses" {
  expect chosen("((c,m,h)90,z);") == "((c,(m,h)?)90,z)"
  expect chosen("((h1,c1,m1),(z2,(c2,h2)70,m2)80);") == "(((h1,m1)?,c1),(z2,((c2,h2)70,m2)?)80)"
}

test "a rooted tree keeps its root, however badly that fits" {
  expect chosen("(h,(m,c,z));") == "(h,((m,c)?,z))"
}

test "a tree of pairs is left as it's written" {
  expect chosen("((z,h)10,(c,m));") == "((z,h)10,(c,m))"
}

const below_70 = Rules { min_support: 70.0 }

test "a branch is weak only if it has a support, and that's below the minimum" {
  weak = each("69.9", "0", "99/40%", "1e-05")
  expect chosen("(((h,c){weak},m),z);", below_70) == "(((h,m)?,c),z)"
  firm = each("70", "40/70%", "7e1")
  expect chosen("(((h,c){firm},m),z);", below_70) == "(((h,c){firm},m),z)"
  expect chosen("(((h,c){each("", "x", "-1", "40/")},m),z);", below_70) == "(((h,c),m),z)"
  expect chosen("(((h,c)0,m),z);") == "(((h,c)0,m),z)"
}

test "a single child's branch is as weak as its lowest support, but a tip's never is" {
  expect chosen("((((h,c)90)10,m),z);", below_70) == "(((h,m)?,c),z)"
  expect chosen("((((h)10,c)90,m),z)10;", below_70) == "(((h,c)90,m),z)"
}

test "a weak branch is kept if that costs nothing" {
  expect chosen("(((h,m)10,c)20,z);", below_70) == "(((h,m)10,c)20,z)"
  expect chosen("((h1,(h2,h3)10)20,h4);", below_70) == "((h1,(h2,h3)10)20,h4)"
}

test "of two weak branches that can't both be kept, the better supported or the earlier one is" {
  // The third human needs a speciation to share, which leaves only one of these as it was.
  expect chosen("(((h1,m1)20,(h2,m2)30,h3),c);", below_70) == "((((h1,h3)?,m1)?,(h2,m2)30),c)"
  expect chosen("(((h1,m1)30,(h2,m2)20,h3),c);", below_70) == "(((h1,m1)30,((h2,h3)?,m2)?),c)"
  expect chosen("(((h1,m1)20,(h2,m2)20.0,h3),c);", below_70) == "(((h1,m1)20,((h2,h3)?,m2)?),c)"
}

const unrooted = Rules { ignores_root: true }

test "a top fork of three or more is unrooted, even inside a single child's parentheses" {
  expect chosen(each("(h,m,(c,z)90);", "((h,m,(c,z)90)10)20;")) == "(((h,m)90,c),z)?"
  expect chosen("(h,z,m);") == "((h,m),z)?"
}

test "the root may go inside a fork" {
  expect chosen("(h1,c1,(h2,m2)80,(c2,c3)90);").ends_with("?)?")
}

test "a top pair is one branch, whose lowest support is on both sides of a root that cuts it" {
  expect chosen("((h1,m1)90,(h2,m2)60);", unrooted) == "((h1,m1)60,(h2,m2)60)"
  expect chosen("((h1,m1)60,(h2,m2)60.0);", unrooted) == "((h1,m1)60,(h2,m2)60)"
  expect chosen("((h1,m1)x,(h2,m2)60);", unrooted) == "((h1,m1)60,(h2,m2)60)"
  expect chosen("(h1,m1,(h2,m2)80);") == "((h1,m1)80,(h2,m2)80)?"
}

test "a top pair's branch can be weak, unless it's a tip's" {
  rules = Rules { ignores_root: true, min_support: 70.0 }
  expect chosen("((h,c)90,(m,z)10);", rules) == "(((h,m)?,c),z)?"
  expect chosen("(((h,m)80,c)10,z);", rules) == "(((h,m)80,c),z)"
}

test "one gene or two make only one tree" {
  expect chosen("h;", unrooted) == "h" and chosen("(z,h)10;", unrooted) == "(z,h)"
}
