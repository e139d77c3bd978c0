import ./newick
import ./samples { family_from, family_of }

fn labeled(file: Str, chosen: Str) -> Text? {
  family = family_of("A;", file)
  newick.write((try Branches(family, Rules {}).label(newick.parse(chosen, :genes).tree)).genes)
}

test "a branch is found by its genes, in any order" {
  expect labeled("((a1,(a2,a3)70,a4)90,a5);", "(a5,((a4,a1),(a3,a2)));")
    == "(a5,((a4,a1)?,(a3,a2)70)90);\n"
}

test "a tree that lacks a gene or a branch is never returned" {
  wrong = each("((a1,a3),(a2,a4));", "((a1,a2),a3);", "(((a1,a2),a4),a3);")
  expect labeled("(((a1,a2),a3),a4);", wrong) is none
}

test "with no root, a branch is found from either side, and a tip's name isn't its support" {
  family = family_from("A;", "(1,2,(3,4)80);", "1 A\n2 A\n3 A\n4 A")
  written = Branches(family, Rules {})
  labeled = written.label(newick.parse("(4,(3,(2,1)));", :genes).tree) else panic("it's allowed")
  expect newick.write(labeled.genes) == "(4,(3,(2,1)80))?;\n"
  expect written.label(newick.parse("(4,(2,(3,1)));", :genes).tree) is none
}
