import ./newick
import ./samples { in_one_species }

fn labeled(file: Str, chosen: Str) -> Text? {
  genes = newick.parse_genes(chosen).tree
  evidence = try Branches(newick.parse_genes(file), Rules {}).evidence_for(genes)
  newick.write(in_one_species(genes, evidence))
}

test "a branch is found by its genes, in any order" {
  expect labeled("((a1,(a2,a3)70,a4)90,a5);", "(a5,((a4,a1),(a3,a2)));")
    == "(a5,((a4,a1)?,(a3,a2)70)90);\n"
}

test "a tree that lacks a gene or a branch is never returned" {
  wrong = each("((a1,a3),(a2,a4));", "((a1,a2),a3);", "(((a1,a2),a4),a3);")
  expect labeled("(((a1,a2),a3),a4);", wrong) is none
}

test "with no root, a branch is found from either side, and a tip's name isn't its support" {
  expect labeled("(1,2,(3,4)80);", "(4,(3,(2,1)));") == "(4,(3,(2,1)80))?;\n"
  expect labeled("(1,2,(3,4)80);", "(4,(2,(3,1)));") is none
}
