// Reading the species tree, and naming its branches.
import server/scenarios
import /src/main { four_map, printed_table, refusal, run_on, small_genes, with_tool }

test "a species fork of three is refused, even with --unrooted" with scenarios {
  with_tool(() => {
    map = "h\tHuman\nm\tMouse\nc\tChicken\n"
    reason = "the root has more than two children, so root the tree or resolve it into pairs"
    expect run_on("(Human,Mouse,Chicken);\n", "(h,m,c);\n", map, "--unrooted --table")
      == refusal(1, "species: line 1, column 13: {reason}")
  })
}

test "a species tree that's marked [&U] is refused" with scenarios {
  with_tool(() => {
    expect run_on("[&u](A,(B,(C,D)));\n", "((a,b),(c,d));\n", four_map, "--table") == refusal(
      1,
      "species: line 1, column 5: this tree is marked as unrooted, but a species tree must be rooted",
    )
  })
}

test "species that differ only by a space at one end aren't mixed up" with scenarios {
  with_tool(() => {
    map = "h1\tHuman\nm1\tHuman \nc1\tHen\n"
    expect run_on("((Human,'Human '),Hen);", small_genes, map, "--table")
      == refusal(1, "species: line 1, column 9: two tips are named 'Human'")
  })
}

test "either file may spell a species with underscores or with spaces" with scenarios {
  with_tool(() => {
    expect run_on(
      "((Homo_sapiens,'Mus musculus'),'Gallus_gallus');\n",
      "(((h_1,m_1),h_2),c_1);\n",
      "h_1\tHomo sapiens\nh_2 Homo_sapiens\nm_1\tMus_musculus\nc_1 Gallus gallus\n",
      "--table",
    )
      == printed_table([
        "Homo sapiens|2|0|0|2",
        "Mus musculus|2|0|1|1",
        "ancestor of Homo sapiens and Mus musculus|1|1|0|2",
        "Gallus gallus|1|0|0|1",
        "ancestor of Homo sapiens and Gallus gallus|1|0|0|1",
      ])
  })
}

test "an underscore can't tell two species apart, but it tells genes apart" with scenarios {
  with_tool(() => {
    species = "((Homo_sapiens,'Homo sapiens'),Mouse);\n"
    expect run_on(species, "(h,m);\n", "h\tHomo_sapiens\nm\tMouse\n", "--table")
      == refusal(1, "species: line 1, column 16: two tips are named 'Homo sapiens'")
    expect run_on("(A,B);\n", "(a_1,b);\n", "a 1\tA\nb\tB\n", "--table")
      == refusal(1, "map: no species is given for 'a_1'")
  })
}

test "support values aren't shown as names" with scenarios {
  with_tool(() => {
    expect run_on(
      "((((((A,B)95%,C)1e-05,D)1.0E-4/88%,E)E1,F)2e,G)314146;\n",
      "(((a,b),c),d);\n",
      "a A\nb B\nc C\nd D\n",
      "--table",
    )
      == printed_table([
        "A|1|0|0|1",
        "B|1|0|0|1",
        "ancestor of A and B|1|0|0|1",
        "C|1|0|0|1",
        "ancestor of A and C|1|0|0|1",
        "D|1|0|0|1",
        "ancestor of A and D|1|0|0|1",
        "E|0|0|0|0",
        "E1|0|0|0|0",
        "F|0|0|0|0",
        "2e|0|0|0|0",
        "G|0|0|0|0",
        "ancestor of A and G|0|0|0|0",
      ])
  })
}

test "an only child takes its parent's name" with scenarios {
  with_tool(() => {
    expect run_on(
      "((((Human)Homo,Mouse)95)Mammals,"
        + "((((Chicken,Anole))Sauria)Reptiles,((Frog,Toad)Anura)Amphibia))Tetrapods;\n",
      "((h,m),(c,f));\n",
      "h Human\nm Mouse\nc Chicken\nf Frog\n",
      "--table",
    )
      == printed_table([
        "Human|1|0|0|1",
        "Mouse|1|0|0|1",
        "Mammals|1|0|0|1",
        "Chicken|1|0|0|1",
        "Anole|1|0|1|0",
        "Sauria|1|0|0|1",
        "Frog|1|0|0|1",
        "Toad|1|0|1|0",
        "Anura|1|0|0|1",
        "ancestor of Chicken and Frog|1|0|0|1",
        "Tetrapods|1|0|0|1",
      ])
  })
}

test "ancestors that share a name with another branch are told apart" with scenarios {
  with_tool(() => {
    expect run_on(
      "((((D_virilis,D_mojavensis)Drosophila,D_melanogaster)Drosophila,Musca)Musca,Aedes)Diptera;\n",
      "((v,(m1,m2)),a);\n",
      "v D_virilis\nm1 D_melanogaster\nm2 D_melanogaster\na Aedes\n",
      "--table",
    )
      == printed_table([
        "D virilis|1|0|0|1",
        "D mojavensis|1|0|1|0",
        "Drosophila (ancestor of D virilis and D mojavensis)|1|0|0|1",
        "D melanogaster|1|1|0|2",
        "Drosophila (ancestor of D virilis and D melanogaster)|1|0|0|1",
        "Musca|1|0|1|0",
        "Musca (ancestor of D virilis and Musca)|1|0|0|1",
        "Aedes|1|0|0|1",
        "Diptera|1|0|0|1",
      ])
  })
}
