// Leaving out branches with --trim.
import server/scenarios { CommandResult, read_file }
import /src/main { no_supports, printed_table, printed_tree, run_on, with_tool, with_warnings }

const seven_species = "((((Human,Mouse)Mammals,(Chicken,Anole)Reptiles)Amniotes,Frog)Tetrapods,"
  + "(Zebrafish,Medaka)Teleosts)Vertebrates;\n"

test "a trimmed table ends with the branch where the family begins" with scenarios {
  with_tool(() => {
    map = "h1\tHuman\nm1\tMouse\nh2\tHuman\nm2\tMouse\n"
    expect run_on(seven_species, "((h1,m1),(h2,m2));\n", map, "--trim --table")
      == printed_table(["Human|2|0|0|2", "Mouse|2|0|0|2", "Mammals|1|1|0|2"])
    expect run_on(
      seven_species,
      "((f1,f2),f3);\n",
      "f1\tFrog\nf2\tFrog\nf3\tFrog\n",
      "--trim --table",
    ) == printed_table(["Frog|1|2|0|3"])
  })
}

test "a gene that's only in the map doesn't keep its species" with scenarios {
  with_tool(() => {
    map = "h1\tHuman\nm1\tMouse\nc1\tChicken\na1\tAnole\nh2\tHuman\nc2\tChicken\n"
      + "other1\tFrog\nother2\tZebrafish\n"
    expect run_on(seven_species, "(((h1,m1),(c1,a1)),(h2,c2));\n", map, "--table --trim")
      == printed_table([
        "Human|2|0|0|2",
        "Mouse|2|0|1|1",
        "Mammals|2|0|0|2",
        "Chicken|2|0|0|2",
        "Anole|2|0|1|1",
        "Reptiles|2|0|0|2",
        "Amniotes|1|1|0|2",
      ])
  })
}

test "a branch keeps its name when the one that shares it is left out" with scenarios {
  with_tool(() => {
    species = "((Aedes,(((D_virilis,D_mojavensis)Drosophila,D_hydei)97,D_melanogaster)Drosophila)"
      + "Diptera,Apis);\n"
    (genes, map) = ("((v,m),h);\n", "v\tD_virilis\nm\tD_mojavensis\nh\tD_hydei\n")
    expect run_on(species, genes, map, "--trim --table") == printed_table([
      "D virilis|1|0|0|1",
      "D mojavensis|1|0|0|1",
      "Drosophila (ancestor of D virilis and D mojavensis)|1|0|0|1",
      "D hydei|1|0|0|1",
      "ancestor of D virilis and D hydei|1|0|0|1",
    ])
    expect run_on(species, genes, map, "--trim").stdout
      .contains("<title>Drosophila (ancestor of D virilis and D mojavensis): ")
  })
}

test "trimming keeps the branches in which the gene was lost" with scenarios {
  with_tool(() => {
    expect run_on(seven_species, "(h,f);\n", "h\tHuman\nf\tFrog\n", "--trim --table")
      == printed_table([
        "Human|1|0|0|1",
        "Mouse|1|0|1|0",
        "Mammals|1|0|0|1",
        "Reptiles|1|0|1|0",
        "Amniotes|1|0|0|1",
        "Frog|1|0|0|1",
        "Tetrapods|1|0|0|1",
      ])
  })
}

test "trimming doesn't change which gene tree is chosen" with scenarios {
  with_tool(() => {
    map = "h\tHuman\nm\tMouse\nc\tChicken\na\tAnole\n"
    expect run_on(seven_species, "((h,c)40,m,a);\n", map, "--trim --min-support 70 --table")
      == printed_table([
        "Human|1|0|0|1",
        "Mouse|1|0|0|1",
        "Mammals|1|0|0|1",
        "Chicken|1|0|0|1",
        "Anole|1|0|0|1",
        "Reptiles|1|0|0|1",
        "Amniotes|1|0|0|1",
      ])
    expect run_on(seven_species, "((h,c)95/,(m,a)1.2.3);\n", map, "--trim --min-support 101 --tree")
      == with_warnings(printed_tree("((h,c),(m,a));"), [no_supports])
  })
}

test "trimming changes nothing if every species has a gene" with scenarios {
  with_tool(() => {
    species = "((Human,Mouse)Mammals,Chicken)Amniotes;\n"
    (genes, map) = ("((h,c),m);\n", "h\tHuman\nm\tMouse\nc\tChicken\n")
    expect run_on(species, genes, map, "--trim --table") == printed_table([
      "Human|2|0|1|1",
      "Mouse|2|0|1|1",
      "Mammals|2|0|0|2",
      "Chicken|2|0|1|1",
      "Amniotes|1|1|0|2",
    ])
    expect run_on(species, genes, map, "--trim -o out") == CommandResult {}
    expect read_file("out") == run_on(species, genes, map, "").stdout
  })
}

test "a mistake in a part that would be left out is still refused" with scenarios {
  with_tool(() => {
    species = "((Human,Mouse)Mammals,(Zebrafish,Medaka,Fugu)Teleosts);\n"
    (genes, map) = ("(h,m);\n", "h\tHuman\nm\tMouse\n")
    refused = run_on(species, genes, map, "--trim --table")
    expect refused.exit_code == 1 and refused.stdout == ""
    expect refused.stderr.starts_with("genetrees: species: line 1")
    expect refused == run_on(species, genes, map, "--table")
  })
}

const trimmed_picture: [u8] = embed "trimmed.svg"

test "a trimmed picture has its guess, and its loss in a group that's cut short" with scenarios {
  with_tool(() => {
    expect run_on("(((A,(B,C)X)Y,D)Z,E)Root;\n", "(a1,a2,d);\n", "a1\tA\na2\tA\nd\tD\n", "--trim")
      == CommandResult { stdout: trimmed_picture.utf8_lossy() }
  })
}
