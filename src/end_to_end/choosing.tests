// Choosing the gene tree.
import server/scenarios { CommandResult, read_file }
import /src/main { four_map, four_species, printed_table, printed_tree, run_on, with_tool }

const vertebrates = "(((Human,Mouse)Mammals,Chicken)Amniotes,Zebrafish)Vertebrates;\n"

const vertebrate_map = "h\tHuman\nh1\tHuman\nh2\tHuman\nh3\tHuman\nh4\tHuman\n"
  + "m\tMouse\nm1\tMouse\nm2\tMouse\nc\tChicken\nc1\tChicken\nc2\tChicken\n"
  + "z\tZebrafish\nz 1\tZebrafish\n"

test "a fork is resolved with the fewest events, and then the fewest duplications" with scenarios {
  with_tool(() => {
    expect run_on(vertebrates, "((h1,h2,m,c1,c2),z);\n", vertebrate_map, "--table")
      == printed_table([
        "Human|2|0|0|2",
        "Mouse|2|0|1|1",
        "Mammals|2|0|0|2",
        "Chicken|2|0|0|2",
        "Amniotes|1|1|0|2",
        "Zebrafish|1|0|0|1",
        "Vertebrates|1|0|0|1",
      ])
  })
}

test "weak branches are given up if that saves events, and the best supported are kept"
    with scenarios {
  with_tool(() => {
    options = "--min-support 70 --tree"
    expect run_on(
      vertebrates,
      "((((h1,c1)99/40,m1)65,((h2,c2)70%,m2)30)50,z);\n",
      vertebrate_map,
      options,
    ) == printed_tree("((((h1,(m1,m2)?)?,c1)?,(h2,c2)70%)50,z);")
    expect run_on(vertebrates, "((((h1,m1)30,h2)20,(h3,m2)10)60,c);\n", vertebrate_map, options)
      == printed_tree("(((h1,m1)30,((h2,h3)?,m2)?)60,c);")
  })
}

test "an unrooted tree gets the best root, and each support stays with its branch" with scenarios {
  with_tool(() => {
    genes = "(h1:0.02,m1:0.05,(c1:0.1,(z:0.4,((h2:0.03,m2:0.06)99/100:0.1,c2:0.1)88/91:0.2)"
      + "75/82:0.2)96/98:0.1);\n"
    expect run_on(vertebrates, genes, vertebrate_map, "--tree")
      == printed_tree("((((h1,m1)96/98,c1)75/82,((h2,m2)99/100,c2)88/91),z)?;")
    expect run_on(
      vertebrates,
      "((h,m)90,((c,'z 1')60)85)100;\n",
      vertebrate_map,
      "--unrooted --tree",
    ) == printed_tree("(((h,m)60,c),'z 1')?;")
    expect run_on(vertebrates, "(z,c,m,h);\n", vertebrate_map, "--tree")
      == printed_tree("(z,(c,(m,h)?))?;")
  })
}

test "an unrooted tree that's among the best is left as it's written" with scenarios {
  with_tool(() => {
    expect run_on(
      vertebrates,
      "(h1,(h2,(h3,h4)10)20);\n",
      vertebrate_map,
      "--unrooted --min-support 50 --tree",
    ) == printed_tree("(h1,(h2,(h3,h4)10));")
  })
}

test "a gene tree that's marked [&U] is unrooted" with scenarios {
  with_tool(() => {
    expect run_on(four_species, "[&W 1] [&U] (a,(b,(c,d)));\n", four_map, "--tree")
      == printed_tree("((a,b),(c,d))?;")
  })
}

test "[&U] inside a tree is an ordinary comment" with scenarios {
  with_tool(() => {
    map = "a\t\tA\nb\tB\t\n\tc\t\t\tC\nd D\n"
    expect run_on(four_species, "[&R](a,[&U](b,(c,d)));\n", map, "--table") == printed_table([
      "A|2|0|1|1",
      "B|2|0|1|1",
      "X|2|0|0|2",
      "C|1|0|0|1",
      "D|1|0|0|1",
      "Y|2|0|1|1",
      "Z|1|1|0|2",
    ])
  })
}

test "a saved tree loses its guesses when it's read back" with scenarios {
  with_tool(() => {
    expect run_on(four_species, "(d,a,c,b);\n", four_map, "--tree -o chosen") == CommandResult {}
    saved = read_file("chosen") else panic("the tree was saved")
    expect saved == "((d,c)?,(a,b)?)?;\n"
    expect run_on(four_species, saved, four_map, "--tree") == printed_tree("((d,c),(a,b));")
  })
}

test "an unrooted top pair has the lowest label of either side, and no gene's name" with scenarios {
  with_tool(() => {
    (genes, map) = ("[&U](((1)10,3)90,((2,4)95)40);\n", "1\tA\n2\tB\n3\tC\n4\tD\n")
    expect run_on(four_species, genes, map, "--min-support 70 --tree")
      == printed_tree("((1,2)?,(3,4)?)?;")
  })
}
