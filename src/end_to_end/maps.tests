// Reading the map.
import server/scenarios
import /src/main {
  four_species, printed_table, refusal, run_on, small_rows, small_species, with_tool,
}

test "the map can list a gene that begins with # or has a space at one end" with scenarios {
  with_tool(() => {
    gene = each("#1", " h1", "h1 ")
    map = "#gene\tspecies\n{gene}\tHuman\nm1\tMouse\nc1\tHen\n"
    expect run_on(small_species, "(('{gene}',c1),m1);", map, "--table") == printed_table(small_rows)
  })
}

test "the map may come from a spreadsheet" with scenarios {
  with_tool(() => {
    map = "gene\tspecies\ttaxon\ra\tA\t9606\rb\t\tB\t\tC\r\nc C\r"
    expect run_on("((A,B)X,C)Y;\n", "((a,c),b);\n", map, "--table")
      == refusal(1, "map: line 3: 'b' has no species in the column after it")
    expect run_on("((A,B)X,C)Y;\n", "((a,c),b);\n", map.replace("b\t\tB", "b\tB"), "--table")
      == printed_table(["A|2|0|1|1", "B|2|0|1|1", "X|2|0|0|2", "C|2|0|1|1", "Y|1|1|0|2"])
    expect run_on("((A,B),C);\n", "((a,b),c);\n", "a\tA\t1\r\nb\tB\t2\rz\rc\tC\t3\r", "--table")
      == refusal(1, "map: line 3: expected a gene and its species")
  })
}

test "a blank species doesn't take the next column" with scenarios {
  with_tool(() => {
    map = "other\t\tB\na\t\tC\nb\tB\tA\nc\tC\tD\nd\tD\tC\n"
    expect run_on(four_species, "((a,b),(c,d));\n", map, "--table")
      == refusal(1, "map: line 2: 'a' has no species in the column after it")
  })
}

test "a blank cell is harmless after the species, or for another gene" with scenarios {
  with_tool(() => {
    species = "((((Human,Mouse)Mammals,(Chicken,Anole)Reptiles)Amniotes,Frog)Tetrapods,"
      + "Zebrafish)Vertebrates;\n"
    map = "gene\tspecies\ttaxon\thit\rh\tHuman\t\tMouse\r\nother\t\t9031\rf Frog\r"
    expect run_on(species, "(h,f);\n", map, "--trim --table") == printed_table([
      "Human|1|0|0|1",
      "Mouse|1|0|1|0",
      "Mammals|1|0|0|1",
      "Reptiles|1|0|1|0",
      "Amniotes|1|0|0|1",
      "Frog|1|0|0|1",
      "Tetrapods|1|0|0|1",
    ])
  })
}

test "a gene may be listed again in another spelling, but not in another species" with scenarios {
  with_tool(() => {
    map = "h Homo_sapiens\nh\tHomo sapiens\nother\tYeti\nm\tMouse\nh\tMouse\n"
    expect run_on("(Homo_sapiens,Mouse);\n", "(h,m);\n", map, "--table")
      == refusal(1, "map: line 5: 'h' already has another species")
  })
}
