// Warnings about a gene file that may not be read as it was meant.
import server/scenarios
import /src/main {
  four_map, four_species, missing_comma, no_supports, printed_table, printed_tree, refusal, run_on,
  with_tool, with_warnings, wrong_scale,
}

test "a minimum support on the wrong scale gets a warning" with scenarios {
  with_tool(() => {
    highest = each("0.99", "1.000")
    expect run_on(
      four_species,
      "((a,c)0.99,(b,d){highest});\n",
      four_map,
      "--min-support 70 --tree",
    ) == with_warnings(printed_tree("((a,b)?,(c,d)?);"), [wrong_scale])
  })
}

test "a minimum support that finds no supports gets a warning" with scenarios {
  with_tool(() => {
    genes = each("((a,c):0.1[40],(b,d):0.1[40]);\n", "((a,c)Node1/40,(b,d)Node2/40);\n")
    rows = [
      "A|2|0|1|1", "B|2|0|1|1", "X|2|0|0|2", "C|2|0|1|1", "D|2|0|1|1", "Y|2|0|0|2", "Z|1|1|0|2",
    ]
    expect run_on(four_species, genes, four_map, "--min-support 70 --table")
      == with_warnings(printed_table(rows), [no_supports])
    expect run_on(four_species, genes, four_map, "--table") == printed_table(rows)
  })
}

test "a support on the far side of a tip's branch doesn't count, even with a minimum of 0"
    with scenarios {
  with_tool(() => {
    expect run_on(four_species, "(((a,b),c)90,d);\n", four_map, "--unrooted --min-support 0 --tree")
      == with_warnings(printed_tree("((a,b),(c,d))?;"), [no_supports])
  })
}

test "a gene that's read as an ancestor's label gets a warning" with scenarios {
  with_tool(() => {
    rows = [
      "A|1|0|0|1", "B|1|0|0|1", "X|1|0|0|1", "C|1|0|1|0", "D|1|0|0|1", "Y|1|0|0|1", "Z|1|0|0|1",
    ]
    expect run_on(four_species, "((a,b)c,d);\n", four_map, "--table")
      == with_warnings(printed_table(rows), [missing_comma("c")])
  })
}

test "the warning names the first label that's a gene, even if no ancestor keeps it"
    with scenarios {
  with_tool(() => {
    genes = each("((a)d,b)c;", "(((a,b)x)d)c;", "((a)' d ':1,(b)c)d;")
    expect run_on(four_species, genes, four_map, "--tree")
      == with_warnings(printed_tree("(a,b);"), [missing_comma("d")])
  })
}

test "a label that's a support, a tip's name or no gene of the map gets no warning" with scenarios {
  with_tool(() => {
    expect run_on(four_species, "(((a,b)d,c)95,d)A;", "{four_map}95\tA\n", "--tree")
      == printed_tree("(((a,b),c)95,d);")
  })
}

test "the warning passes over a support to name a later label" with scenarios {
  with_tool(() => {
    expect run_on(four_species, "(((a)95)d,(b)a)c;\n", "{four_map}95\tA\n", "--tree")
      == with_warnings(printed_tree("(a,b);"), [missing_comma("d")])
  })
}

test "two warnings can come together, but neither comes with a refusal" with scenarios {
  with_tool(() => {
    expect run_on(four_species, "((a,b)c,d);", four_map, "--min-support 70 --tree")
      == with_warnings(printed_tree("((a,b),d);"), [no_supports, missing_comma("c")])
    expect run_on(four_species, "((a,b)c,d);", four_map, "--min-support 70 -o map")
      == refusal(2, "map is one of the inputs")
  })
}
