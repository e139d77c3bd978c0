// The command line, and the files that it names.
import server/scenarios { CommandResult, read_file, run_command, start_command, write_file }
import /src/main {
  four_map, four_species, no_supports, printed_table, printed_tree, refusal, run_on, small_genes,
  small_map, small_rows, small_species, with_tool, with_warnings,
}

test "the command line is explained and checked" with scenarios {
  with_tool(() => {
    expect run_command("--help").stdout.contains("SPECIES GENES MAP")
    expect run_command("--help").stdout.contains("--trim")
    expect run_command("species genes").exit_code == 2
  })
}

test "the minimum support has to be a number, zero or more" with scenarios {
  with_tool(() => {
    for good in ["0", "0.95", ".5", "1e-3", "70%"] {
      expect run_on(small_species, small_genes, small_map, "--table --min-support {good}")
        == with_warnings(printed_table(small_rows), [no_supports])
    }

    for bad in ["-1", "-0.5", "x", "nan", "inf", "80/95", "1.2.3", ""] {
      refused = run_on(small_species, small_genes, small_map, "--min-support={bad}")
      expect refused.exit_code == 2 and refused.stdout == ""
      expect refused.stderr.contains("must be a number, zero or more")
    }
  })
}

test "the table is printed or saved" with scenarios {
  with_tool(() => {
    expect run_on(small_species, small_genes, small_map, "--table") == printed_table(small_rows)
    expect run_on(small_species, small_genes, small_map, "--table -o out") == CommandResult {}
    expect read_file("out") == printed_table(small_rows).stdout
  })
}

test "the picture is printed or saved" with scenarios {
  with_tool(() => {
    printed = run_on(small_species, small_genes, small_map, "")
    expect printed.exit_code == 0 and printed.stderr == ""
    expect printed.stdout.starts_with("<svg ") and printed.stdout.ends_with("</svg>\n")
    expect run_on(small_species, small_genes, small_map, "-o out") == CommandResult {}
    expect read_file("out") == printed.stdout
  })
}

test "the gene tree is printed or saved, but not with the table" with scenarios {
  with_tool(() => {
    genes = "((h1:0.1,'c1')80/95:0.2,m1)100;"
    expect run_on(small_species, genes, small_map, "--tree") == printed_tree("((h1,c1)80/95,m1);")
    expect run_on(small_species, genes, small_map, "--tree -o out") == CommandResult {}
    expect run_on(small_species, genes, small_map, "--tree -o genes").exit_code == 2
    refused = run_on(small_species, genes, small_map, "--tree --table -o out")
    expect refused.exit_code == 2 and refused.stderr.contains("can't be used together")
    expect read_file("out") == "((h1,c1)80/95,m1);\n"
  })
}

test "a byte-order mark is skipped" with scenarios {
  with_tool(() => {
    map = "\u{feff}h1\tHuman\r\nm1\tMouse\r\nc1\tHen\r\n"
    expect run_on("\u{feff}{small_species}", small_genes, map, "--table")
      == printed_table(small_rows)
  })
}

test "wrong input is refused with its file and reason, and the output is left alone"
    with scenarios {
  with_tool(() => {
    write_file("out", "earlier")
    write_file("bad", "(h1,);")
    expect run_command("species bad map -o out")
      == refusal(1, "bad: line 1, column 5: expected a name")
    expect run_command("genes species map -o out")
      == refusal(1, "map: no species is given for 'Human'")
    expect run_command("species genes gone -o out") == refusal(2, "gone: no such file or folder")
    expect read_file("out") == "earlier"
  })
}

test "an input is never overwritten" with scenarios {
  with_tool(() => {
    input = each("species", "genes", "map")
    before = read_file(input)
    expect run_on(small_species, small_genes, small_map, "-o ./{input}")
      == refusal(2, "./{input} is one of the inputs")
    expect read_file(input) == before
  })
}

test "the table isn't saved over an input either" with scenarios {
  with_tool(() => {
    expect run_on(four_species, "((a,b),(c,d));\n", four_map, "--table -o map")
      == refusal(2, "map is one of the inputs")
    expect read_file("map") == four_map
  })
}

test "output that can't be saved is reported" with scenarios {
  with_tool(() => {
    expect run_on(small_species, small_genes, small_map, "-o gone/out")
      == refusal(3, "gone/out: no such file or folder")
  })
}

test "a reader that goes away ends the tool with 141" with scenarios {
  with_tool(() => {
    process = start_command("species genes map")
    process.close_output()
    expect process.wait_for_exit(1m) == 141
  })
}
