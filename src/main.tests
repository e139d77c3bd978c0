// These tests run the real main on a simulated machine.
import server/scenarios { CommandResult, read_file, run_command, start_command, write_file }

const species_text = "((Human,Mouse)Mammals,Hen);\n"

const table_text = "branch\tentering\tduplications\tlosses\tleaving\n"
  + "Human\t2\t0\t1\t1\n"
  + "Mouse\t2\t0\t1\t1\n"
  + "Mammals\t2\t0\t0\t2\n"
  + "Hen\t2\t0\t1\t1\n"
  + "ancestor of Human and Hen\t1\t1\t0\t2\n"

fn with_tool(scene: fn()) {
  scenarios.run(
    main,
    autostart: false,
    files: [
      ("species", species_text),
      ("genes", "((h1,c1),m1);\n"),
      ("map", "h1 Human\nm1 Mouse\nc1 Hen\n"),
    ],
    scene,
  )
}

fn refusal(exit_code: u8, message: Str) -> CommandResult {
  CommandResult { exit_code, stderr: "genetrees: {message}\n" }
}

test "the table is printed or saved" with scenarios {
  with_tool(() => {
    expect run_command("species genes map --table") == CommandResult { stdout: table_text }
    expect run_command("species genes map --table -o out") == CommandResult {}
    expect read_file("out") == table_text
  })
}

test "the picture is printed or saved" with scenarios {
  with_tool(() => {
    printed = run_command("species genes map")
    expect printed.exit_code == 0 and printed.stderr == ""
    expect printed.stdout.starts_with("<svg ") and printed.stdout.ends_with("</svg>\n")
    expect run_command("species genes map -o out") == CommandResult {}
    expect read_file("out") == printed.stdout
  })
}

test "a byte-order mark is skipped" with scenarios {
  with_tool(() => {
    write_file("species", "\u{feff}{species_text}")
    write_file("map", "\u{feff}h1\tHuman\r\nm1\tMouse\r\nc1\tHen\r\n")
    expect run_command("species genes map --table") == CommandResult { stdout: table_text }
  })
}

test "wrong input is refused with its file and reason, and the output is left alone"
    with scenarios {
  with_tool(() => {
    write_file("out", "earlier")
    write_file("bad", "(h1,);")
    expect run_command("species bad map -o out")
      == refusal(1, "bad: line 1, column 5: expected a name")
    expect run_command("genes species map -o out")
      == refusal(1, "map: no species is given for 'Human'")
    expect run_command("species genes gone -o out") == refusal(2, "gone: no such file or folder")
    expect read_file("out") == "earlier"
  })
}

test "an input is never overwritten" with scenarios {
  with_tool(() => {
    input = each("species", "genes", "map")
    before = read_file(input)
    expect run_command("species genes map -o ./{input}")
      == refusal(2, "./{input} is one of the inputs")
    expect read_file(input) == before
  })
}

test "output that can't be saved is reported" with scenarios {
  with_tool(() => {
    expect run_command("species genes map -o gone/out")
      == refusal(3, "gone/out: no such file or folder")
  })
}

test "the command line is explained and checked" with scenarios {
  with_tool(() => {
    expect run_command("--help").stdout.contains("SPECIES GENES MAP")
    expect run_command("--help").stdout.contains("--trim")
    expect run_command("species genes").exit_code == 2
  })
}

test "a reader that goes away ends the tool with 141" with scenarios {
  with_tool(() => {
    process = start_command("species genes map")
    process.close_output()
    expect process.wait_for_exit(1m) == 141
  })
}

test "species that differ only by a space at one end aren't mixed up" with scenarios {
  with_tool(() => {
    write_file("species", "((Human,'Human '),Hen);")
    write_file("map", "h1\tHuman\nm1\tHuman \nc1\tHen\n")
    expect run_command("species genes map --table")
      == refusal(1, "species: line 1, column 9: two tips are named 'Human'")
  })
}

test "the map can list a gene that begins with # or has a space at one end" with scenarios {
  with_tool(() => {
    gene = each("#1", " h1", "h1 ")
    write_file("genes", "(('{gene}',c1),m1);")
    write_file("map", "#gene\tspecies\n{gene}\tHuman\nm1\tMouse\nc1\tHen\n")
    expect run_command("species genes map --table") == CommandResult { stdout: table_text }
  })
}

fn run_on(species: Str, genes: Str, map: Str, options: Str) -> CommandResult {
  write_file("species", species)
  write_file("genes", genes)
  write_file("map", map)
  run_command("species genes map {options}")
}

fn table_for(species: Str, genes: Str, map: Str) -> CommandResult {
  run_on(species, genes, map, "--table")
}

// Each row has | in place of its tabs.
fn printed_table(rows: [Str]) -> CommandResult {
  text = "branch|entering|duplications|losses|leaving\n{rows.join("\n")}\n"
  CommandResult { stdout: text.replace("|", "\t") }
}

test "either file may spell a species with underscores or with spaces" with scenarios {
  with_tool(() => {
    expect table_for(
      "((Homo_sapiens,'Mus musculus'),'Gallus_gallus');\n",
      "(((h_1,m_1),h_2),c_1);\n",
      "h_1\tHomo sapiens\nh_2 Homo_sapiens\nm_1\tMus_musculus\nc_1 Gallus gallus\n",
    )
      == printed_table([
        "Homo sapiens|2|0|0|2",
        "Mus musculus|2|0|1|1",
        "ancestor of Homo sapiens and Mus musculus|1|1|0|2",
        "Gallus gallus|1|0|0|1",
        "ancestor of Homo sapiens and Gallus gallus|1|0|0|1",
      ])
  })
}

test "an underscore can't tell two species apart, but it tells genes apart" with scenarios {
  with_tool(() => {
    species = "((Homo_sapiens,'Homo sapiens'),Mouse);\n"
    expect table_for(species, "(h,m);\n", "h\tHomo_sapiens\nm\tMouse\n")
      == refusal(1, "species: line 1, column 16: two tips are named 'Homo sapiens'")
    expect table_for("(A,B);\n", "(a_1,b);\n", "a 1\tA\nb\tB\n")
      == refusal(1, "map: no species is given for 'a_1'")
  })
}

test "support values aren't shown as names" with scenarios {
  with_tool(() => {
    expect table_for(
      "((((((A,B)95%,C)1e-05,D)1.0E-4/88%,E)E1,F)2e,G)314146;\n",
      "(((a,b),c),d);\n",
      "a A\nb B\nc C\nd D\n",
    )
      == printed_table([
        "A|1|0|0|1",
        "B|1|0|0|1",
        "ancestor of A and B|1|0|0|1",
        "C|1|0|0|1",
        "ancestor of A and C|1|0|0|1",
        "D|1|0|0|1",
        "ancestor of A and D|1|0|0|1",
        "E|0|0|0|0",
        "E1|0|0|0|0",
        "F|0|0|0|0",
        "2e|0|0|0|0",
        "G|0|0|0|0",
        "ancestor of A and G|0|0|0|0",
      ])
  })
}

test "an only child takes its parent's name" with scenarios {
  with_tool(() => {
    expect table_for(
      "((((Human)Homo,Mouse)95)Mammals,"
        + "((((Chicken,Anole))Sauria)Reptiles,((Frog,Toad)Anura)Amphibia))Tetrapods;\n",
      "((h,m),(c,f));\n",
      "h Human\nm Mouse\nc Chicken\nf Frog\n",
    )
      == printed_table([
        "Human|1|0|0|1",
        "Mouse|1|0|0|1",
        "Mammals|1|0|0|1",
        "Chicken|1|0|0|1",
        "Anole|1|0|1|0",
        "Sauria|1|0|0|1",
        "Frog|1|0|0|1",
        "Toad|1|0|1|0",
        "Anura|1|0|0|1",
        "ancestor of Chicken and Frog|1|0|0|1",
        "Tetrapods|1|0|0|1",
      ])
  })
}

test "ancestors that share a name with another branch are told apart" with scenarios {
  with_tool(() => {
    expect table_for(
      "((((D_virilis,D_mojavensis)Drosophila,D_melanogaster)Drosophila,Musca)Musca,Aedes)Diptera;\n",
      "((v,(m1,m2)),a);\n",
      "v D_virilis\nm1 D_melanogaster\nm2 D_melanogaster\na Aedes\n",
    )
      == printed_table([
        "D virilis|1|0|0|1",
        "D mojavensis|1|0|1|0",
        "Drosophila (ancestor of D virilis and D mojavensis)|1|0|0|1",
        "D melanogaster|1|1|0|2",
        "Drosophila (ancestor of D virilis and D melanogaster)|1|0|0|1",
        "Musca|1|0|1|0",
        "Musca (ancestor of D virilis and Musca)|1|0|0|1",
        "Aedes|1|0|0|1",
        "Diptera|1|0|0|1",
      ])
  })
}

test "the map may come from a spreadsheet" with scenarios {
  with_tool(() => {
    map = "gene\tspecies\ttaxon\ra\tA\t9606\rb\t\tB\t\tC\r\nc C\r"
    expect table_for("((A,B)X,C)Y;\n", "((a,c),b);\n", map)
      == refusal(1, "map: line 3: 'b' has no species in the column after it")
    expect table_for("((A,B)X,C)Y;\n", "((a,c),b);\n", map.replace("b\t\tB", "b\tB"))
      == printed_table(["A|2|0|1|1", "B|2|0|1|1", "X|2|0|0|2", "C|2|0|1|1", "Y|1|1|0|2"])
    expect table_for("((A,B),C);\n", "((a,b),c);\n", "a\tA\t1\r\nb\tB\t2\rz\rc\tC\t3\r")
      == refusal(1, "map: line 3: expected a gene and its species")
  })
}

test "the gene tree is printed or saved, but not with the table" with scenarios {
  with_tool(() => {
    write_file("genes", "((h1:0.1,'c1')80/95:0.2,m1)100;")
    expect run_command("species genes map --tree")
      == CommandResult { stdout: "((h1,c1)80/95,m1);\n" }
    expect run_command("species genes map --tree -o out") == CommandResult {}
    expect run_command("species genes map --tree -o genes").exit_code == 2
    refused = run_command("species genes map --tree --table -o out")
    expect refused.exit_code == 2 and refused.stderr.contains("can't be used together")
    expect read_file("out") == "((h1,c1)80/95,m1);\n"
  })
}

const vertebrates = "(((Human,Mouse)Mammals,Chicken)Amniotes,Zebrafish)Vertebrates;\n"

const vertebrate_map = "h\tHuman\nh1\tHuman\nh2\tHuman\nh3\tHuman\nh4\tHuman\n"
  + "m\tMouse\nm1\tMouse\nm2\tMouse\nc\tChicken\nc1\tChicken\nc2\tChicken\n"
  + "z\tZebrafish\nz 1\tZebrafish\n"

fn run_on_vertebrates(genes: Str, options: Str) -> CommandResult {
  run_on(vertebrates, genes, vertebrate_map, options)
}

test "a fork is resolved with the fewest events, and then the fewest duplications" with scenarios {
  with_tool(() => {
    expect run_on_vertebrates("((h1,h2,m,c1,c2),z);\n", "--table") == printed_table([
      "Human|2|0|0|2",
      "Mouse|2|0|1|1",
      "Mammals|2|0|0|2",
      "Chicken|2|0|0|2",
      "Amniotes|1|1|0|2",
      "Zebrafish|1|0|0|1",
      "Vertebrates|1|0|0|1",
    ])
  })
}

fn printed_tree(line: Str) -> CommandResult { CommandResult { stdout: "{line}\n" } }

test "weak branches are given up if that saves events, and the best supported are kept"
    with scenarios {
  with_tool(() => {
    options = "--min-support 70 --tree"
    expect run_on_vertebrates("((((h1,c1)99/40,m1)65,((h2,c2)70%,m2)30)50,z);\n", options)
      == printed_tree("((((h1,(m1,m2)?)?,c1)?,(h2,c2)70%)50,z);")
    expect run_on_vertebrates("((((h1,m1)30,h2)20,(h3,m2)10)60,c);\n", options)
      == printed_tree("(((h1,m1)30,((h2,h3)?,m2)?)60,c);")
  })
}

test "the minimum support has to be a number, zero or more" with scenarios {
  with_tool(() => {
    for good in ["0", "0.95", ".5", "1e-3", "70%"] {
      expect run_command("species genes map --table --min-support {good}")
        == with_warnings(CommandResult { stdout: table_text }, [no_supports])
    }

    for bad in ["-1", "-0.5", "x", "nan", "inf", "80/95", "1.2.3", ""] {
      refused = run_command("species genes map --min-support={bad}")
      expect refused.exit_code == 2 and refused.stdout == ""
      expect refused.stderr.contains("must be a number, zero or more")
    }
  })
}

test "an unrooted tree gets the best root, and each support stays with its branch" with scenarios {
  with_tool(() => {
    genes = "(h1:0.02,m1:0.05,(c1:0.1,(z:0.4,((h2:0.03,m2:0.06)99/100:0.1,c2:0.1)88/91:0.2)"
      + "75/82:0.2)96/98:0.1);\n"
    expect run_on_vertebrates(genes, "--tree")
      == printed_tree("((((h1,m1)96/98,c1)75/82,((h2,m2)99/100,c2)88/91),z)?;")
    expect run_on_vertebrates("((h,m)90,((c,'z 1')60)85)100;\n", "--unrooted --tree")
      == printed_tree("(((h,m)60,c),'z 1')?;")
    expect run_on_vertebrates("(z,c,m,h);\n", "--tree") == printed_tree("(z,(c,(m,h)?))?;")
  })
}

test "an unrooted tree that's among the best is left as it's written" with scenarios {
  with_tool(() => {
    expect run_on_vertebrates("(h1,(h2,(h3,h4)10)20);\n", "--unrooted --min-support 50 --tree")
      == printed_tree("(h1,(h2,(h3,h4)10));")
  })
}

test "a species fork of three is still refused" with scenarios {
  with_tool(() => {
    write_file("species", "(Human,Mouse,Chicken);\n")
    write_file("genes", "(h,m,c);\n")
    write_file("map", "h\tHuman\nm\tMouse\nc\tChicken\n")
    reason = "the root has more than two children, so root the tree or resolve it into pairs"
    expect run_command("species genes map --unrooted --table")
      == refusal(1, "species: line 1, column 13: {reason}")
  })
}

const seven_species = "((((Human,Mouse)Mammals,(Chicken,Anole)Reptiles)Amniotes,Frog)Tetrapods,"
  + "(Zebrafish,Medaka)Teleosts)Vertebrates;\n"

fn trimmed_table(species: Str, genes: Str, map: Str) -> CommandResult {
  run_on(species, genes, map, "--trim --table")
}

test "a trimmed table ends with the branch where the family begins" with scenarios {
  with_tool(() => {
    map = "h1\tHuman\nm1\tMouse\nh2\tHuman\nm2\tMouse\n"
    expect trimmed_table(seven_species, "((h1,m1),(h2,m2));\n", map)
      == printed_table(["Human|2|0|0|2", "Mouse|2|0|0|2", "Mammals|1|1|0|2"])
    expect trimmed_table(seven_species, "((f1,f2),f3);\n", "f1\tFrog\nf2\tFrog\nf3\tFrog\n")
      == printed_table(["Frog|1|2|0|3"])
  })
}

test "a gene that's only in the map doesn't keep its species" with scenarios {
  with_tool(() => {
    map = "h1\tHuman\nm1\tMouse\nc1\tChicken\na1\tAnole\nh2\tHuman\nc2\tChicken\n"
      + "other1\tFrog\nother2\tZebrafish\n"
    expect run_on(seven_species, "(((h1,m1),(c1,a1)),(h2,c2));\n", map, "--table --trim")
      == printed_table([
        "Human|2|0|0|2",
        "Mouse|2|0|1|1",
        "Mammals|2|0|0|2",
        "Chicken|2|0|0|2",
        "Anole|2|0|1|1",
        "Reptiles|2|0|0|2",
        "Amniotes|1|1|0|2",
      ])
  })
}

test "a branch keeps its name when the one that shares it is left out" with scenarios {
  with_tool(() => {
    expect trimmed_table(
      "((Aedes,(((D_virilis,D_mojavensis)Drosophila,D_hydei)97,D_melanogaster)Drosophila)Diptera,Apis);\n",
      "((v,m),h);\n",
      "v\tD_virilis\nm\tD_mojavensis\nh\tD_hydei\n",
    )
      == printed_table([
        "D virilis|1|0|0|1",
        "D mojavensis|1|0|0|1",
        "Drosophila (ancestor of D virilis and D mojavensis)|1|0|0|1",
        "D hydei|1|0|0|1",
        "ancestor of D virilis and D hydei|1|0|0|1",
      ])
    expect run_command("species genes map --trim").stdout
      .contains("<title>Drosophila (ancestor of D virilis and D mojavensis): ")
  })
}

test "trimming keeps the branches in which the gene was lost" with scenarios {
  with_tool(() => {
    expect trimmed_table(seven_species, "(h,f);\n", "h\tHuman\nf\tFrog\n") == printed_table([
      "Human|1|0|0|1",
      "Mouse|1|0|1|0",
      "Mammals|1|0|0|1",
      "Reptiles|1|0|1|0",
      "Amniotes|1|0|0|1",
      "Frog|1|0|0|1",
      "Tetrapods|1|0|0|1",
    ])
  })
}

test "trimming doesn't change which gene tree is chosen" with scenarios {
  with_tool(() => {
    map = "h\tHuman\nm\tMouse\nc\tChicken\na\tAnole\n"
    expect run_on(seven_species, "((h,c)40,m,a);\n", map, "--trim --min-support 70 --table")
      == printed_table([
        "Human|1|0|0|1",
        "Mouse|1|0|0|1",
        "Mammals|1|0|0|1",
        "Chicken|1|0|0|1",
        "Anole|1|0|0|1",
        "Reptiles|1|0|0|1",
        "Amniotes|1|0|0|1",
      ])
    expect run_on(seven_species, "((h,c)95/,(m,a)1.2.3);\n", map, "--trim --min-support 101 --tree")
      == with_warnings(printed_tree("((h,c),(m,a));"), [no_supports])
  })
}

test "trimming changes nothing if every species has a gene" with scenarios {
  with_tool(() => {
    species = "((Human,Mouse)Mammals,Chicken)Amniotes;\n"
    expect trimmed_table(species, "((h,c),m);\n", "h\tHuman\nm\tMouse\nc\tChicken\n")
      == printed_table([
        "Human|2|0|1|1",
        "Mouse|2|0|1|1",
        "Mammals|2|0|0|2",
        "Chicken|2|0|1|1",
        "Amniotes|1|1|0|2",
      ])
    expect run_command("species genes map --trim -o out") == CommandResult {}
    expect read_file("out") == run_command("species genes map").stdout
  })
}

test "a mistake in a part that would be left out is still refused" with scenarios {
  with_tool(() => {
    species = "((Human,Mouse)Mammals,(Zebrafish,Medaka,Fugu)Teleosts);\n"
    refused = trimmed_table(species, "(h,m);\n", "h\tHuman\nm\tMouse\n")
    expect refused.exit_code == 1 and refused.stdout == ""
    expect refused.stderr.starts_with("genetrees: species: line 1")
    expect refused == run_command("species genes map --table")
  })
}

const four_species = "((A,B)X,(C,D)Y)Z;\n"
const four_map = "a\tA\nb\tB\nc\tC\nd\tD\n"

fn run_on_four(genes: Str, options: Str) -> CommandResult {
  run_on(four_species, genes, four_map, options)
}

test "a gene tree that's marked [&U] is unrooted" with scenarios {
  with_tool(() => {
    expect run_on_four("[&W 1] [&U] (a,(b,(c,d)));\n", "--tree") == printed_tree("((a,b),(c,d))?;")
  })
}

test "a species tree that's marked [&U] is refused" with scenarios {
  with_tool(() => {
    expect table_for("[&u](A,(B,(C,D)));\n", "((a,b),(c,d));\n", four_map) == refusal(
      1,
      "species: line 1, column 5: this tree is marked as unrooted, but a species tree must be rooted",
    )
  })
}

test "[&U] inside a tree is an ordinary comment" with scenarios {
  with_tool(() => {
    map = "a\t\tA\nb\tB\t\n\tc\t\t\tC\nd D\n"
    expect table_for(four_species, "[&R](a,[&U](b,(c,d)));\n", map) == printed_table([
      "A|2|0|1|1",
      "B|2|0|1|1",
      "X|2|0|0|2",
      "C|1|0|0|1",
      "D|1|0|0|1",
      "Y|2|0|1|1",
      "Z|1|1|0|2",
    ])
  })
}

fn with_warnings(run: CommandResult, messages: [Str]) -> CommandResult {
  stderr = messages.map(message => "genetrees: warning: genes: {message}\n").join("")
  CommandResult { ..run, stderr }
}

const wrong_scale =
  "its supports seem to run from 0 to 1, so a --min-support above 1 makes them " + "all weak"

test "a minimum support on the wrong scale gets a warning" with scenarios {
  with_tool(() => {
    highest = each("0.99", "1.000")
    expect run_on_four("((a,c)0.99,(b,d){highest});\n", "--min-support 70 --tree")
      == with_warnings(printed_tree("((a,b)?,(c,d)?);"), [wrong_scale])
  })
}

const no_supports = "no branch has a support, so --min-support has no effect; write each one as a "
  + "number right after its closing parenthesis, as in (a,b)95:0.1"

test "a minimum support that finds no supports gets a warning" with scenarios {
  with_tool(() => {
    genes = each("((a,c):0.1[40],(b,d):0.1[40]);\n", "((a,c)Node1/40,(b,d)Node2/40);\n")
    rows = [
      "A|2|0|1|1", "B|2|0|1|1", "X|2|0|0|2", "C|2|0|1|1", "D|2|0|1|1", "Y|2|0|0|2", "Z|1|1|0|2",
    ]
    expect run_on_four(genes, "--min-support 70 --table")
      == with_warnings(printed_table(rows), [no_supports])
    expect run_on_four(genes, "--table") == printed_table(rows)
  })
}

test "a blank species doesn't take the next column" with scenarios {
  with_tool(() => {
    map = "other\t\tB\na\t\tC\nb\tB\tA\nc\tC\tD\nd\tD\tC\n"
    expect table_for(four_species, "((a,b),(c,d));\n", map)
      == refusal(1, "map: line 2: 'a' has no species in the column after it")
  })
}

test "a blank cell is harmless after the species, or for another gene" with scenarios {
  with_tool(() => {
    species = "((((Human,Mouse)Mammals,(Chicken,Anole)Reptiles)Amniotes,Frog)Tetrapods,"
      + "Zebrafish)Vertebrates;\n"
    map = "gene\tspecies\ttaxon\thit\rh\tHuman\t\tMouse\r\nother\t\t9031\rf Frog\r"
    expect trimmed_table(species, "(h,f);\n", map) == printed_table([
      "Human|1|0|0|1",
      "Mouse|1|0|1|0",
      "Mammals|1|0|0|1",
      "Reptiles|1|0|1|0",
      "Amniotes|1|0|0|1",
      "Frog|1|0|0|1",
      "Tetrapods|1|0|0|1",
    ])
  })
}

fn missing_comma(label: Str) -> Text {
  "'{label}' is a gene in the map, but it's read as an ancestor's label, so a comma may be missing"
}

test "a gene that's read as an ancestor's label gets a warning" with scenarios {
  with_tool(() => {
    rows = [
      "A|1|0|0|1", "B|1|0|0|1", "X|1|0|0|1", "C|1|0|1|0", "D|1|0|0|1", "Y|1|0|0|1", "Z|1|0|0|1",
    ]
    expect run_on_four("((a,b)c,d);\n", "--table")
      == with_warnings(printed_table(rows), [missing_comma("c")])
  })
}

test "the warning names the first label that's a gene, even if no ancestor keeps it"
    with scenarios {
  with_tool(() => {
    genes = each("((a)d,b)c;", "(((a,b)x)d)c;", "((a)' d ':1,(b)c)d;")
    expect run_on_four(genes, "--tree")
      == with_warnings(printed_tree("(a,b);"), [missing_comma("d")])
  })
}

test "a label that's a support, a tip's name or no gene of the map gets no warning" with scenarios {
  with_tool(() => {
    expect run_on(four_species, "(((a,b)d,c)95,d)A;", "{four_map}95\tA\n", "--tree")
      == printed_tree("(((a,b),c)95,d);")
  })
}

test "two warnings can come together, but neither comes with a refusal" with scenarios {
  with_tool(() => {
    expect run_on_four("((a,b)c,d);", "--min-support 70 --tree")
      == with_warnings(printed_tree("((a,b),d);"), [no_supports, missing_comma("c")])
    expect run_command("species genes map --min-support 70 -o map")
      == refusal(2, "map is one of the inputs")
  })
}
