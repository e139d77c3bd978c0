// Helpers for the tests in end_to_end/, which run the real main on a simulated machine.
import server/scenarios { CommandResult, run_command, write_file }

pub const small_species = "((Human,Mouse)Mammals,Hen);\n"
pub const small_genes = "((h1,c1),m1);\n"
pub const small_map = "h1 Human\nm1 Mouse\nc1 Hen\n"

pub const small_rows = [
  "Human|2|0|1|1",
  "Mouse|2|0|1|1",
  "Mammals|2|0|0|2",
  "Hen|2|0|1|1",
  "ancestor of Human and Hen|1|1|0|2",
]

pub const four_species = "((A,B)X,(C,D)Y)Z;\n"
pub const four_map = "a\tA\nb\tB\nc\tC\nd\tD\n"

pub const wrong_scale =
  "its supports seem to run from 0 to 1, so a --min-support above 1 makes them all weak"

pub const no_supports = "no branch has a support, so --min-support has no effect; write each one "
  + "as a number right after its closing parenthesis, as in (a,b)95:0.1"

pub fn missing_comma(label: Str) -> Text {
  "'{label}' is a gene in the map, but it's read as an ancestor's label, so a comma may be missing"
}

// The machine starts with the small family in the files species, genes and map.
pub fn with_tool(scene: fn()) {
  scenarios.run(
    main,
    autostart: false,
    files: [("species", small_species), ("genes", small_genes), ("map", small_map)],
    scene,
  )
}

// Only a test that names other files, or acts while the tool runs, needs a command of its own.
pub fn run_on(species: Str, genes: Str, map: Str, options: Str) -> CommandResult {
  write_file("species", species)
  write_file("genes", genes)
  write_file("map", map)
  run_command("species genes map {options}")
}

// Each row has | in place of its tabs.
pub fn printed_table(rows: [Str]) -> CommandResult {
  text = "branch|entering|duplications|losses|leaving\n{rows.join("\n")}\n"
  CommandResult { stdout: text.replace("|", "\t") }
}

pub fn printed_tree(line: Str) -> CommandResult { CommandResult { stdout: "{line}\n" } }

pub fn refusal(exit_code: u8, message: Str) -> CommandResult {
  CommandResult { exit_code, stderr: "genetrees: {message}\n" }
}

pub fn with_warnings(run: CommandResult, messages: [Str]) -> CommandResult {
  stderr = messages.map(message => "genetrees: warning: genes: {message}\n").join("")
  CommandResult { ..run, stderr }
}
