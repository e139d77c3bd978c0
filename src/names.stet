// What to call the nodes of a species tree.
import ./tree { Tree }

const support_characters = ascii_set("0123456789./")

// Returns a species' name as it's matched and shown. Newick writes a space as an underscore.
pub fn of_species(written: Str) -> Text { written.replace("_", " ").trim() }

// Returns the name to show for a species, if it has one. Newick often puts a support value, such as
// 95 or 0.9/87, where an ancestor's name would be.
pub fn label(species: Tree, node: Size) -> Text? {
  name = species.nodes[node].name
  if not species.is_tip(node) and name.bytes.all(byte => support_characters.has(byte)) {
    return none
  }

  name
}

// Identifies an ancestor that has no name by a species from each side of it.
pub fn describe(species: Tree, node: Size) -> Text {
  if label(species, node) is some(name) { return name }
  sides = species.nodes[node].fork else panic("every tip has a name")
  upper = describe(species, species.nodes[sides.upper].first)
  lower = describe(species, species.nodes[sides.lower].first)
  "ancestor of {upper} and {lower}"
}
