// What to call the nodes of a species tree.
import ./support
import ./tree { Tree }

const support_characters = ascii_set("0123456789./")

// Returns a species' name as it's matched and shown. Newick writes a space as an underscore.
pub fn of_species(written: Str) -> Text { written.replace("_", " ").trim() }

// Newick often puts a support value, such as 95%, 1e-05 or 0.9/87, where an ancestor's name would
// be.
pub fn is_support_value(text: Str) -> Bool {
  text.bytes.all(byte => support_characters.has(byte)) or text.split('/').all(support.is_number)
}

// Returns the name to show for a species, if it has one.
pub fn label(species: Tree, node: Size) -> Text? {
  name = species.nodes[node].name
  if name.is_empty() { none } else { name }
}

// Returns what the table and the hover text call each branch.
pub fn of_branches(species: Tree) -> List<Text> {
  var called = List.filled_by(species.size(), node => describe(species, node))
  var branches_called = Map<Text, Int>()
  for name in called { branches_called.increment(name) }

  for node, edit name in called {
    if not species.is_tip(node) and label(species, node) is not none and branches_called[name] > 1 {
      name.add(" ({by_descendants(species, node)})")
    }
  }

  called
}

fn describe(species: Tree, node: Size) -> Text {
  label(species, node) else by_descendants(species, node)
}

// Identifies an ancestor by a species from each side of it.
fn by_descendants(species: Tree, node: Size) -> Text {
  sides = species.nodes[node].fork else panic("every tip has a name")
  upper = species.nodes[species.nodes[sides.upper].first]
  lower = species.nodes[species.nodes[sides.lower].first]
  "ancestor of {upper.name} and {lower.name}"
}
