// Finds signs that a gene file, though it's valid, wasn't read as its owner meant.
import ./branches { Rules }
import ./support
import ./tree { Tree }

pub type Warning = wrong_scale | no_supports | missing_comma(label: Text)

pub fn Warning.message(self) -> Text {
  match self {
    :wrong_scale =>
      "its supports seem to run from 0 to 1, so a --min-support above 1 makes them all weak"
    :no_supports => "no branch has a support, so --min-support has no effect; write each one as a "
      + "number right after its closing parenthesis, as in (a,b)95:0.1"
    :missing_comma(label) =>
      "'{label}' is a gene in the map, but it's read as an ancestor's label, "
        + "so a comma may be missing"
  }
}

// Says whether the tree's supports don't suit the --min-support that was given.
pub fn about_supports(genes: Tree, rules: Rules) -> Warning? {
  inner = branches.inner(genes, rules)
  if inner.is_empty() { return none }
  supports = inner.filter_map(branch => support.of_label(genes.nodes[branch].name))
  highest = supports.max() else return :no_supports
  if rules.min_support > 1.0 and highest <= 1.0 { :wrong_scale } else { none }
}

// Says whether a gene seems to have been read as a label. `skipped` has the labels that the map
// lists as genes, and that aren't tips' names.
pub fn about_labels(labels: Set<Text>, skipped: Set<Text>) -> Warning? {
  for label in labels {
    if skipped.has(label) and support.of_label(label) is none { return :missing_comma(label) }
  }

  none
}
