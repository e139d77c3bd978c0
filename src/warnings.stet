// Finds signs that a gene file, though it's valid, wasn't read as its owner meant.
import ./branches { Branches }
import ./gene_file { GeneFile }

pub type Warning = wrong_scale | no_supports | missing_comma(label: Text)

pub fn Warning.message(self) -> Text {
  match self {
    :wrong_scale =>
      "its supports seem to run from 0 to 1, so a --min-support above 1 makes them all weak"
    :no_supports => "no branch has a support, so --min-support has no effect; write each one as a "
      + "number right after its closing parenthesis, as in (a,b)95:0.1"
    :missing_comma(label) =>
      "'{label}' is a gene in the map, but it's read as an ancestor's label, "
        + "so a comma may be missing"
  }
}

// Says whether the tree's supports don't suit --min-support, if that was given.
pub fn about_supports(branches: Branches) -> Warning? {
  minimum = try branches.rules.min_support
  inner = branches.inner()
  if inner.is_empty() { return none }
  supports = inner.filter_map(branch => branches.file.supports[branch]?.value)
  highest = supports.max() else return :no_supports
  if minimum > 1.0 and highest <= 1.0 { :wrong_scale } else { none }
}

// Names the first label that seems to be a gene. That's one that the map lists, and that's neither
// a support nor a tip's name.
pub fn about_labels(file: GeneFile, listed: [Str]) -> Warning? {
  labels = Set.of(file.other_labels.map(label => label[..]))
  in_map = Set.of(listed.filter(gene => labels.has(gene)))
  label = try file.other_labels.first_where(label => in_map.has(label) and not file.tips.has(label))
  :missing_comma(label)
}
