// Finds signs that a gene file, though it's valid, wasn't read as its owner meant.
import ./branches { Rules }
import ./support
import ./tree { Tree }

pub type Warning = wrong_scale | no_supports

pub fn Warning.message(self) -> Text {
  match self {
    :wrong_scale =>
      "its supports seem to run from 0 to 1, so a --min-support above 1 makes them " + "all weak"
    :no_supports => "no branch has a support, so --min-support has no effect; write each one as a "
      + "number right after its closing parenthesis, as in (a,b)95:0.1"
  }
}

// Says whether the tree's supports don't suit the --min-support that was given.
pub fn about_supports(genes: Tree, rules: Rules) -> Warning? {
  inner = branches.inner(genes, rules)
  if inner.is_empty() { return none }
  supports = inner.filter_map(branch => support.of_label(genes.nodes[branch].name))
  highest = supports.max() else return :no_supports
  if rules.min_support > 1.0 and highest <= 1.0 { :wrong_scale } else { none }
}
