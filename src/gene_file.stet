// What the gene file says, before any tree has been chosen from it.
import ./support { Support }
import ./tree { Tree }

pub data GeneFile {
  // A fork of three or more is held as pairs in its written order, which fillers join together.
  tree: Tree,
  is_filler: List<Bool>,

  supports: List<Support?>,  // For the branch above each node. The root and the tips have none.
  tips: Map<Text, Size>,     // Each gene's node, by its name.
  other_labels: List<Text>,  // The labels after a parenthesis that aren't supports, in order.
  is_marked_unrooted: Bool,
} where is_filler.size == tree.size() and supports.size == tree.size()
