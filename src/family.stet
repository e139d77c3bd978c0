// A gene family: both trees, and the species that each sampled gene came from.
import ./tree { Tree }

// `homes` has an item for each gene node. A tip's is a tip of the species tree, and an ancestor's
// is none.
pub data Family { species: Tree, genes: Tree, homes: List<Size?> }
  where homes.size == genes.size(),
    every gene in 0..homes.size {
      match homes[gene] {
        some(home) => genes.is_tip(gene) and home < species.size() and species.is_tip(home)
        none => not genes.is_tip(gene)
      }
    }
