// A gene family: the species tree, the gene tree that was chosen, and where each gene came from.
import ./tree { Tree }

// Whether the gene file has the branch above a node, and if so its support as it's written there.
pub type Evidence = in_file(support: Text?) | guessed

// `homes` and `evidence` have an item for each gene node. A tip's home is a tip of the species
// tree, and an ancestor's is none.
pub data Family { species: Tree, genes: Tree, homes: List<Size?>, evidence: List<Evidence> }
  where homes.size == genes.size(),
    evidence.size == genes.size(),
    every gene in 0..homes.size {
      match homes[gene] {
        some(home) => genes.is_tip(gene) and home < species.size() and species.is_tip(home)
        none => not genes.is_tip(gene)
      }
    }
