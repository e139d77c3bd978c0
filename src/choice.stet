// Chooses the best rooted tree of pairs that the gene file allows.
import ./branches { Branches }
import ./family { Family }
import ./skeleton { Skeleton }

// Returns the family with the chosen tree in place of the file's.
pub fn choose(take file: Family) -> Family {
  if not file.genes.nodes.any(node => node.is_guessed) { return file }

  written = Branches(file)
  written.label(Skeleton(file, written.required()).resolve())
    else panic("the chosen tree has each gene once, and every required branch")
}
