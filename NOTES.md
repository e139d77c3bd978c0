# Notes

## Open questions about the spec
- **May a node have more than two children?** The spec's model is defined for trees that fork in
  two, and guessing at a resolution would invent events. So such a tree is refused. That includes an
  unrooted tree, which is written with three children at the top.
- **Was the gene present in the species tree's root?** We assume only what the genes show. The family
  begins in the lowest branch that covers all of them, and species outside it count no losses.

## Rules that must always hold
1. Every gene ancestor sits at the lowest species ancestor that covers its descendants.
2. No history that explains my trees has fewer duplications, or fewer losses.
3. Each gene that I sampled ends in its own species, once.
4. A gene's line never leaves the species branches.
5. The lines leaving a branch equal those entering, plus duplications, minus losses.
6. Every event is marked in the picture, in the branch where it happened.
7. Input that's wrong is refused with the reason, and my input files are never overwritten.
