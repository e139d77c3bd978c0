# Notes

## Open questions about the spec
- **May a node have more than two children?** The spec's model is defined for trees that fork in
  two, and guessing at a resolution would invent events. So such a tree is refused. That includes an
  unrooted tree, which is written with three children at the top.
- **Was the gene present in the species tree's root?** We assume only what the genes show. The family
  begins in the lowest branch that covers all of them, and species outside it count no losses.
- **Is an underscore the same as a space?** In Newick it is, outside quotes. We match names exactly,
  so a map's `Homo sapiens` is refused for a tree's `Homo_sapiens`. A tree with both has two species,
  which are shown with the same name.
- **Should an only child keep its parent's name?** Trees cut from a taxonomy have many of them. We
  drop the parent, so `((A,B))Mammals` shows no name. It adds no branch and no event.
- **Which labels of species ancestors are names?** Ids such as `314146` are hidden as support values,
  while `95%` and `1e-05` are shown. Two ancestors with one label get rows with one name in the table.
- **Should the map be more forgiving?** We refuse a third column, a gene with no species even if it
  isn't in the tree, and lines that end in CR alone. For CR, the message doesn't name the cause.

## Rules that must always hold
1. Every gene ancestor sits at the lowest species ancestor that covers its descendants.
2. No history that explains my trees has fewer duplications, or fewer losses.
3. Each gene that I sampled ends in its own species, once.
4. A gene's line never leaves the species branches.
5. The lines leaving a branch equal those entering, plus duplications, minus losses.
6. Every event is marked in the picture, in the branch where it happened.
7. Input that's wrong is refused with the reason, and my input files are never overwritten.
8. Following the solid lines gives back my gene tree.
9. Lines never cross within a branch, and no other order of the copies has fewer solid lines cross.
10. Every name that's shown fits in the picture, clear of the branches and the other names.

## Other rules that a user would notice
- Species are drawn in the order in which they're written. Only gene lines are reordered, and a tie
  keeps the gene tree's order.
- Parentheses around a single child are dropped, with their label. The final semicolon is optional,
  and a second tree in a file is refused.
- A name can't have a control character in it. One with spaces needs quotes in Newick, and a gene
  that has one needs a tab after it in the map. Spaces at the ends of a name are dropped, even in
  quotes.
- A map may repeat a line, but may not give a gene in the tree two species.
- Room for a name is worked out for Helvetica or Arial, which the picture asks the viewer to use.
  Letters other than the common Latin, Greek and Cyrillic ones get extra room.
- Underscores in a species' name are shown as spaces. Gene names are shown as written, though a
  viewer shows a run of spaces as one. The labels of gene ancestors aren't shown.
- A species ancestor's label that has only digits, dots and slashes is taken for a support value, and
  isn't shown. The table calls an ancestor with no name "ancestor of A and B".
- Both copies from a duplication get new colors, unless it's in a living species. There are ten
  colors, so a large family repeats them.
- A branch that no line enters is thin and pale.
- If `-o` names an input, the command exits with 2. A run that fails leaves an earlier output alone.
