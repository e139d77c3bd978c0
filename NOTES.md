# Notes

## Open questions about the spec
- **Does a tab at the start or end of a map's line make it a line with tabs?** We take it that it
  does, since that's how a spreadsheet writes an empty cell. So `h1 Human` and then a tab is a gene
  with no species, and is refused. Such a tab used to be ignored.
- **Can a support value have a sign?** We allow one only in an exponent, so `-1` is shown as a name.

## Rules that must always hold
1. Every gene ancestor sits at the lowest species ancestor that covers its descendants.
2. No history that explains my trees has fewer duplications, or fewer losses.
3. Each gene that I sampled ends in its own species, once.
4. A gene's line never leaves the species branches.
5. The lines leaving a branch equal those entering, plus duplications, minus losses.
6. Every event is marked in the picture, in the branch where it happened.
7. Input that's wrong is refused with the reason, and my input files are never overwritten.
8. Following the solid lines gives back my gene tree.
9. Lines never cross within a branch, and no other order of the copies has fewer solid lines cross.
10. Every name that's shown fits in the picture, clear of the branches and the other names.
11. Each gene ends in the species that the map gives it, whether either file spells that species with
    underscores or with spaces.
12. The labels of species ancestors, and parentheses around a single child, never change a count.

## Other rules that a user would notice
- Species are drawn in the order in which they're written. Only gene lines are reordered, and a tie
  keeps the gene tree's order.
- The family begins in the lowest branch that covers its genes, and species outside it count no losses.
- Parentheses around a single child add no branch. A species ancestor with no name takes the nearest
  name from those that hold it alone. An ancestor that has a name keeps it, and so does a tip.
- The final semicolon is optional, and a second tree in a file is refused.
- A name can't have a control character in it. One with spaces needs quotes in Newick, and a gene
  that has one needs a tab after it in the map. Spaces at the ends of a name are dropped, even in
  quotes.
- A map may repeat a line, but may not give a gene in the tree two species.
- On a map's line with tabs, the gene and its species are the first two columns that aren't blank. A
  column of underscores isn't blank. With no tab, all that follows the gene is the species.
- A map's line ends in LF, CRLF or CR, and each counts as one line in a message. A line with a gene
  and no species is refused, even if the gene isn't in the tree.
- Room for a name is worked out for Helvetica or Arial, which the picture asks the viewer to use.
  Letters other than the common Latin, Greek and Cyrillic ones get extra room.
- In a species' name an underscore is a space, even in quotes, so it's dropped at the ends too. Two
  tips that are then alike are refused, and so is a tip whose name is only underscores.
- Gene names are matched and shown as written, though a viewer shows a run of spaces as one. The
  labels of gene ancestors aren't shown.
- A species ancestor's label is a support value, and no name, if it has only digits, dots and slashes.
  So is one number or several joined by slashes, where each may have an exponent and then a `%`. A
  number is digits with at most one dot.
- The table and the hover text call an ancestor with no name "ancestor of A and B", after the first
  species on each side. One whose name is also another branch's there is "NAME (ancestor of A and B)",
  though it's still drawn as NAME. A tip's name never changes.
- Both copies from a duplication get new colors, unless it's in a living species. There are ten
  colors, so a large family repeats them.
- A branch that no line enters is thin and pale.
- If `-o` names an input, the command exits with 2. A run that fails leaves an earlier output alone.
