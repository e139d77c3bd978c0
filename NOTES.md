# Notes

## Open questions about the spec
None.

## Rules that must always hold
In rules 1 to 12, my gene tree is the rooted tree of pairs that the program chose.

1. Every gene ancestor sits at the lowest species ancestor that covers its descendants.
2. No history that explains my trees has fewer duplications, or fewer losses.
3. Each gene that I sampled ends in its own species, once.
4. A gene's line never leaves the species branches.
5. The lines leaving a branch equal those entering, plus duplications, minus losses.
6. Every event is marked in the picture, in the branch where it happened.
7. Input that's wrong is refused with the reason, and my input files are never overwritten.
8. Following the solid lines gives back my gene tree.
9. Lines never cross within a branch, and no other order of the copies has fewer solid lines cross.
10. Every name that's shown fits in the picture, clear of the branches and the other names.
11. Each gene ends in the species that the map gives it, whether either file spells that species with
    underscores or with spaces.
12. The labels of species ancestors, and parentheses around a single child, never change a count. A
    support written on such parentheses counts as its branch's, so it can make that branch weak.
13. The chosen tree has each of my genes once, and every branch of my file that isn't weak.
14. No allowed tree needs fewer duplications plus losses, and a tree of pairs that's already among the
    best by that count, and then by duplications, is left as I wrote it.
15. The picture, the table and `--tree` all show the same tree.
16. With `--trim`, every species that has one of my genes is still shown, with all of its genes.
17. With `--trim`, the picture and the table show the same branches.
18. A gene tree marked `[&U]` gets the same output as it does unmarked with `--unrooted`.
19. I'm warned in just the cases that README.md lists, and a warning never changes my output.
20. In a map that fills three columns or more, a gene's species never comes from beyond the column
    after it.

## Other rules that a user would notice
- Species are drawn in the order in which they're written. Only gene lines are reordered, and a tie
  keeps the chosen tree's order, as `--tree` writes it.
- The family begins in the lowest branch that covers its genes, and species outside it count no losses.
- Parentheses around a single child add no branch. A species ancestor with no name takes the nearest
  name from those that hold it alone. An ancestor that has a name keeps it, and so does a tip.
- The final semicolon is optional, and a second tree in a file is refused.
- The mark `[&U]` has to be a whole comment, so `[&U ]` and `[&U,x]` aren't marks. Comments don't nest,
  so nor is `[x [&U]`. A tree with both `[&U]` and `[&R]` is unrooted.
- A name can't have a control character in it. One with spaces needs quotes in Newick, and a gene
  that has one needs a tab after it in the map. Spaces at the ends of a name are dropped, even in
  quotes.
- A map may repeat a line, but may not give a gene in the tree two species.
- On a map's line with tabs, the gene is the first column that isn't blank. A column of underscores
  isn't blank. With no tab, all that follows the gene is the species, in any map. A tab at either end of
  a line counts, so `h1 Human` and then a tab is a gene with no species.
- A heading, a `#` comment or another gene's line can be the one that fills three columns. Every line
  for a gene in the tree then needs its species in the next column, even if another line gives it, or
  the gene's name begins with `#`.
- A map's line ends in LF, CRLF or CR, and each counts as one line in a message. A line with a gene
  and no species is refused, even if the gene isn't in the tree.
- Room for a name is worked out for Helvetica or Arial, which the picture asks the viewer to use.
  Letters other than the common Latin, Greek and Cyrillic ones get extra room.
- In a species' name an underscore is a space, even in quotes, so it's dropped at the ends too. Two
  tips that are then alike are refused, and so is a tip whose name is only underscores.
- Gene names are matched and shown as written, though a viewer shows a run of spaces as one. The
  labels of gene ancestors aren't drawn, and `--tree` writes only those that are supports.
- A species ancestor's label is a support value, and no name, if it has only digits, dots and slashes.
  So is one number or several joined by slashes, where each may have an exponent and then a `%`. A
  number is digits with at most one dot. Only an exponent may have a sign, so `-1` is a name.
- The N of `--min-support` is written like one such number, so `70%` is 70 and `+70` is refused.
  Supports are compared as 64-bit floats, which keep about 15 digits.
- A gene ancestor's label such as `95/`, `/95` or `1.2.3` gives no support, so its branch is never weak.
- A gene tree's top fork is its outermost one with two or more children, so `((a,b,c));` is unrooted.
- If one branch has several labels, the first with the lowest support is the one that `--tree` writes,
  and that gives the branch its place among equal supports.
- In an unrooted tree, the other side of a tip's branch is that same branch. So it's in the file, has
  no support and is never weak.
- A warning about supports goes by each branch's one support. So the root's label doesn't count, nor
  does one on a tip's branch, nor a higher one on the same branch.
- `--min-support 0` makes no branch weak, but still gets the warning if no branch has a support.
- Any label can get the warning about a comma, even the root's or a single child's. For that, a map's
  heading or `#` line lists a gene like any other line, and its species isn't checked. That warning comes
  after any about supports.
- Warnings come after the output has been written, so a run whose output is lost or cut off gives none.
- `--tree` quotes a name that has a space or one of `()[]':;,` in it. An underscore needs no quotes.
- The legend's counts of duplications and speciations include the guessed ones.
- The table and the hover text call an ancestor with no name "ancestor of A and B", after the first
  species on each side. One whose name is also another branch's there is "NAME (ancestor of A and B)",
  though it's still drawn as NAME. A tip's name never changes.
- Both copies from a duplication get new colors, unless it's in a living species. There are ten
  colors, so a large family repeats them.
- A branch that no line enters is thin and pale. Those are the branches that `--trim` leaves out.
- An ancestor that `--trim` keeps only for its losses is still drawn as an ancestor. Its name, if it
  has one, is above it, and it isn't stretched to line up with the living species.
- If `-o` names an input, the command exits with 2. A run that fails leaves an earlier output alone.
