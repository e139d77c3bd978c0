# Notes

## Open questions about the spec
None.

## Rules that must always hold
In rules 1 to 11, my gene tree is the rooted tree of pairs that the program chose.

1. Every gene ancestor sits at the lowest species ancestor that covers its descendants.
2. No history that explains my trees has fewer duplications, or fewer losses.
3. Each gene that I sampled ends once, in the species that the map gives it, whether either file spells
   that species with underscores or with spaces. In a map that fills three columns or more, that species
   never comes from beyond the column after the gene.
4. A gene's line never leaves the species branches.
5. The lines leaving a branch equal those entering, plus duplications, minus losses.
6. Every event is marked in the picture, in the branch where it happened.
7. Input that's wrong is refused with the reason, and my input files are never overwritten.
8. Following the solid lines gives back my gene tree.
9. Lines never cross within a branch, and no other order of the copies has fewer solid lines cross.
10. Every name that's shown fits in the picture, clear of the branches and the other names.
11. The labels of species ancestors, and parentheses around a single child, never change a count. A
    support written on such parentheses counts as its branch's, so it can make that branch weak.
12. The chosen tree has each of my genes once, and every branch of my file that isn't weak.
13. No allowed tree needs fewer duplications plus losses, and a tree of pairs that's already among the
    best by that count, and then by duplications, is left as I wrote it.
14. The picture, the table and `--tree` all show the same tree.
15. With `--trim`, the picture and the table show the same branches, and every species that has one of my
    genes is still shown, with all of its genes.
16. A gene tree marked `[&U]` gets the same output as it does unmarked with `--unrooted`.
17. I'm warned in just the cases that README.md lists, and a warning never changes my output.

## Other rules that a user would notice

### Trees and names
- The final semicolon is optional, and a second tree in a file is refused.
- The mark `[&U]` has to be a whole comment, so `[&U ]` and `[&U,x]` aren't marks. Comments don't nest,
  so nor is `[x [&U]`. A tree with both `[&U]` and `[&R]` is unrooted.
- A gene tree's top fork is its outermost one with two or more children, so `((a,b,c));` is unrooted.
- Of several parentheses that hold an unnamed species ancestor alone, the nearest with a name names it.
- A name can't have a control character in it. Spaces at its ends are dropped, even in quotes. It needs
  quotes if it has a space or one of `()[]':;,` in it, and `--tree` quotes just those names.
- In a species' name an underscore is a space even in quotes, so it's dropped at the ends too. Two tips
  that are then alike are refused, and so is a tip whose name is only underscores.

### Supports
- A number is digits with at most one dot, and may have an exponent and then a `%`. Only an exponent may
  have a sign. The N of `--min-support` is one such number, so `70%` is 70 and `+70` is refused. Numbers
  are compared as 64-bit floats, which keep about 15 digits.
- A support is one number, or several joined by slashes. Any other label of only digits, dots and
  slashes, such as `95/`, `/95` or `1.2.3`, gives a gene branch no support, and a species ancestor no
  name. `-1` is a name.
- A branch has at most one support, which is the first of its lowest labels. That one alone decides
  whether it's weak, gives it its place among equal supports, counts for the warnings, and is written by
  `--tree`. The root and a tip's branch have none. In an unrooted tree, the other side of a tip's branch
  is that same branch, so it's in the file and has no support.

### The map
- A line ends in LF, CRLF or CR, and each counts as one line in a message.
- On a line with tabs, the gene is the first column that isn't blank, and a column of underscores isn't
  blank. With no tab, all that follows the first word is the species, in any map, so a gene with a space
  in its name needs a tab after it. A tab at either end counts, so `h1 Human` and then a tab is a gene
  with no species.
- A line may be repeated, but a gene in the tree may not have two species. A line with a gene and no
  species is refused, even if the gene isn't in the tree, unless it begins with `#`.
- A heading, a `#` line and another gene's line can each fill three columns, or list a gene for the
  warning about a comma, and their species aren't checked. Once three columns are filled, every line for
  a gene in the tree needs its species in the next column, even if another line gives it, or the gene's
  name begins with `#`.

### The picture and the table
- Species are drawn in the order in which they're written. Only gene lines are reordered, and a tie
  keeps the chosen tree's order, as `--tree` writes it.
- Gene names are shown as written, though a viewer shows a run of spaces as one. The labels of gene
  ancestors aren't drawn.
- Room for a name is worked out for Helvetica or Arial, which the picture asks the viewer to use.
  Letters other than the common Latin, Greek and Cyrillic ones get extra room.
- "Ancestor of A and B" names the first species on each side. An ancestor that's told apart in that way
  is still drawn by its own name, and a tip's name never changes.
- Both copies from a duplication get new colors, unless it's in a living species. There are ten
  colors, so a large family repeats them.
- The legend's counts of duplications and speciations include the guessed ones.
- An ancestor that `--trim` keeps only for its losses is still drawn as an ancestor. Its name, if it
  has one, is above it, and it isn't stretched to line up with the living species.

### Warnings and failures
- `--min-support 0` makes no branch weak, but still gets the warning if no branch has a support.
- Any label can get the warning about a comma, even the root's or a single child's. That warning comes
  after any about supports.
- Warnings come after the output has been written, so a run whose output is lost or cut off gives none.
- If `-o` names an input, the command exits with 2. A run that fails leaves an earlier output alone.
