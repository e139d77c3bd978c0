# genetrees

Draws a gene's family tree as thin lines inside the thick branches of a species tree, and infers
where copies arose and where they were lost.

![A gene family inside a tree of seven vertebrates](examples/picture.svg)

## Running it

    stet build -o tmp/genetrees
    tmp/genetrees examples/species.nwk examples/genes.nwk examples/map.tsv -o tmp/picture.svg
    tmp/genetrees examples/species.nwk examples/genes.nwk examples/map.tsv --table

It takes three files, and prints the SVG unless `-o` names a file. With `--table` it writes
tab-separated counts instead: the lines entering each branch, its duplications, its losses, and the
lines leaving it. If an ancestor has the same name as another branch, the table and the hover text
call it `NAME (ancestor of A and B)`.

- **The species tree and the gene tree** are in Newick format. Each has to be rooted, fork only in
  two, and give each tip a different name. Branch lengths and `[comments]` are ignored.
- **The map** has a line for each gene: its name, a tab or spaces, and its species. Genes that aren't
  in the tree are skipped. So is a line that begins with `#`, unless it lists a gene whose name does.
  It may come from a spreadsheet that's saved with tabs: the first two columns that aren't blank are
  read, and the rest are ignored.
- **Names** have to be spelled as in the trees, except that in a species' name an underscore is a
  space. So `Homo_sapiens` matches `Homo sapiens`.
- **Parentheses around a single child** add no branch. They name a species ancestor that has no name
  of its own, so `((A,B))Mammals` is drawn as `(A,B)Mammals`.
- **Support values** on species ancestors, such as `95%`, `1e-05` or `0.9/87`, aren't shown. Nor is an
  id such as `314146`, since it can't be told from one. To show an id, begin it with a letter.

It exits with 1 for a mistake in a file, 2 for a wrong command line or a file that it can't read, and
3 if it can't write the output. Time and memory grow with the number of events, and 200,000 of them
take about a second.

## Reading the picture

Time runs from left to right, and not to scale. A square is a duplication, a ring is a speciation,
and a dot is a sampled gene. A lost copy is a dashed line that ends in a cross, in the branch that
lost it. A gene that exists but wasn't sampled looks like a loss too. Hover over a branch to see its
counts.

Lines never cross within a branch. At a fork every line goes both ways, so some have to cross. The
copies of each duplication are put in the order that makes the fewest solid lines cross.

## What's proved

These hold for every pair of trees, in a model with duplications and losses but no transfers:

- Each gene ancestor is placed at the lowest species ancestor that covers its descendants.
- No other way of placing the gene ancestors needs fewer duplications, or fewer losses.
- The history's events form one tree. Without its lost lines that is the gene tree that was given,
  though the two children of an ancestor may change places.
- The history has each sampled gene once, in its own species. A duplication's lines stay in its
  branch, and a speciation's go into the two branches below it.
- The lines leaving each branch equal those entering, plus duplications, minus losses. The family's
  first copy counts as entering the branch where it begins.
- The position worked out for each event is inside the branch where it happened.
- The route worked out for each line joins its two events, and stays inside its branch's outline all
  the way, through a fork's curve too. Each branch's outline joins its parent's.

The proofs begin after the files are read, and stop at the counts and coordinates, before those are
written as text. They say what's true of a run that finishes, and not that every run does.

That a tree is well formed, and that each gene has a living species, is checked on every run.

## What's only tested

- Reading the files, refusing wrong ones, and never overwriting one.
- That each gene gets the species that the map gives it, however either file spells that species.
- What each ancestor is called, and that labels and parentheses around a single child never change a
  count. test/labels.py compares short labels, and random trees, with a plain model.
- That branches don't overlap, and nor do marks.
- Writing the SVG and the table. test/picture.py reads random pictures back, and checks that:
  - every line stays inside its branch, and the solid ones form the gene tree;
  - every event has the right mark, and each gene ends level with its name, in its own species;
  - no two lines meet within a branch, apart from at a mark that they share;
  - turning over any one duplication saves no crossing, and in small families nor does turning over
    several;
  - the table, the legend and each branch's counts agree with what's drawn.
- That every name is inside the picture, and clear of the branches and the other names.
  test/names.py measures common Latin, Greek and Cyrillic letters by Arial's widths. It measures
  rarer ones, and Armenian, Georgian, Hebrew, Arabic, Coptic and Lao, by DejaVu Sans's. A name in
  another script, or in a wider font, may not fit.
