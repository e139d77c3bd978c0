# genetrees

The history of a gene often disagrees with the history of the species that carry it, because copies of
the gene arose and were lost along the way. You give genetrees both trees, and say which species each
gene came from. It finds the fewest duplications and losses that explain them, and draws the gene tree
as thin lines inside the thick branches of the species tree.

![A gene family inside a tree of seven vertebrates](examples/picture.svg)

It's proved that the duplications and losses are the fewest for the gene tree that's drawn, that each
gene ends in its own species, and that no line leaves its branch. Reading your files, choosing a tree
when the gene file leaves a choice, and writing the output are only tested. The last two sections have
the details.

## Reading the picture

Time runs from left to right, and isn't to scale. Each thick branch is a species or an ancestor of
several, and each thin line is one copy of the gene.

- A triangle is the family's first copy.
- A square is a duplication, where one copy became two.
- A ring is a speciation, where a species split and both of its descendants got the copy.
- A dot is a gene that you sampled.
- A dashed line that ends in a cross is a lost copy, in the branch that lost it. A gene that exists but
  wasn't sampled looks like a loss too.
- A yellow square or ring with a question mark is a guess. It's an ancestor that your gene file doesn't
  have, and that the program chose to fit the species. The legend counts these.

Hover over a branch to see its counts. A branch that no line enters is thin and pale.

Lines never cross within a branch. At a fork every line goes both ways, so some have to cross. The
copies of each duplication are put in the order that makes the fewest solid lines cross.

## A first run

Build the program from the top of this project, with `stet build -o tmp/genetrees`. It takes three
files: the species tree, the gene tree, and a map that gives each gene's species. Both trees are in
Newick format, where parentheses hold an ancestor's children, and its name may follow them. These
commands write a small family, save its picture and print its table.

```sh
cd tmp
echo '((Human,Mouse)Mammals,Chicken)Amniotes;' > species.nwk
echo '(((h1,m1),h2),c1);' > genes.nwk
cat > map.txt <<END
h1 Human
h2 Human
m1 Mouse
c1 Chicken
END
./genetrees species.nwk genes.nwk map.txt -o picture.svg
./genetrees species.nwk genes.nwk map.txt --table
```

You can open tmp/picture.svg in a browser. The table has tabs between its columns.

```tsv
branch	entering	duplications	losses	leaving
Human	2	0	0	2
Mouse	2	0	1	1
Mammals	1	1	0	2
Chicken	1	0	0	1
Amniotes	1	0	0	1
```

Each row counts the lines that enter a branch, its duplications, its losses and the lines that leave it.
Here the gene was duplicated in the ancestor of the mammals, so two copies enter both Human and Mouse.
The human kept both, and the mouse lost one. The files for the picture at the top are in examples/.

## Options

The program prints the picture as SVG, unless an option says otherwise.

- `-o FILE` saves the output instead of printing it.
- `--table` writes the table instead of the picture.
- `--tree` writes the gene tree that was chosen instead of the picture. It can't be used with `--table`.
- `--trim` shows only the branches that the family's lines enter.
- `--unrooted` lets the program choose the gene tree's root.
- `--min-support N` lets it give up gene branches whose support is below N.

It exits with 1 for a mistake in a file, 2 for a wrong command line or a file that it can't read, and
3 if it can't write the output. Time and memory grow with the number of events, and 200,000 of them
take about a second.

## Writing the three files

- **The species tree and the gene tree** are in Newick format. Each has to give each tip a different
  name. The species tree has to be rooted, and fork only in two. Branch lengths and `[comments]` are
  ignored, apart from the mark `[&U]`.
- **`[&U]` or `[&u]`** before a tree's first parenthesis or name marks it as unrooted. Spaces and other
  comments may come before or after it. A gene tree with the mark is read as with `--unrooted`, and a
  species tree with it is refused. Anywhere else it's an ordinary comment, and `[&R]` changes nothing.
- **The map** has a line for each gene: its name, a tab or spaces, and its species. Genes that aren't
  in the tree are skipped. So is a line that begins with `#`, unless it lists a gene whose name does.
  It may come from a spreadsheet that's saved with tabs: the first two columns that aren't blank are
  read, and the rest are ignored.
- **If any line of the map fills three columns or more,** each gene in the tree has to have its species
  in the very next column, or the map is refused with the line. Any other map may be lined up with
  several tabs. So a blank species can't be seen in a map where no line fills three columns: there,
  `a<tab><tab>C` puts a in C.
- **Names** have to be spelled as in the trees, except that in a species' name an underscore is a
  space. So `Homo_sapiens` matches `Homo sapiens`.
- **Parentheses around a single child** add no branch. They name a species ancestor that has no name
  of its own, so `((A,B))Mammals` is drawn as `(A,B)Mammals`.
- **Support values** on species ancestors, such as `95%`, `1e-05` or `0.9/87`, aren't shown. Nor is an
  id such as `314146`, since it can't be told from one. To show an id, begin it with a letter.
- **An ancestor with no name** is called `ancestor of A and B` in the table and the hover text. One that
  has the same name as another branch is called `NAME (ancestor of A and B)`.

## Trimming the picture and the table

`--trim` keeps just the branches that the family's lines enter, and closes up the picture around them.
Those are the branches that lead from where the family begins to each of your genes, and the branches in
which a copy was lost. If a whole group of species lost the gene, only the group's top branch stays, and
ends at the loss. So every loss is still marked and counted, and a scattered family shows more branches
than it would in a tree cut down by hand.

What stays has the same order, names, rows and hover text as without `--trim`. The option doesn't
change which gene tree is chosen, and has no effect with `--tree`. All three files are still checked in
full.

## Gene trees from a tree builder

A gene tree may be unrooted, and have support values and forks of three or more. The program chooses
a rooted tree of pairs that has every branch of your file that isn't weak.

- **A fork of three or more** may be resolved in any way.
- **The root** may go anywhere if the top fork has three or more children, if the tree is marked
  `[&U]`, or with `--unrooted`. The two sides of a top pair are then one branch.
- **With `--min-support N`,** a branch whose support is below N is weak, and may be given up. A support
  is an ancestor's label that's a number, or several joined by slashes, of which the last counts. If a
  branch has several labels, the lowest counts. A tip's branch, or one with no support, is never weak.

It chooses the fewest duplications plus losses, and then the fewest duplications. Among the trees that
are left, it keeps the best supported weak branch if it can, then the next, and then the written root.

An ancestor is **guessed** if the branch above it isn't in your file. So is the root of an unrooted
tree, unless it's the written one. `--tree` writes the chosen tree as one line of Newick, with `?` for
each guess and the other branches' supports.

Bear in mind that:

- **A guess is one of possibly several that are equally good.** You get the same one on every run, but
  that's no evidence for it.
- **The table doesn't show which counts rest on a guess.** Look at the picture or at `--tree` for that.
- **A saved `--tree` loses its guesses when it's read back.** Each `?` is then an ordinary label, so its
  branch counts as one that's in your file, and nothing marks it as a guess.
- **Fitting the gene tree to the species tree can hide real events.** A real duplication or loss
  disappears if another root, or giving up a weak branch, explains the genes without it.
- **N has to be on the file's own scale.** Nothing is rescaled, so `80/95%` is 95. If your supports run
  from 0 to 1, write `0.7`, since `70` would make them all weak. That mistake gets a warning, but
  `0.7` for supports that run to 100 doesn't.

Choosing for 1,000 genes in 200 species takes under a second, even if every branch is weak. Far larger
families can be slow. For 10,000 genes whose branches are all weak, it takes 12 to 23 seconds in 200
species, and 44 to 69 seconds in 10,000. For 100,000 unrooted genes with a third of their branches weak,
it takes from seconds to minutes.

## Warnings

A valid gene file may still not be read as you meant. You're warned in just these cases:

- **N seems to be on the wrong scale.** The N of `--min-support` is above 1, and the tree's branches have
  supports, but none above 1.
- **`--min-support` finds no supports.** The option is given, and no branch has one. Write them as in
  `(a,b)95:0.1`. Supports in comments, as in `(a,b):0.1[95]`, aren't read, and a label such as `Node1/95`
  gives none. There's no warning if all branches are tips' branches, as with two genes, or three
  unrooted.
- **A comma may be missing.** A label after a closing parenthesis is a gene that the map lists, and is
  neither a support nor a tip's name. The warning names the first such label. `((a,b)c,d);` is valid
  Newick, so it's still read with c as a label, which can turn that gene into a loss.

A warning is one line on standard error, with the word `warning` and the gene file's name. Each kind
comes at most once, whether the run writes the picture, the table or the tree. It changes neither the
output nor the exit code. A run that's refused gives only its reason.

## What's proved

These hold for every species tree and chosen gene tree. The model has duplications and losses but no
transfers. A family begins in the lowest branch that covers its genes, so a species outside that branch
never counts as a loss.

- Each gene ancestor is placed at the lowest species ancestor that covers its descendants.
- No other way of placing those ancestors needs fewer duplications, or fewer losses.
- The gene lines form one tree. Without the lost lines it's the chosen gene tree, though the two
  children of an ancestor may change places.
- Each sampled gene appears once, in its own species.
- A duplication's two lines stay in its branch, and a speciation's go into the two branches below it.
- The lines leaving each branch equal those entering, plus duplications, minus losses. The family's
  first copy counts as entering the branch where it begins.
- Each event is placed inside the branch where it happened.
- Each line joins its two events, and stays inside its branch all the way, through a fork's curve too.
  Each branch joins its parent, if the parent is shown.
- `--trim` keeps just the branches that have a sampled gene, a duplication, a speciation or a loss. They
  make one tree, which starts where the family begins. Without `--trim`, every branch is kept.
- An event counts as a guess if it's a guessed ancestor of the chosen tree, and never otherwise.

It's also proved that a run that's refused gives no warning. When a warning is due is only tested.

The proofs cover the counts and the positions that the program works out. **Reading your files, choosing
the best gene tree, and writing the SVG and the table are only tested.** Nor is it proved that every run
finishes.

Every run checks that both trees are well formed, and that each gene has a living species. A run that
has a choice of gene trees also checks that the chosen one has each of your genes once, and every branch
that isn't weak. Working out which branches are weak, and which ancestors are guessed, is only tested.

## What's only tested

- Tests check that the files are read as described here, that wrong ones are refused, and that none is
  ever overwritten.
- test/unrooted.py puts random comments in random files. It checks that a gene tree marked `[&U]` gets
  the same output as with `--unrooted`, and that no other comment changes a run.
- test/warned.py compares random files with a plain model of which runs get a warning, and what it says.
- Random maps check that each gene gets the species that the map gives it, however either file spells
  that species. In a map that fills three columns, it never comes from beyond the column after the gene.
- test/labels.py compares short labels, and random trees, with a plain model of what each ancestor is
  called. It also checks that labels and parentheses around a single child never change a count, unless
  a support makes a gene branch weak.
- test/choice.py checks that the chosen tree is the best one allowed, that a tree of pairs that's among
  the best is left as written, and which ancestors are guessed or have a support. It tries every rooted
  tree for random files of up to 7 genes, and every small change for up to 24. test/large.py has
  families of 1,000 genes and more whose answers are known.
- Random layouts check that branches don't overlap, and nor do marks.
- test/picture.py reads random pictures back, and checks that:
  - every line stays inside its branch, and the solid ones form the gene tree;
  - every event has the right mark, and each gene ends level with its name, in its own species;
  - no two lines meet within a branch, apart from at a mark that they share;
  - turning over any one duplication saves no crossing, and in small families nor does turning over
    several;
  - the table, the legend and each branch's counts agree with what's drawn;
  - the tree that's drawn is the one that `--tree` writes, and just its guesses look like guesses;
  - all of this holds with `--trim` too.
- test/trim.py compares random families with and without `--trim`. It checks that the table and the
  picture are written with the same branches, and that those keep their order, names, rows and hover
  text. Trees that are cut down by hand check that the picture keeps no room for what's gone.
- test/names.py checks that every name is inside the picture, and clear of the branches and the other
  names. It measures common Latin, Greek and Cyrillic letters by Arial's widths. It measures rarer ones,
  and Armenian, Georgian, Hebrew, Arabic, Coptic and Lao, by DejaVu Sans's. A name in another script, or
  in a wider font, may not fit.

`stet prove` checks the proofs, and `stet test --scripts` runs all the tests.
