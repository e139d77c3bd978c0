# Reviews

## 2027-01-09, at 4b3257d

**No bug found.**

### What I tried
- **The choice of tree:** 6,000 random files of 7 to 11 genes, rooted and not, with large forks and tied
  supports, against an exact search of my own. All four steps of the choice agreed. So did the table's
  totals, its trimmed rows, and the table from feeding `--tree` back in.
- **Odd input:** comments, quotes, lengths and supports as tree builders write them, trees cut short,
  one gene, one species, markup and rare letters in names, and maps that are repeated, reversed, quoted
  or not UTF-8. Each was read as documented, or refused with a reason.
- **Output:** `-o` naming an input directly, by a hard link and through /dev/stdin, a full disk, and a
  failed run over an earlier output. Nothing was overwritten. I looked at whole and trimmed pictures in
  Chromium.
- **Size:** 1,152 shapes of 1,000 genes in 200 species each chose a tree within 0.6 s. With every branch
  weak, 10,000 genes took up to 28 s, four runs at a time, where README.md says about 15. A picture of
  1.9 million events took 6 s and 1.9 GB.
- **Not tried:** whether names in scripts such as Tamil or Chinese fit, since I had no font for them.

### For the owner to decide
These follow README.md or NOTES.md, but could hurt a user.

1. **`--trim` keeps species that have no gene, which the ticket says to leave out.** This is the open
   question in NOTES.md. With species `((A,B)X,(C,D)Y)Z;` and genes `(a,c);` from A and C, it leaves out
   nothing, since B and D each hold a loss. Three families of 16 genes in 8 random species of 200 kept
   20 to 23 species and 77 to 103 rows, and their pictures were still 3,504 to 5,550 pixels wide. The
   ticket's tree that was cut by hand has 15 rows, and is 931 wide.
2. **`--min-support` says nothing when it finds no supports.** Take species `((A,B),(C,D));`, genes a to d
   from A to D, and `--min-support 70`. Then `((a,c)40,(b,d)40);` needs no duplication or loss. But
   `((a,c):0.1[40],(b,d):0.1[40]);`, which is one of the ways that RAxML writes supports, gets 1
   duplication and 4 losses with no warning, since comments are ignored. So do labels like `Node1/40`.
3. **Nor does it when N is above every support.** With the same N, `((a,c)0.99,(b,d)0.99);` gives up both
   well supported branches, and its duplication and 4 losses vanish. README.md warns of this, but the
   run doesn't.
4. **Guesses can pass for evidence.** The table doesn't say that any of its counts rest on a guess. And a
   saved `--tree` loses its guesses when it's read back: `(a,b,c,d);` gives `((a,b)?,(c,d)?)?;`, whose
   own picture marks no guess.

## 2027-01-09, at 3d90217

**No bug found.** I looked where the review above didn't. Its four points are still open.

### What I tried
- **Larger families, written in different ways:** 3,000 simulated families of 12 to 319 genes, with weak
  branches and large forks. I wrote each in four ways, with another root, order of children and extra
  parentheses. With `--unrooted`, all four got the same counts and kept the same weak branches. Feeding
  `--tree` back in kept the tree. Raising N, or freeing the root, never cost more.
- **Text that resembles something else:** supports such as `1e-400`, `1e400` and `40/NA`, odd branch
  lengths, nested and unclosed comments, no-break spaces, and a map's cell with a line break in it.
  Names with `]]>`, U+FFFF or a change of direction still gave well-formed SVG.
- **Files:** piping the program into itself, one pipe for two inputs, an input replaced during a run, and
  `-o` as a link, a loop of links, a folder, or a descriptor that appends to an input.
- **Names as Chromium lays them out,** with and without `--trim`: Vietnamese, Cyrillic, Hebrew, Arabic,
  stacked accents, symbols and emoji all fit. A run of 16 keycap emoji didn't, which is within README.md's
  limit on other scripts. I had no font for Tamil or Chinese either.
- **Size:** 162 shapes of up to 3,000 genes in 1,000 or 3,000 species each chose a tree within 7 s. A map
  of 5 million lines took 0.6 s. For 10,000 genes, see point 8.

### For the owner to decide
Points 5 to 7 follow README.md, but give misleading counts with no warning. In each, the species are
`((A,B),(C,D));` and genes a to d come from A to D, unless it says otherwise.

5. **A tree that says it's unrooted is read as rooted.** `[&U]` is the usual mark for that, but it's a
   comment, so it's ignored. Genes `[&U](a,(b,(c,d)));` get 1 duplication and 3 losses, and none with
   `--unrooted`. The species tree `[&U](A,(B,(C,D)));` is accepted too, though it has to be rooted, and
   gives genes `((a,b),(c,d));` 1 duplication and 3 losses.
6. **A blank species in a spreadsheet takes the next column.** Take a map with the columns gene, species
   and best hit, and the row `a<tab><tab>C`. Gene a is put in C, and `((a,b),(c,d));` gets 1 duplication
   and 3 losses. Without the third column, that row is refused.
7. **A missing comma can turn a gene into a loss.** In `((a,b)c,d);`, c is an ancestor's label, so it's
   dropped, and its line in the map is skipped. The table shows a loss in C. That's valid Newick, but
   the run doesn't say that a gene in the map is an ancestor's label.
8. **README.md's "about 15 seconds" for 10,000 genes, all weak, is too low with many species.** I used a
   random gene tree and a random species tree, with `--unrooted --min-support 70 --tree`. One run at a
   time, it took 22 s in 200 or 2,000 species, and 71 s in 10,000. The slowest shape took 83 s, four runs
   at a time. With 70% of the branches weak, 10,000 species took under a second.
