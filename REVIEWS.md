# Reviews

## 2027-01-09, at 4b3257d

**No bug found.**

### What I tried
- **The choice of tree:** 6,000 random files of 7 to 11 genes, rooted and not, with large forks and tied
  supports, against an exact search of my own. All four steps of the choice agreed. So did the table's
  totals, its trimmed rows, and the table from feeding `--tree` back in.
- **Odd input:** comments, quotes, lengths and supports as tree builders write them, trees cut short,
  one gene, one species, markup and rare letters in names, and maps that are repeated, reversed, quoted
  or not UTF-8. Each was read as documented, or refused with a reason.
- **Output:** `-o` naming an input directly, by a hard link and through /dev/stdin, a full disk, and a
  failed run over an earlier output. Nothing was overwritten. I looked at whole and trimmed pictures in
  Chromium.
- **Size:** 1,152 shapes of 1,000 genes in 200 species each chose a tree within 0.6 s. With every branch
  weak, 10,000 genes took up to 28 s, four runs at a time, where README.md says about 15. A picture of
  1.9 million events took 6 s and 1.9 GB.
- **Not tried:** whether names in scripts such as Tamil or Chinese fit, since I had no font for them.

### For the owner to decide
These follow README.md or NOTES.md, but could hurt a user.

1. **`--trim` keeps species that have no gene, which the ticket says to leave out.** This is the open
   question in NOTES.md. With species `((A,B)X,(C,D)Y)Z;` and genes `(a,c);` from A and C, it leaves out
   nothing, since B and D each hold a loss. Three families of 16 genes in 8 random species of 200 kept
   20 to 23 species and 77 to 103 rows, and their pictures were still 3,504 to 5,550 pixels wide. The
   ticket's tree that was cut by hand has 15 rows, and is 931 wide.
2. **`--min-support` says nothing when it finds no supports.** Take species `((A,B),(C,D));`, genes a to d
   from A to D, and `--min-support 70`. Then `((a,c)40,(b,d)40);` needs no duplication or loss. But
   `((a,c):0.1[40],(b,d):0.1[40]);`, which is one of the ways that RAxML writes supports, gets 1
   duplication and 4 losses with no warning, since comments are ignored. So do labels like `Node1/40`.
3. **Nor does it when N is above every support.** With the same N, `((a,c)0.99,(b,d)0.99);` gives up both
   well supported branches, and its duplication and 4 losses vanish. README.md warns of this, but the
   run doesn't.
4. **Guesses can pass for evidence.** The table doesn't say that any of its counts rest on a guess. And a
   saved `--tree` loses its guesses when it's read back: `(a,b,c,d);` gives `((a,b)?,(c,d)?)?;`, whose
   own picture marks no guess.
