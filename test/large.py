#!/usr/bin/env python3
"""Runs $PROGRAM on trees that are huge, deep or full of losses, whose answers are known."""
import random

from families import random_tree
from program import Inputs, map_text
from trees import newick


def ladder(tips):
    return "(" * (len(tips) - 1) + tips[0] + "".join(",%s)" % tip for tip in tips[1:])


def balanced(tips):
    half = len(tips) // 2
    return "(%s,%s)" % (balanced(tips[:half]), balanced(tips[half:])) if half else tips[0]


def check(species_tree, gene_tree, homes, duplications, losses, options=(), seconds=60):
    """Returns the inputs, for any further checks."""
    inputs = Inputs(species_tree, gene_tree, map_text(dict(homes), " "))
    rows = inputs.table(*options, seconds=seconds)
    assert sum(counts[1] for _, counts in rows) == duplications
    assert sum(counts[2] for _, counts in rows) == losses

    svg = inputs.output(*options, seconds=seconds)
    assert svg.endswith("</svg>\n")
    in_legend = 2 if "guessed" in svg else 1
    assert svg.count('class="duplication"') == duplications + in_legend
    assert svg.count('class="loss"') == losses + 1
    return inputs


names = ["n%d" % number for number in range(100_000)]
same_names = [(name, name) for name in names]

# Two trees that agree, and are as deep as they can be.
check(ladder(names), ladder(names), same_names, duplications=0, losses=0)

# The same trees, with every ancestor named X by a parent that holds it alone. In the table, each
# then has to be told apart from all the others.
only_children = "((" * (len(names) - 1) + names[0] + "".join(",%s)95%%)X" % tip for tip in names[1:])
inputs = check(only_children, ladder(names), same_names, duplications=0, losses=0)
ancestors = [name for name, _ in inputs.table(seconds=60)[2::2]]
assert ancestors == ["X (ancestor of n0 and %s)" % tip for tip in names[1:]]

# Two copies of a whole balanced tree.
half = names[:50_000]
copies = ["copy" + name for name in half]
check(balanced(half), "(%s,%s)" % (balanced(half), balanced(copies)),
      same_names + list(zip(copies, half)), duplications=1, losses=0)

# One long chain of duplications, in a single species.
check("Only", ladder(names), [(name, "Only") for name in names], duplications=99_999, losses=0)

# Opposite ladders put every gene ancestor at the root. All but the lowest are duplications, and each
# gene loses a copy at every fork above its species, apart from two at that one speciation.
count = 600
depths = [count - 1] + list(range(count - 1, 0, -1))
check(ladder(names[:count]), ladder(names[:count][::-1]), same_names[:count],
      duplications=count - 2, losses=sum(depths) - 2)

# Trimming a huge tree leaves a pair at its far end, or the path between two species that are far
# apart. On that path each fork but the top one has a loss.
for other, losses in [(names[1], 0), (names[-1], len(names) - 2)]:
    inputs = check(ladder(names), "(a,b)", [("a", names[0]), ("b", other)], duplications=0,
                   losses=losses, options=["--trim"])
    drawn = inputs.output("--trim", seconds=60).count("<title>")
    assert drawn == inputs.output("--trim", "--table", seconds=60).count("\n") - 1 == 3 + 2 * losses

# A huge tree that's rooted at the wrong end, and one that's a single fork.
check(ladder(names), ladder(names[::-1]), same_names, duplications=0, losses=0, options=["--unrooted"])
inputs = check(ladder(names), "(%s)" % ",".join(names[::-1]), same_names, duplications=0, losses=0)
assert inputs.output("--tree", seconds=60).count("?") == len(names) - 2

# A huge tree that has lost a comma at every fork, with a map that's lined up with tabs. It gets each
# warning once. One more column, on the map's last line, then has it refused.
no_commas = "(" * len(half) + "root" + "".join(",%s)%s" % pair for pair in zip(half, copies))
lined_up = "".join("%s\t\tOnly\n" % gene for gene in ["root", *half, *copies[::-1]])
warned = Inputs("Only", "[&U]" + no_commas, lined_up).run("--min-support", "70", "--table")
assert warned.exit_code == 0 and warned.stdout.endswith("Only\t1\t50000\t0\t50001\n")
[about_supports, about_comma] = warned.stderr.splitlines()
assert "no branch has a support" in about_supports and "'copyn0' is a gene" in about_comma
refused = Inputs("Only", no_commas, lined_up + "other\tOnly\t9606\n").run("--table")
assert refused == (1, "", "genetrees: map: line 1: 'root' has no species in the column after it\n")


def spoiled(tree):
    """Returns the Newick of a tree, with about a third of its branches made wrong and weak."""
    if isinstance(tree, str):
        return tree
    inner, other = sorted(tree, key=lambda child: isinstance(child, str))
    if isinstance(inner, str) or random.random() < 0.2:
        return "(%s,%s)100" % (spoiled(inner), spoiled(other))
    wrong = "(%s,%s)%d" % (spoiled(inner[0]), spoiled(other), random.randrange(70))
    return "(%s,%s)100" % (wrong, spoiled(inner[1]))


def renamed(tree, prefix):
    return prefix + tree if isinstance(tree, str) else tuple(renamed(child, prefix) for child in tree)


# Five whole copies of a tree of 200 species need four duplications, and no tree needs fewer. They're
# hidden by a wrong root and weak branches, by one fork, and by a random tree that's all weak.
random.seed(1)
species = random_tree(names[:200])
a, b, c, d, e = (renamed(species, prefix) for prefix in "abcde")
homes = [(prefix + name, name) for prefix in "abcde" for name in names[:200]]
shuffled = random.sample([gene for gene, _ in homes], len(homes))
for genes in ["(%s,%s,%s)" % (spoiled(a[0]), spoiled(a[1]), spoiled((b, (c, (d, e))))),
              "(%s)" % ",".join(shuffled),
              newick(random_tree(shuffled)).replace(")", ")50")]:
    check(newick(species), genes, homes, duplications=4, losses=0,
          options=["--unrooted", "--min-support", "70"], seconds=10)
