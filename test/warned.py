#!/usr/bin/env python3
"""Checks that $PROGRAM warns in just the cases that it should, by a plain model of the rules."""
import collections
import os
import random

from choice_model import Model, support
from families import RandomFamily, random_file
from program import Inputs, map_text
from trees import file_text, newick, read_pairs

# What each kind of warning has to say, in the order in which they come.
SAYS = {"wrong scale": "seem to run from 0 to 1", "no supports": "(a,b)95",
        "missing comma": "a comma may be missing"}

FRACTIONS = ["0", "0.5", "0.99", "1", "1.000", "1%", "1e-3", "80/0.9"]
PERCENTAGES = ["1.001", "40", "95%", "0.9/87", "1e999"]
NO_SUPPORTS = ["", "", ":0.1[40]", "Node1/40", "95/", "1.2.3"]
NAMES = ["x", "X", "y_1", "'y 1'", "' x '", "#1", "g0", "g5", "S0"]


def name_in(label):
    return label.split(":")[0].strip("'").strip()


def labels_in(node):
    """Lists every label after a closing parenthesis, in the file's order."""
    if isinstance(node, str):
        return []
    return [label for child in node[:-1] for label in labels_in(child)] + [name_in(node[-1])]


def expected_warnings(model, min_support, file, listed):
    """Returns each kind of warning that's due, with the words that it has to have."""
    # A branch's support is the lowest of its labels'. The model has none for a tip's branch.
    supports = [min(found)[0] for found in model.supports.values() if found]
    sides = [branch if model.unrooted else [branch] for branch in model.supports]
    all_are_tips = all(any(len(genes) == 1 for genes in branch) for branch in sides)
    dropped = [label for label in labels_in(file)
               if label in listed and support(label) is None and label not in model.genes]
    applies = {
        "wrong scale": min_support is not None and min_support > 1 and supports and max(supports) <= 1,
        "no supports": min_support is not None and not supports and not all_are_tips,
        "missing comma": dropped,
    }
    named = {"missing comma": ["'%s'" % label for label in dropped[:1]]}
    return {kind: [SAYS[kind], *named.get(kind, [])] for kind in SAYS if applies[kind]}


def assert_warns(run, kinds):
    assert run.exit_code == 0, run
    lines = run.stderr.splitlines()
    assert len(lines) == len(kinds), "expected %s, and got %s" % (kinds, lines)
    for line, words in zip(lines, kinds.values()):
        assert line.startswith("genetrees: warning: genes: ") and all(word in line for word in words), line


seen = collections.Counter()
for seed in range(1500):
    random.seed(seed)
    family = RandomFamily(random.randint(1, 4), random.randint(1, 7))
    styles = random.choices([FRACTIONS, PERCENTAGES, NO_SUPPORTS, NAMES], weights=[3, 1, 2, 3], k=4)
    labels = [random.choice(style) for style in styles]
    file = random_file(family.genes, random.choice([0, 0.5]), labels)
    mark, unrooted = random.choice([("", []), ("", []), ("[&U]", []), ("", ["--unrooted"])])
    min_support = random.choice([None, 0, 0.7, 1, 1.0001, 70, 70])
    others = [name_in(label) for label in labels + random.sample(NAMES, 2) if random.random() < 0.5]
    listed = {**{gene: random.choice(family.species) for gene in others if gene}, **family.homes}
    gene_map = map_text(dict(random.sample(list(listed.items()), len(listed))))
    inputs = Inputs(newick(family.species_tree), mark + file_text(file), gene_map)
    options = unrooted + ([] if min_support is None else ["--min-support", str(min_support)])
    print(seed, inputs, options)

    model = Model(family, file, bool(mark or unrooted), min_support or 0)
    kinds = expected_warnings(model, min_support, file, listed)
    seen.update(list(kinds) or ["none"])

    # A warning is no part of the output, and the tree is still labeled as the model says.
    printed = inputs.run(*options, "--tree")
    assert_warns(printed, kinds)
    assert printed.stdout == model.text(read_pairs(printed.stdout)) + ";\n"

    # The table and the picture get the same warnings, whether they're printed or saved.
    options += random.choice([[], ["--table"], ["--trim"]])
    printed, saved = inputs.run(*options), inputs.run(*options, "-o", "saved")
    assert_warns(printed, kinds)
    assert saved == printed._replace(stdout="") and "warning" not in printed.stdout
    with open("saved", encoding="utf-8") as output:
        assert output.read() == printed.stdout
    os.remove("saved")

    # A run that's refused gives only its reason, however late that's found.
    if kinds:
        for exit_code, refused in [(1, inputs._replace(map=gene_map + "no_species\n").run(*options)),
                                   (2, inputs.run(*options, "-o", "genes")),
                                   (3, inputs.run(*options, "-o", "gone/saved"))]:
            assert (refused.exit_code, refused.stdout) == (exit_code, ""), refused
            assert refused.stderr.count("\n") == 1 and "warning" not in refused.stderr, refused

assert all(seen[kind] >= 50 for kind in [*SAYS, "none"]), seen
