#!/usr/bin/env python3
"""Checks what $PROGRAM calls each species ancestor, against a plain model of the rules."""
import itertools
import random
import re

from families import RandomFamily, random_tree
from program import Inputs, map_text
from svg import Branch, layers_of
from trees import newick, tips

NUMBER = r"([0-9]+\.?[0-9]*|\.[0-9]+)([eE][+-]?[0-9]+)?%?"
SUPPORT = re.compile(r"[0-9./]*|%s(/%s)*" % (NUMBER, NUMBER))


def drawn_names(svg):
    return [text.text for text in layers_of(svg)["species-names"] if text.text]


# Every short label goes on its own ancestor, in one ladder.
labels = ["".join(letters) for size in range(6)
          for letters in itertools.product("1./eE+-%", repeat=size)]
ladder = "(" * len(labels) + "T" + "".join(",T%d)%s" % pair for pair in enumerate(labels))
inputs = Inputs(ladder, "g", map_text({"g": "T"}))
names = [label for label in labels if not SUPPORT.fullmatch(label)]
assert [name for name in drawn_names(inputs.picture()) if not name.startswith("T")] == names
assert [name for name, _ in inputs.table() if not name.startswith(("T", "ancestor of"))] == names

LABELS = ["", "", "", "95", "1e-3/80%", "_", "7_", "Aves", "Old_world", "'Old world'", "S_0", "'S 1'"]


def as_shown(label):
    return label.strip("'").replace("_", " ").strip()


def decorate(tree):
    """Adds labels and single children. Returns the Newick, and each node's name and descent."""
    around = random.choices(LABELS, k=random.choice([0, 0, 1, 3]))
    if isinstance(tree, str):
        text, nodes = tree, [(as_shown(tree), None)]
    else:
        (upper, upper_nodes), (lower, lower_nodes) = map(decorate, tree)
        own = random.choice(LABELS)
        name = next((name for name in map(as_shown, [own, *around]) if not SUPPORT.fullmatch(name)), "")
        descent = "ancestor of %s and %s" % tuple(as_shown(tips(side)[0]) for side in tree)
        text, nodes = "(%s,%s)%s" % (upper, lower, own), upper_nodes + lower_nodes + [(name, descent)]
    return "(" * len(around) + text + "".join(")" + label for label in around), nodes


def in_table(name, descent, nodes):
    is_shared = [other for other, _ in nodes].count(name) > 1
    return "%s (%s)" % (name, descent) if name and descent and is_shared else name or descent


for seed in range(300):
    print("seed", seed)
    random.seed(seed)
    family = RandomFamily(random.randint(1, 8), random.randint(1, 10), name_species="S_{}".format)
    gene_tree = random_tree(family.genes)
    plain = family.inputs(newick(gene_tree))
    plain.picture()  # It has to be drawn without an error, too.
    plain_counts = [counts for _, counts in plain.table()]

    text, nodes = decorate(family.species_tree)
    decorated = plain._replace(species=text, genes=decorate(gene_tree)[0])
    svg, rows = decorated.picture(), decorated.table()
    assert [counts for _, counts in rows] == plain_counts, "a label or an only child changed a count"
    assert [name for name, _ in rows] == [in_table(*node, nodes) for node in nodes]
    assert len(dict(rows)) == len(rows), "two branches have one name"
    assert drawn_names(svg) == [name for name, _ in nodes if name]
    branches = map(Branch, layers_of(svg)["branches"])
    assert sorted((branch.name, branch.counts) for branch in branches) == sorted(rows)
