#!/usr/bin/env python3
"""Checks that each name is shown whole and clear of all else, by the real widths of its letters."""
import itertools
import random

import arial
import fallback
from families import RandomFamily, random_tree
from program import Inputs, map_text
from svg import Branch, bounds, layers_of, numbers, overlap, points_along

REGULAR = {**arial.REGULAR, **fallback.REGULAR}
BOLD_ITALIC = {**arial.BOLD_ITALIC, **fallback.BOLD_ITALIC}
STYLES = {("normal", "normal"): REGULAR, ("bold", "italic"): BOLD_ITALIC}

# Spaces at the ends of a name are dropped.
LETTERS = sorted(set(REGULAR) - {" "})


def text_box(text, layer):
    def style(name, default):
        return text.get(name, layer.get(name, default))

    size = int(style("font-size", 16)) / 1000
    widths = STYLES[style("font-weight", "normal"), style("font-style", "normal")]
    width = size * sum(widths[letter] for letter in text.text)
    left = int(text.get("x")) - width * {"start": 0, "middle": 0.5}[style("text-anchor", "start")]
    baseline = int(text.get("y"))
    return left, baseline - size * arial.ASCENT, left + width, baseline + size * arial.DESCENT


def mark_box(mark):
    x, y = numbers(mark.get("transform"))
    return x - 7, y - 7, x + 7, y + 7


def check(svg, genes, species):
    layers = layers_of(svg)
    texts = {
        name: [(text.text, text_box(text, layers[name])) for text in layers[name] if text.text]
        for name in ["gene-names", "species-names", "legend"]
    }
    assert sorted(name for name, _ in texts["gene-names"]) == sorted(genes)
    shown = [name.replace("_", " ").strip(" ") for name in species]
    assert sorted(name for name, _ in texts["species-names"]) == sorted(shown)

    branches = [Branch(path) for path in layers["branches"]]
    edges = [bounds(edge) for branch in branches
             for edge in zip(branch.outline, branch.outline[1:] + branch.outline[:1])]
    bars = [bounds(points_along(bar.get("d"), 1)) for bar in layers["species-names"] if not bar.text]
    keys = [mark_box(mark) for mark in layers["legend"] if not mark.text]
    marks = [mark_box(mark) for mark in layers["events"]]
    all_texts = sum(texts.values(), [])

    width, height = int(svg.get("width")), int(svg.get("height"))
    assert numbers(svg.get("viewBox")) == [0, 0, width, height]
    x, y = numbers(svg[1].get("transform"))
    for name, box in all_texts + [("a shape", box) for box in edges + bars + keys + marks]:
        assert 0 < x + box[0] and x + box[2] < width, name + " is cut off at the side"
        assert 0 < y + box[1] and y + box[3] < height, name + " is cut off above or below"

    for (a, a_box), (b, b_box) in itertools.combinations(all_texts, 2):
        assert not overlap(a_box, b_box), "%s runs into %s" % (a, b)
    for name, box in all_texts:
        assert not any(overlap(box, other) for other in edges + bars + keys), name + " is crossed"
        assert not any(branch.holds(box[:2]) for branch in branches), name + " is on a branch"

    # A living species' name is level with its branch, and an ancestor's is just above its own.
    for name, (left, top, right, bottom) in texts["species-names"]:
        [branch] = [branch for branch in branches if branch.name == name]
        end = bounds([point for point in branch.outline if point[0] == branch.right])
        if left > branch.right:
            assert end[1] < (top + bottom) / 2 < end[3]
        else:
            assert end[1] - 10 < bottom < end[1] and right <= branch.right
            assert branch.holds((left, end[1] + 3)), name + " is longer than its branch"


def quoted(name):
    return "'%s'" % name.replace("'", "''")


def try_family(species_tree, gene_tree, homes, name_ancestor, trim=False):
    species = []

    def species_newick(tree):
        children = "" if isinstance(tree, str) else "(%s,%s)" % tuple(map(species_newick, tree))
        name = name_ancestor() if children else tree
        species.append(name)
        return children + quoted(name)

    def gene_newick(tree):
        return quoted(tree) if isinstance(tree, str) else "(%s,%s)" % tuple(map(gene_newick, tree))

    inputs = Inputs(species_newick(species_tree), gene_newick(gene_tree), map_text(homes))
    check(inputs.picture(), homes, species)
    if trim:
        check(inputs.picture("--trim"), homes, [name for name, _ in inputs.table("--trim")])


# A long run of one letter uses up the margins, if that letter's width is guessed too low.
for letter in LETTERS:
    print("letter", ascii(letter))
    run = letter * 200 + "i"  # Underscores at the end of a species' name would be dropped.
    try_family(("a" + run, "b"), ("g" + run, "h"), {"g" + run: "a" + run, "h": "b"},
               lambda: "r" + run)

for seed in range(60):
    print("seed", seed)
    random.seed(seed)
    serial = itertools.count()

    def namer():
        longest = random.choice([0, 10, 60])
        return lambda: "n%dn%s" % (
            next(serial), "".join(random.choices(LETTERS, k=random.randint(0, longest))))

    name_species, name_gene = namer(), namer()
    family = RandomFamily(random.randint(1, 10), random.randint(1, 15),
                          name_species=lambda _: name_species(), name_gene=lambda _: name_gene())
    try_family(family.species_tree, random_tree(family.genes), family.homes, namer(), trim=True)

# The legend's row for guesses is wider than a small tree.
print("guesses")
homes = {"a1": "A", "a2": "A", "b1": "B", "b2": "B"}
check(Inputs("(A,B)R", "(a1,a2,b1,b2)", map_text(homes)).picture(), homes, ["A", "B", "R"])
