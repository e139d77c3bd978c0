#!/usr/bin/env python3
"""Compares what $PROGRAM shows with --trim and without it, by a plain model of what's left out."""
import random

from families import RandomFamily, random_file
from program import Inputs, map_text
from svg import Branch, layers_of
from trees import file_text, subtrees, tips


def a_few_neighbors(species):
    start = random.randrange(len(species))
    return species[start:start + random.randint(1, 8)]


def labeled(tree):
    """Returns a tree's Newick, where ancestors often share a name or have none."""
    if isinstance(tree, str):
        return tree
    return "(%s,%s)%s" % (*map(labeled, tree), random.choice(["", "X", "Y", "S0", "95"]))


def titles(svg):
    return sorted(path[0].text for path in layers_of(svg)["branches"])


def texts(svg, layer):
    return [text.text for text in layers_of(svg)[layer] if text.text]


def top_to_bottom(svg, names):
    """Lists some branches by the height of their right ends."""
    branches = [branch for branch in map(Branch, layers_of(svg)["branches"]) if branch.name in names]
    branches.sort(key=lambda branch: min(y for x, y in branch.outline if x == branch.right))
    return [branch.name for branch in branches]


for seed in range(300):
    print("seed", seed)
    random.seed(seed)
    family = RandomFamily(random.randint(1, 20), random.randint(1, 12),
                          narrow=list if seed % 3 == 0 else a_few_neighbors)
    sampled = set(family.homes.values())
    trees = labeled(family.species_tree), file_text(random_file(family.genes, fork_chance=0.2))
    inputs = Inputs(*trees, map_text({**family.homes, "only_in_the_map": random.choice(family.species)}))
    options = ["--unrooted"] * (seed % 2) + ["--min-support", random.choice(["0", "35"])]
    whole, trimmed = inputs.picture(*options), inputs.picture(*options, "--trim")

    # A branch stays if it's in the family and has a gene below it, or if it has a loss.
    branches = [set(tips(branch)) for branch in subtrees(family.species_tree)]
    origin = next(branch for branch in branches if sampled <= branch)
    kept = [(branch, (name, counts)) for branch, (name, counts) in zip(branches, inputs.table(*options))
            if (branch & sampled and branch <= origin) or counts[2] > 0]
    assert inputs.table(*options, "--trim") == [row for _, row in kept]

    # The picture has the table's branches, with the hover text and the order that they had.
    names = {name for _, (name, _) in kept}
    assert titles(trimmed) == [title for title in titles(whole) if title.split(": ")[0] in names]
    ends = {name for branch, (name, counts) in kept if len(branch) == 1 or counts[3] == 0}
    assert top_to_bottom(trimmed, ends) == top_to_bottom(whole, ends)

    # No gene or event is lost, and no species that has a gene.
    assert sampled <= names and sampled <= set(texts(trimmed, "species-names"))
    assert sorted(texts(trimmed, "gene-names")) == sorted(family.genes)
    assert texts(trimmed, "legend") == texts(whole, "legend")
    assert len(layers_of(trimmed)["events"]) == len(layers_of(whole)["events"])

    assert inputs.output(*options, "--tree", "--trim") == inputs.output(*options, "--tree")
    if sampled == set(family.species):
        assert inputs.output(*options, "--trim") == inputs.output(*options)
