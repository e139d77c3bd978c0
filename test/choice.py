#!/usr/bin/env python3
"""Checks the gene tree that $PROGRAM chooses for random files, against choice_model.py."""
import random

from choice_model import Model, all_trees
from families import RandomFamily, random_file
from trees import file_text, read_pairs


def random_case(gene_count, fork_chance):
    """Returns the model of a random family, its genes, and the tree that the program chose."""
    family = RandomFamily(random.choice([1, 2, 3, 3, 4, 5, 9]), gene_count)
    file = random_file(family.genes, fork_chance)
    unrooted, min_support = random.random() < 0.5, random.choice([0, 20, 35, 50, 100])
    options = ["--unrooted"] * unrooted + ["--min-support", str(min_support)]
    inputs = family.inputs(file_text(file), separator=" ")
    print(inputs, options)
    written = inputs.output("--tree", *options)

    model, chosen = Model(family, file, unrooted, min_support), read_pairs(written)
    assert model.is_allowed(chosen) and written.count("g") == gene_count, "the tree isn't allowed"
    assert written == model.text(chosen) + ";\n", "a label or a guess is wrong"
    return model, family.genes, chosen


def neighbors(tree):
    """Yields the trees that differ by a swap across one branch."""
    if isinstance(tree, str):
        return
    for child, other in [tree, tree[::-1]]:
        if not isinstance(child, str):
            yield from [((child[0], other), child[1]), ((child[1], other), child[0])]
        yield from ((changed, other) for changed in neighbors(child))


def rootings(tree):
    def within(subtree, rest):
        yield subtree, rest
        if not isinstance(subtree, str):
            yield from within(subtree[0], (subtree[1], rest))
            yield from within(subtree[1], (subtree[0], rest))

    return [*within(*tree), *within(*tree[::-1])]


def best(model, trees):
    return min(map(model.rank, filter(model.is_allowed, trees)))


# With few genes, every rooted tree of pairs is tried.
for seed in range(1500):
    random.seed(seed)
    gene_count = 7 if seed < 30 else random.choice([1, 2, 3, 4, 4, 5, 5, 5, 6, 6])
    model, genes, chosen = random_case(gene_count, fork_chance=random.choice([0, 0.3, 0.6]))
    trees = all_trees(genes)
    assert chosen in trees, "the earliest gene doesn't come first"
    assert model.rank(chosen) == best(model, trees), "another tree is better"

# With more, no small change may be better, wherever it's then rooted.
for seed in range(100):
    random.seed(seed)
    model, _, chosen = random_case(random.randint(8, 24), fork_chance=random.choice([0, 0.2]))
    rivals = [rooted for tree in [chosen, *neighbors(chosen)] for rooted in rootings(tree)]
    assert model.rank(chosen) == best(model, rivals), "another tree is better"
