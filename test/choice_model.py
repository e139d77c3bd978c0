"""A slow model of which gene tree is chosen, from README.md's words.

A branch is the set of genes below it, or with no root the set of both sides.
"""
import functools
import re

from trees import subtrees

NUMBER = r"([0-9]+\.?[0-9]*|\.[0-9]+)([eE][+-]?[0-9]+)?%?"


def support(label):
    if re.fullmatch("%s(/%s)*" % (NUMBER, NUMBER), label):
        return float(label.split("/")[-1].rstrip("%"))


@functools.cache
def genes_in(tree):
    return frozenset([tree]) if isinstance(tree, str) else genes_in(tree[0]) | genes_in(tree[1])


def all_trees(genes):
    """Every rooted tree of pairs, with the child that holds the earliest gene first."""
    def grafts(tree, gene):
        yield tree, gene
        if not isinstance(tree, str):
            yield from ((upper, tree[1]) for upper in grafts(tree[0], gene))
            yield from ((tree[0], lower) for lower in grafts(tree[1], gene))

    trees = genes[:1]
    for gene in genes[1:]:
        trees = [larger for tree in trees for larger in grafts(tree, gene)]
    return trees


def paths_to_tips(species, path=""):
    if isinstance(species, str):
        return {species: path}
    return {**paths_to_tips(species[0], path + "0"), **paths_to_tips(species[1], path + "1")}


class Model:
    def __init__(self, family, file, unrooted, min_support):
        paths = paths_to_tips(family.species_tree)
        self.paths = {gene: paths[home] for gene, home in family.homes.items()}
        self.genes = frozenset(family.genes)
        self.events = functools.cache(self.events)

        top = file
        while not isinstance(top, str) and len(top) == 2:
            top = top[0]
        children = [] if isinstance(top, str) else top[:-1]
        self.unrooted = unrooted or len(children) > 2

        # Each branch has a list of supports, each with its place in the file and its label.
        self.supports, self.label_count = {}, 0
        sides = {self.read(child) for child in children}
        self.written_root = sides if len(sides) == 2 else None

        lowest = {branch: min(found) for branch, found in self.supports.items() if found}
        self.labels = {branch: label for branch, (_, _, label) in lowest.items()}
        self.weak = sorted((branch for branch in lowest if lowest[branch][0] < min_support),
                           key=lambda branch: (-lowest[branch][0], lowest[branch][1]))
        self.required = set(self.supports) - set(self.weak)

    def branch(self, genes):
        return frozenset([genes, self.genes - genes]) if self.unrooted else genes

    def read(self, node):
        genes = frozenset([node]) if isinstance(node, str) else frozenset().union(*map(self.read, node[:-1]))
        found = self.supports.setdefault(self.branch(genes), [])
        is_tips = len(genes) == 1 or self.unrooted and len(self.genes - genes) == 1
        if not is_tips and support(node[-1]) is not None:
            self.label_count += 1
            found.append((support(node[-1]), self.label_count, node[-1]))
        return genes

    def branches(self, tree):
        return {self.branch(genes_in(subtree)) for subtree in subtrees(tree)[:-1]}

    def events(self, tree):
        """Returns the path to a subtree's species, its duplications and its losses."""
        if isinstance(tree, str):
            return self.paths[tree], 0, 0
        (a, *counts_a), (b, *counts_b) = map(self.events, tree)
        path = a
        while not b.startswith(path):
            path = path[:-1]
        is_duplication = path in (a, b)
        lost = len(a) + len(b) - 2 * len(path) - (0 if is_duplication else 2)
        return path, counts_a[0] + counts_b[0] + is_duplication, counts_a[1] + counts_b[1] + lost

    def has_written_root(self, tree):
        return set(map(genes_in, tree)) == self.written_root

    def is_allowed(self, tree):
        return genes_in(tree) == self.genes and self.required <= self.branches(tree)

    def rank(self, tree):
        """The four steps of the choice. Lower is better."""
        _, duplications, losses = self.events(tree)
        branches = self.branches(tree)
        return (duplications + losses, duplications, [branch not in branches for branch in self.weak],
                not self.has_written_root(tree))

    def is_guessed(self, ancestor):
        if genes_in(ancestor) == self.genes:
            return self.unrooted and not self.has_written_root(ancestor)
        return self.branch(genes_in(ancestor)) not in self.supports

    def text(self, tree):
        if isinstance(tree, str):
            return tree
        label = "?" if self.is_guessed(tree) else self.labels.get(self.branch(genes_in(tree)), "")
        return "(%s,%s)%s" % (*map(self.text, tree), label)
