"""Random families, trees and gene files, in the forms that trees.py describes."""
import random

from program import Inputs, map_text
from trees import newick

LABELS = ["", "x", "5/", "0", "10", "10.0", "20", "99/20%", "3e1", "30", "40", "1/50", "50", "90"]


def random_tree(tips):
    if len(tips) == 1:
        return tips[0]
    split = random.randrange(1, len(tips))
    return (random_tree(tips[:split]), random_tree(tips[split:]))


def random_file(genes, fork_chance, labels=LABELS):
    if len(genes) == 1:
        node = genes[0]
    else:
        count = random.randint(2, len(genes)) if random.random() < fork_chance else 2
        cuts = [0, *sorted(random.sample(range(1, len(genes)), count - 1)), len(genes)]
        node = [random_file(genes[a:b], fork_chance, labels) for a, b in zip(cuts, cuts[1:])]
        node.append(random.choice(labels))
    while random.random() < 0.1:
        node = [node, random.choice(labels)]
    return node


class RandomFamily:
    """A species tree, and genes that each come from one of its tips.

    `narrow` picks the species that may have genes. The last two arguments make a name from a number.
    """

    def __init__(self, species_count, gene_count, narrow=list,
                 name_species="S{}".format, name_gene="g{}".format):
        self.species = [name_species(number) for number in range(species_count)]
        self.genes = [name_gene(number) for number in range(gene_count)]
        nearby = narrow(self.species)
        self.homes = {gene: random.choice(nearby) for gene in self.genes}
        self.species_tree = random_tree(self.species)

    def inputs(self, genes_text, separator="\t"):
        return Inputs(newick(self.species_tree), genes_text, map_text(self.homes, separator))
