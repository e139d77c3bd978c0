"""Random trees and gene files, in the forms that trees.py describes."""
import random

LABELS = ["", "x", "5/", "0", "10", "10.0", "20", "99/20%", "3e1", "30", "40", "1/50", "50", "90"]


def random_tree(tips):
    if len(tips) == 1:
        return tips[0]
    split = random.randrange(1, len(tips))
    return (random_tree(tips[:split]), random_tree(tips[split:]))


def random_file(genes, fork_chance, labels=LABELS):
    if len(genes) == 1:
        node = genes[0]
    else:
        count = random.randint(2, len(genes)) if random.random() < fork_chance else 2
        cuts = [0, *sorted(random.sample(range(1, len(genes)), count - 1)), len(genes)]
        node = [random_file(genes[a:b], fork_chance, labels) for a, b in zip(cuts, cuts[1:])]
        node.append(random.choice(labels))
    while random.random() < 0.1:
        node = [node, random.choice(labels)]
    return node
