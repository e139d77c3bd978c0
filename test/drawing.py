"""Helpers for the scripts that draw random families with $PROGRAM, and read the SVG back."""
import collections
import os
import random
import re
import subprocess
from xml.etree import ElementTree


def random_tree(tips):
    if len(tips) == 1:
        return tips[0]
    split = random.randrange(1, len(tips))
    return (random_tree(tips[:split]), random_tree(tips[split:]))


def newick(tree):
    return tree if isinstance(tree, str) else "(%s,%s)" % tuple(map(newick, tree))


def draw(species, genes, homes, options=()):
    """Takes two trees in Newick format and each gene's species, and returns the SVG's root."""
    gene_map = "".join("%s\t%s\n" % pair for pair in homes.items())
    write_inputs(species, genes, gene_map)
    return ElementTree.fromstring(run_again(options))


def write_inputs(species, genes, gene_map):
    for name, text in {"species": species, "genes": genes, "map": gene_map}.items():
        with open(name, "w", encoding="utf-8") as file:
            file.write(text)


Run = collections.namedtuple("Run", "exit_code stdout stderr")


def run_on(species, genes, gene_map, options):
    """Takes the text of the three files, and returns all that a run says, even if it's refused."""
    write_inputs(species, genes, gene_map)
    command = [os.environ["PROGRAM"], "species", "genes", "map", *options]
    done = subprocess.run(command, capture_output=True, encoding="utf-8")
    return Run(done.returncode, done.stdout, done.stderr)


def run_again(options):
    """Returns what the program prints for the family that was drawn last."""
    command = [os.environ["PROGRAM"], "species", "genes", "map", *options]
    return subprocess.check_output(command, encoding="utf-8")


def last_rows(options=()):
    """Returns what --table says of the family that was drawn last, as each branch's name and counts."""
    rows = [line.split("\t") for line in run_again(["--table", *options]).splitlines()]
    return [(name, list(map(int, counts))) for name, *counts in rows[1:]]


def layers_of(svg):
    return {group.get("id"): group for group in svg.iter()}


def numbers(text):
    return [int(number) for number in re.findall(r"-?\d+", text)]


def points_along(path, steps):
    """Returns points along an SVG path, with `steps` of them for each curve or straight piece."""
    points = []
    for command, text in re.findall(r"([A-Z])([^A-Z]*)", path):
        values = numbers(text)
        if command == "M":
            points.append(tuple(values))
        elif command != "Z":
            start = points[-1]
            if command == "C":
                controls = [start, values[0:2], values[2:4], values[4:6]]
            else:
                end = {"H": (values[0], start[1]), "V": (start[0], values[0])}[command]
                controls = [start, start, end, end]
            for step in range(1, steps + 1):
                t = step / steps
                weights = [(1 - t) ** 3, 3 * t * (1 - t) ** 2, 3 * t * t * (1 - t), t ** 3]
                points.append(tuple(
                    round(sum(w * control[axis] for w, control in zip(weights, controls)), 6)
                    for axis in (0, 1)))
    return points


class Branch:
    def __init__(self, path):
        self.name, counts = path[0].text.split(": ")
        self.counts = numbers(counts)
        self.color = path.get("fill")
        self.outline = points_along(path.get("d"), 24)
        self.left = min(x for x, _ in self.outline)
        self.right = max(x for x, _ in self.outline)

    def holds(self, point):
        x, y = point
        if not self.left < x <= self.right:
            return False
        edges = zip(self.outline, self.outline[1:] + self.outline[:1])
        heights = [ay + (by - ay) * (x - ax) / (bx - ax)
                   for (ax, ay), (bx, by) in edges if min(ax, bx) < x <= max(ax, bx)]
        return min(heights) + 2 < y < max(heights) - 2


def bounds(points):
    xs, ys = zip(*points)
    return min(xs), min(ys), max(xs), max(ys)


def overlap(a, b):
    return a[0] <= b[2] and b[0] <= a[2] and a[1] <= b[3] and b[1] <= a[3]
