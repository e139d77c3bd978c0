#!/usr/bin/env python3
"""Draws random families with $PROGRAM, and checks the rules from the SVG's geometry alone."""
import itertools
import random
from collections import Counter

from choice_model import Model, genes_in
from families import RandomFamily, random_file, random_tree
from svg import Branch, bounds, layers_of, numbers, overlap, points_along
from trees import file_text, newick, read_pairs, subtrees, tips

LOOKS = {"origin": "triangle", "duplication": "square", "speciation": "ring", "gene": "dot",
         "loss": "cross"}


def sorted_tree(tree):
    return tree if isinstance(tree, str) else tuple(sorted(map(sorted_tree, tree), key=str))


def side(start, end, point):
    return (end[0] - start[0]) * (point[1] - start[1]) - (end[1] - start[1]) * (point[0] - start[0])


class Line:
    def __init__(self, points, is_solid):
        self.start, self.end, self.is_solid = points[0], points[-1], is_solid

        # Lines are meant to meet at a mark, so a little is cut off each end. It has to be very
        # little, since in a wide fork lines cross soon after their marks.
        def toward(a, b):
            return a[0] + (b[0] - a[0]) / 1000, a[1] + (b[1] - a[1]) / 1000

        cut = [toward(points[0], points[1]), *points[1:-1], toward(points[-1], points[-2])]
        self.bounds = bounds(cut)
        self.pieces = [(piece, bounds(piece)) for piece in zip(cut, cut[1:])]

    def meets(self, other):
        """Says whether the lines cross, touch or run on top of each other."""
        return overlap(self.bounds, other.bounds) and any(
            overlap(a_bounds, b_bounds)
            and side(*a, b[0]) * side(*a, b[1]) <= 0 and side(*b, a[0]) * side(*b, a[1]) <= 0
            for a, a_bounds in self.pieces for b, b_bounds in other.pieces)


def check_crossings(lines, marks, branch_at, children, genes_below):
    drawn = 0
    for a, b in itertools.combinations(lines, 2):
        if a.meets(b):
            assert branch_at[a.end] != branch_at[b.end], "lines meet in " + branch_at[a.end].name
            assert marks[a.start] == marks[b.start] == "speciation", "lines meet away from a fork"
            assert branch_at[a.start] == branch_at[b.start], "lines from two forks meet"
            drawn += a.is_solid and b.is_solid

    def crossings_with(swapped):
        """Counts the solid lines that would cross if these duplications were turned over."""
        count, gone_down = 0, Counter()
        pending = [point for point, mark in marks.items() if mark == "origin"]
        while pending:
            point = pending.pop()
            copies = sorted(children[point], key=lambda copy: copy[1], reverse=point in swapped)
            if marks[point] == "speciation":
                goes_up, goes_down = (marks[copy] != "loss" for copy in copies)
                count += goes_up * gone_down[branch_at[point]]
                gone_down[branch_at[point]] += goes_down
            pending += reversed(copies)
        return count

    assert drawn == crossings_with([])
    duplications = [point for point, mark in marks.items() if mark == "duplication"]
    for point in duplications:
        turned = crossings_with([point])
        assert drawn <= turned, "turning a duplication over would save a crossing"
        if drawn == turned:
            upper, lower = sorted(children[point], key=lambda copy: copy[1])
            assert genes_below(upper) < genes_below(lower), "a tie isn't in the written order"

    # With few enough duplications, every combination is tried too.
    if len(duplications) <= 9:
        for count in range(2, len(duplications) + 1):
            assert drawn <= min(map(crossings_with, itertools.combinations(duplications, count)))


def is_guess(mark):
    return len(mark) == 2


def look_of_guess(mark):
    """A guess is a square or a ring that's yellow inside, with a dark sign on that."""
    outline, sign = mark
    red, green, blue = bytes.fromhex(outline.get("fill")[1:])
    assert min(red, green) > 200 and blue < 128
    assert lightness(mark.get("stroke")) < 128 and lightness(sign.get("stroke")) < 128
    return {"rect": "square", "circle": "ring"}[outline.tag.split("}")[1]]


def look_of(mark):
    """Says what a reader sees, since a mark's class doesn't show."""
    if is_guess(mark):
        return look_of_guess(mark)
    [shape] = mark
    assert mark.get("fill") == mark.get("stroke") and lightness(mark.get("fill")) < 128
    kind = shape.tag.split("}")[1]
    if kind == "circle":
        assert float(shape.get("r")) >= 3
        return "ring" if shape.get("fill") == "white" else "dot"
    if kind == "rect":
        assert int(shape.get("width")) == int(shape.get("height")) == -2 * int(shape.get("x")) >= 6
        return "square"
    return {"MLLZ": "triangle", "MLML": "cross"}["".join(filter(str.isalpha, shape.get("d")))]


def lightness(color):
    red, green, blue = bytes.fromhex(color[1:])
    return 0.299 * red + 0.587 * green + 0.114 * blue


def check_looks(layers):
    # The legend has a mark and then its caption, for each kind of event.
    keys, guess_keys = layers["legend"][:10], layers["legend"][10:]
    for mark in list(layers["events"]) + keys[::2]:
        assert look_of(mark) == LOOKS[mark.get("class")]
    drawn = Counter(mark.get("class") for mark in layers["events"])
    assert sorted(mark.get("class") for mark in keys[::2]) == sorted(LOOKS)
    for mark, caption in zip(keys[::2], keys[1::2]):
        kind = mark.get("class")
        if kind != "origin":
            assert kind in caption.text and numbers(caption.text) == [drawn[kind]]

    # If there are guesses, it then has their two marks and one caption.
    guessed = Counter(mark.get("class") for mark in layers["events"] if is_guess(mark))
    assert bool(guess_keys) == bool(guessed)
    if guessed:
        *guess_marks, caption = guess_keys
        assert list(map(look_of_guess, guess_marks)) == ["square", "ring"] and "guessed" in caption.text
        assert numbers(caption.text) == [guessed.total(), guessed["duplication"], guessed["speciation"]]

    # SVG paints in order, so a layer hides those before it.
    order = [name for name in layers if name in ("branches", "lines", "events")]
    assert order == ["branches", "lines", "events"]
    assert all(lightness(path.get("stroke")) < 128 for path in layers["lines"])


def check(inputs, gene_tree, homes, options=(), guessed=()):
    layers = layers_of(inputs.picture(*options))
    branches = [Branch(path) for path in layers["branches"]]
    marks = {tuple(numbers(mark.get("transform"))): mark.get("class") for mark in layers["events"]}
    assert len(marks) == len(layers["events"]), "two marks are in one place"

    check_looks(layers)
    colors = {point: mark.get("fill") for point, mark in zip(marks, layers["events"])}

    # Each line joins two marks, and stays inside the branch where it ends.
    tallies = {branch: Counter() for branch in branches}
    lines, branch_at, children = [], {}, {point: [] for point in marks}
    for path in layers["lines"]:
        points = points_along(path.get("d"), 6)
        start, end = points[0], points[-1]
        [branch] = [branch for branch in branches if branch.holds(end)]
        assert all(map(branch.holds, points[1:])), "a line leaves " + branch.name
        assert any(other.holds(start) for other in branches)
        assert (marks[end] == "loss") == ("stroke-dasharray" in path.attrib)
        assert colors[end] == path.get("stroke")
        assert end not in branch_at, "two lines end at one mark"
        lines.append(Line(points, is_solid=marks[end] != "loss"))
        branch_at[end] = branch
        children[start].append(end)
        tallies[branch][marks[end]] += 1
        tallies[branch]["entering"] += marks[start] != "duplication"
    assert len(branch_at) == len(marks) - 1

    for branch, tally in tallies.items():
        leaving = tally["speciation"] + tally["gene"]
        assert leaving == tally["entering"] + tally["duplication"] - tally["loss"]
        assert branch.counts == [tally["entering"], tally["duplication"], tally["loss"], leaving]
    assert dict(inputs.table(*options)) == {branch.name: branch.counts for branch in branches}

    # A branch that no line enters is paler than any that one does.
    for empty, entered in itertools.product(branches, branches):
        if not tallies[empty]["entering"] and tallies[entered]["entering"]:
            assert lightness(empty.color) > lightness(entered.color)

    def name_beside(point, layer):
        """Finds the one name that's level with a point. Its middle is 4 above its baseline."""
        [name] = [text for text in layers[layer] if text.text and int(text.get("x")) > point[0]
                  and abs(int(text.get("y")) - 4 - point[1]) <= 2]
        return name

    # Following the solid lines gives back the gene tree, with each gene in its own species.
    def survivors(point):
        expected = {"origin": 1, "speciation": 2, "duplication": 2, "gene": 0, "loss": 0}
        assert len(children[point]) == expected[marks[point]]
        if marks[point] == "gene":
            name, branch = name_beside(point, "gene-names"), branch_at[point]
            assert name.get("fill") == colors[point]
            tip_end = [y for x, y in branch.outline if x == branch.right]
            middle = (branch.right, (min(tip_end) + max(tip_end)) / 2)
            assert homes[name.text] == branch.name == name_beside(middle, "species-names").text
            return name.text
        found = tuple(filter(None, map(survivors, children[point])))
        return found[0] if len(found) == 1 else found

    [origin] = [point for point, mark in marks.items() if mark == "origin"]
    assert sorted_tree(survivors(origin)) == sorted_tree(gene_tree)

    # Just the guessed ancestors look like guesses, and not the forks on the way to them.
    guesses = [point for point, mark in zip(marks, layers["events"]) if is_guess(mark)]
    assert all(marks[copy] != "loss" for point in guesses for copy in children[point])
    assert Counter(frozenset(tips(survivors(point))) for point in guesses) == Counter(map(genes_in, guessed))

    written = tips(gene_tree)
    check_crossings(lines, marks, branch_at, children,
                    genes_below=lambda point: sorted(map(written.index, tips(survivors(point)))))


# The last few families are larger, for forks that are many lines wide.
for seed in range(155):
    print("seed", seed)
    random.seed(seed)
    family = RandomFamily(random.randint(1, 12), random.randint(1, 25) if seed < 150 else 70)
    gene_tree = random_tree(family.genes)
    check(family.inputs(newick(gene_tree)), gene_tree, family.homes)

# Where the tree has to be chosen, the picture and the table show the one that --tree writes.
for seed in range(100):
    print("chosen, seed", seed)
    random.seed(seed)
    family = RandomFamily(random.randint(1, 8), random.randint(1, 16))
    file = random_file(family.genes, fork_chance=0.3)
    unrooted, min_support = random.random() < 0.5, random.choice([0, 35])
    options = ["--unrooted"] * unrooted + ["--min-support", str(min_support)]
    inputs = family.inputs(file_text(file))
    chosen = read_pairs(inputs.output("--tree", *options))
    model = Model(family, file, unrooted, min_support)
    guessed = [tree for tree in subtrees(chosen) if not isinstance(tree, str) and model.is_guessed(tree)]
    check(inputs, chosen, family.homes, options, guessed)

# Every rule holds in a trimmed picture too. These families have few genes for their species trees.
for seed in range(100):
    print("trimmed, seed", seed)
    random.seed(seed)
    family = RandomFamily(random.randint(1, 30), random.randint(1, 8),
                          narrow=lambda species: species[random.randrange(len(species)):])
    gene_tree = random_tree(family.genes)
    check(family.inputs(newick(gene_tree)), gene_tree, family.homes, ["--trim"])
