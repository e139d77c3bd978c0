#!/usr/bin/env python3
"""Checks that comments change what $PROGRAM does in one way only: a leading [&U] unroots a tree."""
import random
import re

from choosing import file_text, random_file
from drawing import newick, random_tree, run_on

MARKS = ["[&U]", "[&u]"]
OTHERS = [" ", "\t", "\n", "\r\n", "[]", "[&R]", "[&r]", "[&W 1]", "[U]", "[ &U]", "[&U ]", "[&UU]",
          "[not &U]", "[not [&U]", "[(a,b);]", "[it's]"]


def commented(text, is_marked):
    """Puts spaces and comments before a tree, and any of them after its punctuation."""
    lead = random.choices(OTHERS, k=random.randint(0, 3))
    if is_marked:
        lead += random.choices(MARKS, k=random.randint(1, 2))
    random.shuffle(lead)
    inside = [""] * 20 + MARKS * 5 + OTHERS
    return "".join(lead) + re.sub("[(),;]", lambda found: found[0] + random.choice(inside), text + ";")


for seed in range(500):
    random.seed(seed)
    names = ["S%d" % number for number in range(random.randint(1, 6))]
    homes = {"g%d" % number: random.choice(names) for number in range(random.randint(1, 8))}
    species, genes = newick(random_tree(names)), file_text(random_file(list(homes), fork_chance=0.1))
    gene_map = "".join("%s\t%s\n" % pair for pair in homes.items())
    options = random.choice([[], ["--table"], ["--tree"]]) + random.choice([[], ["--min-support", "35"]])
    is_marked, has_option = random.random() < 0.5, random.random() < 0.2
    files = commented(species, False), commented(genes, is_marked), gene_map
    print(seed, files, options)

    plain = run_on(species, genes, gene_map, options + ["--unrooted"] * (is_marked or has_option))
    assert plain.exit_code == 0
    assert run_on(*files, options + ["--unrooted"] * has_option) == plain, "the comments were misread"

    refused = run_on(commented(species, True), genes, gene_map, options)
    assert (refused.exit_code, refused.stdout) == (1, ""), "an unrooted species tree was accepted"
    assert re.fullmatch("genetrees: species: .* must be rooted\n", refused.stderr)
