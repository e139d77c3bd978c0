#!/usr/bin/env python3
"""Checks that comments change what $PROGRAM does in one way only: a leading [&U] unroots a tree."""
import random
import re

from families import RandomFamily, random_file
from trees import file_text

MARKS = ["[&U]", "[&u]"]
OTHERS = [" ", "\t", "\n", "\r\n", "[]", "[&R]", "[&r]", "[&W 1]", "[U]", "[ &U]", "[&U ]", "[&UU]",
          "[not &U]", "[not [&U]", "[(a,b);]", "[it's]"]


def commented(text, is_marked):
    """Puts spaces and comments before a tree, and any of them after its punctuation."""
    lead = random.choices(OTHERS, k=random.randint(0, 3))
    if is_marked:
        lead += random.choices(MARKS, k=random.randint(1, 2))
    random.shuffle(lead)
    inside = [""] * 20 + MARKS * 5 + OTHERS
    return "".join(lead) + re.sub("[(),;]", lambda found: found[0] + random.choice(inside), text + ";")


for seed in range(500):
    random.seed(seed)
    family = RandomFamily(random.randint(1, 6), random.randint(1, 8))
    plain = family.inputs(file_text(random_file(family.genes, fork_chance=0.1)))
    options = random.choice([[], ["--table"], ["--tree"]]) + random.choice([[], ["--min-support", "35"]])
    is_marked, has_option = random.random() < 0.5, random.random() < 0.2
    inputs = plain._replace(species=commented(plain.species, False),
                            genes=commented(plain.genes, is_marked))
    print(seed, inputs, options)

    expected = plain.run(*options, *["--unrooted"] * (is_marked or has_option))
    assert expected.exit_code == 0
    assert inputs.run(*options, *["--unrooted"] * has_option) == expected, "the comments were misread"

    refused = plain._replace(species=commented(plain.species, True)).run(*options)
    assert (refused.exit_code, refused.stdout) == (1, ""), "an unrooted species tree was accepted"
    assert re.fullmatch("genetrees: species: .* must be rooted\n", refused.stderr)
