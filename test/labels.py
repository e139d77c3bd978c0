#!/usr/bin/env python3
"""Checks what $PROGRAM calls each species ancestor, against a plain model of the rules."""
import itertools
import re

from drawing import draw, last_table, layers_of

NUMBER = r"([0-9]+\.?[0-9]*|\.[0-9]+)([eE][+-]?[0-9]+)?%?"
SUPPORT = re.compile(r"[0-9./]*|%s(/%s)*" % (NUMBER, NUMBER))


def drawn_names(svg):
    return [text.text for text in layers_of(svg)["species-names"] if text.text]


# Every short label goes on its own ancestor, in one ladder.
labels = ["".join(letters) for size in range(6)
          for letters in itertools.product("1./eE+-%", repeat=size)]
ladder = "(" * len(labels) + "T" + "".join(",T%d)%s" % pair for pair in enumerate(labels))
svg = draw(ladder, "g", {"g": "T"})
names = [label for label in labels if not SUPPORT.fullmatch(label)]
assert [name for name in drawn_names(svg) if not name.startswith("T")] == names
assert [name for name in last_table() if not name.startswith(("T", "ancestor of"))] == names
