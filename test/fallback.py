"""The widths of some letters that Liberation Sans lacks, in thousandths of the font's size.

They were measured in DejaVu Sans, a wide font that Chromium falls back on.
"""

# Each letter's width when regular, and when bold and italic.
WIDTHS = {"ա": (974, 1043), "ṃ": (974, 1042)}

REGULAR = {letter: widths[0] for letter, widths in WIDTHS.items()}
BOLD_ITALIC = {letter: widths[1] for letter, widths in WIDTHS.items()}
