"""The widths of some letters that Liberation Sans lacks, in thousandths of the font's size.

They were measured in DejaVu Sans, a wide font that Chromium falls back on.
"""

# Each letter's width when regular, and when bold and italic.
# Most are the widest capital and the widest small letter of an alphabet.
WIDTHS = {
    "Ǆ": (1422, 1548), "ǆ": (1154, 1307), "ṃ": (974, 1042),  # Latin
    "Ὣ": (1095, 1251), "ϖ": (837, 869),  # Greek
    "Ϣ": (934, 1093), "ϣ": (837, 837),  # Coptic
    "Ꙭ": (1358, 1406), "ѽ": (1028, 1173),  # Cyrillic
    "Խ": (922, 1068), "ﬗ": (1529, 1713), "ա": (974, 1043),  # Armenian
    "Ⴇ": (914, 914), "ლ": (1064, 1074),  # Georgian
    "\ufb21": (856, 939),  # Hebrew
    "\ufeb2": (1275, 1414),  # Arabic
    "ໜ": (1028, 1363),  # Lao
}

REGULAR = {letter: widths[0] for letter, widths in WIDTHS.items()}
BOLD_ITALIC = {letter: widths[1] for letter, widths in WIDTHS.items()}
