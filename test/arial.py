"""The widths of some letters in the picture's font, in thousandths of the font's size.

They were measured in Liberation Sans, which is made to have Arial's widths. They owe nothing to the
guesses in src/lettering.stet, so they can judge those.
"""


def by_letter(widths):
    return {letter: width for width, letters in widths.items() for letter in letters}


# How far the font reaches above and below the baseline.
ASCENT, DESCENT = 905, 212

REGULAR = by_letter({
    191: "'", 222: "ijlι", 260: "|", 278: " !,./:;I[\\]ftΙ", 333: "()-`r", 334: "{}", 355: "\"",
    365: "г", 389: "*", 395: "τ", 438: "к", 441: "ζ", 446: "ε", 448: "ξ", 458: "зт", 469: "^",
    482: "ς", 500: "Jcksvxyzγκλνсух", 510: "э", 521: "чь", 525: "χ", 531: "в", 542: "Гпя",
    547: "υ", 549: "±", 551: "Γ", 552: "н", 556: "#$0123456789?L_abdeghnopquηθοаеорéü–", 557: "δ",
    559: "ий", 569: "ρ", 573: "бц", 575: "β", 576: "μ", 578: "α", 583: "Кдл", 584: "+<=>~×",
    604: "З", 611: "FTZΖΤТß", 617: "σ", 618: "Σ", 625: "ъ", 635: "У", 648: "φ", 650: "Ξ",
    656: "БЛЬ", 667: "&ABEKPSVXYΑΒΕΚΡΥΧАВЕРХЧ", 668: "ΔΛ", 669: "ж", 677: "Д", 688: "м", 690: "π",
    713: "ψ", 719: "ИЙПЭы", 722: "CDHNRUwΗΝΠНСЯ", 740: "Ц", 748: "Ω", 750: "ю♀♂", 760: "Ф",
    778: "GOQΘΟОÖ", 781: "ω", 792: "Ъ", 798: "Φ", 802: "ш", 812: "њ", 823: "фщ", 833: "MmΜМ",
    835: "Ψ", 885: "Ы", 889: "%æ", 906: "љ", 917: "Ш", 923: "Ж", 938: "Щ", 944: "WœŴ",
    1000: "ÆŒ—…‰™→", 1010: "ЮЊ", 1015: "@", 1057: "Љ", 1073: "№",
})

BOLD_ITALIC = by_letter({
    238: "'", 278: " ,./I\\ijlΙι", 280: "|", 333: "!()-:;[]`ft", 389: "*r{}", 409: "τ", 450: "ξ",
    474: "\"", 479: "ε", 492: "ζ", 500: "z", 507: "к", 510: "з", 532: "ς", 534: "г", 549: "±",
    552: "э", 556: "#$0123456789J_aceksvxyγλνаесухé–", 558: "θ", 566: "κ", 578: "χ", 583: "ч",
    584: "+<=>^~×", 589: "я", 590: "Σ", 591: "υ", 594: "ь", 603: "μ", 604: "вн", 605: "ρ",
    610: "Γδ", 611: "?FLTZbdghnopquΖΤηοТийопрüß", 614: "Г", 615: "К", 618: "д", 619: "б", 620: "α",
    621: "β", 622: "л", 643: "З", 646: "ц", 657: "Ξ", 664: "σ", 667: "EPSVXYΕΛΡΥΧЕРХ", 671: "Δ",
    677: "У", 687: "Л", 704: "φ", 707: "ъ", 708: "БЧЬ", 712: "π", 718: "Π", 719: "ИЙПЭ",
    722: "&ABCDHKNRUΑΒΗΚΝАВДНС", 729: "ЦЯ", 736: "ж", 740: "м", 750: "♀♂", 773: "ψ",
    778: "GOQwΘΟОÖ", 781: "ΩФ", 822: "Φ", 829: "Ψ", 833: "MΜМ", 834: "ω", 854: "Ъы", 865: "ю",
    885: "ф", 889: "%mтшæ", 906: "њ", 927: "Ж", 935: "щ", 944: "WœŴ", 969: "љ", 975: "@", 979: "Ш",
    989: "Щ", 1000: "ЫÆŒ—…‰™→", 1042: "ЮЊ", 1094: "Љ", 1146: "№",
})
