"""Trees as the scripts hold them.

A tip is its name. In a tree of pairs an ancestor is a tuple, and in a gene file it's a list of its
children and then its label.
"""
import re


def tips(tree):
    return [tree] if isinstance(tree, str) else [tip for child in tree for tip in tips(child)]


def subtrees(tree):
    """Lists each after those below it, which is the table's order."""
    return [tree] if isinstance(tree, str) else subtrees(tree[0]) + subtrees(tree[1]) + [tree]


def newick(tree):
    return tree if isinstance(tree, str) else "(%s,%s)" % tuple(map(newick, tree))


def file_text(node):
    return node if isinstance(node, str) else "(%s)%s" % (",".join(map(file_text, node[:-1])), node[-1])


def read_pairs(text):
    """Reads what --tree wrote, without its labels."""
    stack = []
    for token in re.findall(r"\)[^,);]*|[^(),;\n]+", text):
        if token.startswith(")"):
            stack[-2:] = [tuple(stack[-2:])]
        else:
            stack.append(token)
    [tree] = stack
    return tree
