"""Reads the geometry of a picture back from its SVG."""
import re


def layers_of(svg):
    return {group.get("id"): group for group in svg.iter()}


def numbers(text):
    return [int(number) for number in re.findall(r"-?\d+", text)]


def points_along(path, steps):
    """Returns points along an SVG path, with `steps` of them for each curve or straight piece."""
    points = []
    for command, text in re.findall(r"([A-Z])([^A-Z]*)", path):
        values = numbers(text)
        if command == "M":
            points.append(tuple(values))
        elif command != "Z":
            start = points[-1]
            if command == "C":
                controls = [start, values[0:2], values[2:4], values[4:6]]
            else:
                end = {"H": (values[0], start[1]), "V": (start[0], values[0])}[command]
                controls = [start, start, end, end]
            for step in range(1, steps + 1):
                t = step / steps
                weights = [(1 - t) ** 3, 3 * t * (1 - t) ** 2, 3 * t * t * (1 - t), t ** 3]
                points.append(tuple(
                    round(sum(w * control[axis] for w, control in zip(weights, controls)), 6)
                    for axis in (0, 1)))
    return points


class Branch:
    def __init__(self, path):
        self.name, counts = path[0].text.split(": ")
        self.counts = numbers(counts)
        self.color = path.get("fill")
        self.outline = points_along(path.get("d"), 24)
        self.left = min(x for x, _ in self.outline)
        self.right = max(x for x, _ in self.outline)

    def holds(self, point):
        x, y = point
        if not self.left < x <= self.right:
            return False
        edges = zip(self.outline, self.outline[1:] + self.outline[:1])
        heights = [ay + (by - ay) * (x - ax) / (bx - ax)
                   for (ax, ay), (bx, by) in edges if min(ax, bx) < x <= max(ax, bx)]
        return min(heights) + 2 < y < max(heights) - 2


def bounds(points):
    xs, ys = zip(*points)
    return min(xs), min(ys), max(xs), max(ys)


def overlap(a, b):
    return a[0] <= b[2] and b[0] <= a[2] and a[1] <= b[3] and b[1] <= a[3]
