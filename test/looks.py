#!/usr/bin/env python3
"""Grows full-size charts with the built program, and checks that they look like their pattern."""
import random

from hatchart import colors_of, output_of, read_chart


def contrast_stitches(stitches, rows, pattern, seed):
    chart = read_chart(output_of(f"{stitches} {rows} {pattern} --seed {seed}"), stitches, rows)
    colors = [colors_of(row) for row in chart]
    return {(x, y) for y, row in enumerate(colors) for x, color in enumerate(row) if color == "#"}


def shape_sizes(contrast, stitches):
    """Returns the size of each group of stitches that touch, even across the join."""
    left, sizes = set(contrast), []
    while left:
        shape = [left.pop()]
        for x, y in shape:
            touching = {((x + dx) % stitches, y + dy) for dx in (-1, 0, 1) for dy in (-1, 0, 1)}
            shape.extend(touching & left)
            left -= touching
        sizes.append(len(shape))
    return sizes


def looks_like(pattern, contrast, stitches, rows):
    if not 0.2 < len(contrast) / (stitches * rows) < 0.6:
        return False

    # In plain stripes, every row or column that has any contrast has it from end to end.
    columns_used, rows_used = {x for x, _ in contrast}, {y for _, y in contrast}
    if len(contrast) in (len(rows_used) * stitches, len(columns_used) * rows):
        return False

    # A rosette has about 35 stitches, so a shape of over 80 is a winding line.
    in_lines = sum(size for size in shape_sizes(contrast, stitches) if size > 80)
    if pattern == "spots":
        return in_lines < len(contrast) / 3
    return in_lines > len(contrast) * 2 / 3


def grows_its_pattern(stitches, rows, pattern, seed):
    return looks_like(pattern, contrast_stitches(stitches, rows, pattern, seed), stitches, rows)


# Small hats get the most seeds, since that's where a pattern is likeliest to die out.
for stitches, rows, seeds in [(120, 60, 2), (72, 30, 3), (64, 20, 8)]:
    for pattern in ["spots", "mazes"]:
        for seed in range(1, seeds + 1):
            case = (stitches, rows, pattern, seed)
            assert grows_its_pattern(*case), case

# These seeds grow plain stripes.
for case in [(64, 20, "mazes", 422), (72, 20, "mazes", 1204), (120, 7, "spots", 1)]:
    assert not grows_its_pattern(*case), case

# Plain stripes are neither pattern, whichever way they run and however wide they are.
rng = random.Random(1)
for _ in range(200):
    stitches, rows, is_upright = rng.randint(1, 120), rng.randint(1, 60), rng.choice([False, True])
    colors = []
    while len(colors) < max(stitches, rows):
        colors += [False] * rng.randint(1, 12) + [True] * rng.randint(1, 8)
    places = [(x, y) for x in range(stitches) for y in range(rows)]
    contrast = {(x, y) for x, y in places if colors[x if is_upright else y]}
    for pattern in ["spots", "mazes"]:
        assert not looks_like(pattern, contrast, stitches, rows), (pattern, stitches, rows, colors)
