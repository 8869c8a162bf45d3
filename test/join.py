#!/usr/bin/env python3
"""Reads a typical hat's printed chart as a knitter would, with the join in several places."""
import re

from hatchart import colors_of, output_of, read_chart

STITCHES, ROWS, LIMIT = 120, 60, 5


def read_page(pattern, shift):
    """Returns the chart's rows, and the strands in each list."""
    text = output_of(f"{STITCHES} {ROWS} {pattern} --limit {LIMIT} --shift {shift}")
    rows = read_chart(text, STITCHES, ROWS)
    first_list = [
        (int(row), yarn, int(first), int(last), int(length))
        for row, line in re.findall(r"^Row (\d+): (.*)$", text, re.M)
        for yarn, first, last, length in re.findall(r"(\w+) (\d+)-(\d+) \((\d+)", line)
    ]
    return rows, first_list, re.findall(r"^Row \d+ stitch .*$", text, re.M)


def expected_first_list(row, marks):
    """Cuts the ring where its color changes, and checks the flags on each run."""
    colors = colors_of(marks)
    cut = next((at for at in range(STITCHES) if colors[at] != colors[at - 1]), 0)
    for run in re.finditer(r"\.+|#+", colors[cut:] + colors[:cut]):
        stitches = [(cut + at) % STITCHES for at in range(*run.span())]
        is_long = len(stitches) > LIMIT
        assert all((marks[at] in "-@") == is_long for at in stitches), (row, marks)
        if is_long:
            carried = "contrast" if run[0][0] == "." else "main"
            yield row, carried, stitches[0] + 1, stitches[-1] + 1, len(stitches)


def expected_second_list(rows):
    """Follows the yarn from each row into the one above."""
    colors = colors_of("".join(rows))
    for run in re.finditer(r"\.+|#+", colors):
        row, first = divmod(run.start(), STITCHES)
        last_row, last = divmod(run.end() - 1, STITCHES)
        if len(run[0]) > LIMIT and row != last_row:
            carried = "contrast" if run[0][0] == "." else "main"
            ends = f"Row {row + 1} stitch {first + 1} to row {last_row + 1} stitch {last + 1}"
            yield f"{ends}: {carried} ({len(run[0])})"


for pattern in ["spots", "mazes"]:
    charts = {shift: read_page(pattern, shift) for shift in [0, 1, 67]}
    unshifted = charts[0][0]
    for shift, (rows, first_list, second_list) in charts.items():
        assert rows == [marks[-shift:] + marks[:-shift] for marks in unshifted]
        assert sorted(first_list) == sorted(
            strand
            for row, marks in enumerate(rows, 1)
            for strand in expected_first_list(row, marks)
        )
        assert any(last < first for _, _, first, last, _ in first_list), "none crosses the join"
        assert second_list == list(expected_second_list(rows))
        assert second_list, "no strand runs into the next row"
