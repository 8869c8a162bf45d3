#!/usr/bin/env python3
"""Works out whole hats' directions from their first charts, as a knitter would by hand."""
import re

from hatchart import colors_of, output_of, read_chart

NAMES = {".": "MC", "o": "MC (catch)", "#": "CC", "X": "CC (catch)"}


def off_first_stitch(planned, allowed, stitches):
    """Returns stitch 2 if that's allowed, or else the nearest that is and isn't a stitch 1."""
    others = [at for at in allowed if at % stitches != 0]
    if planned + 1 in others:
        return planned + 1
    return min(others, key=lambda at: (abs(at - planned), -at), default=planned)


def place_catches(colors, stitches, limit, is_jogless):
    """Returns the catches, and how many of them had no unblocked stitch to take."""
    catches, stacked = set(), 0
    for run in re.finditer(r"\.+|#+", colors):
        rest = range(*run.span())
        while len(rest) > limit:
            aim = rest[(len(rest) + 1) // (len(rest) // (limit + 1) + 1) - 1]
            unblocked = [at for at in rest[: limit + 1] if at - stitches not in catches]
            taken = min(unblocked, key=lambda at: (abs(at - aim), -at), default=aim)
            if is_jogless and taken % stitches == 0:
                taken = off_first_stitch(taken, unblocked or rest[: limit + 1], stitches)
            catches.add(taken)
            stacked += not unblocked
            rest = range(taken + 1, rest.stop)
    return catches, stacked


def check(stitches, rows, limit, options):
    arguments = f"{stitches} {rows} {options} --limit {limit} --directions"
    _, _, first_chart, *_, working_chart, written_rows, totals = output_of(arguments).split("\n\n")
    colors = colors_of("".join(read_chart(first_chart, stitches, rows)))
    lines = first_chart.split("\n")
    assert len(lines) == 2 + rows + 2

    catches, stacked = place_catches(colors, stitches, limit, "--jogless" in arguments)
    symbols = "".join("oX"[c == "#"] if at in catches else c for at, c in enumerate(colors))
    charted, written = [], []
    for row, marks in enumerate(re.findall("." * stitches, symbols), 1):
        groups = re.findall(r"\.+|#+|o|X", marks)
        instructions = [f"k{len(group)} {NAMES[group[0]]}" for group in groups]
        charted.insert(0, f"{marks[::-1]} {row}")
        written.append(f"Row {row}: {', '.join(instructions)}")

    assert working_chart.split("\n") == lines[:2] + charted + lines[-2:], arguments
    assert written_rows.split("\n") == written, arguments
    counts = f"{colors.count('.'):,} MC, {colors.count('#'):,} CC. Catches: {len(catches):,}."
    remark = f" Stacked: {stacked:,}." if stacked else ""
    left = re.findall(r"^Row (\d+): k1 .C \(catch\)", written_rows, re.M)
    notice = ""
    if left and "--jogless" in arguments:
        notice = f"Still a catch on stitch 1: row{'s' * (len(left) > 1)} {', '.join(left)}.\n"
    assert totals == f"Stitches: {counts}{remark}\n{notice}", arguments


for pattern in ["spots", "mazes"]:
    for limit in [0, 1, 2, 3, 7, 20, 119, 120]:
        for shift in [0, 67]:
            check(120, 60, limit, f"{pattern} --shift {shift}")
            check(120, 60, limit, f"{pattern} --shift {shift} --jogless")

check(1100, 1000, 7, "spots --steps 20")
check(1100, 1000, 7, "spots --steps 20 --jogless")
check(3, 2000, 1, "spots --steps 20 --jogless")
