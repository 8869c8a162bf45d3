"""Runs the built program and reads its first chart, for the scripts in this folder."""
import os
import re
import subprocess


def output_of(arguments):
    """Returns what the command prints, which has to succeed."""
    return subprocess.check_output([os.environ["PROGRAM"], *arguments.split()], text=True)


def read_chart(printed, stitches, rows):
    """Returns the rows' symbols from the brim up, each from stitch 1 on, and checks their size."""
    lines = re.findall(r"^([-.#@]+) (\d+)$", printed, re.M)[::-1]
    assert [int(number) for _, number in lines] == list(range(1, rows + 1))
    assert all(len(symbols) == stitches for symbols, _ in lines)
    return [symbols[::-1] for symbols, _ in lines]


def colors_of(symbols):
    """Leaves out the flags."""
    return symbols.replace("-", ".").replace("@", "#")
