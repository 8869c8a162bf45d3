# Spotted Hat Knitting Charts

`hatchart` grows leopard spots or coral mazes into a two-color knitting chart that wraps around a
hat without a seam, and flags wherever the unused yarn would be carried too far.

    stet build -o tmp/hatchart
    tmp/hatchart 120 60 spots > hat.txt
    tmp/hatchart 48 12 mazes --seed 3

Give it the stitches around the hat, the rows, and `spots` or `mazes`. The last example prints a
key, and then this:

            40        30        20        10       1
            |         |         |         |        |
    -------#####......#####---------####......####-- 12
    -------#####......#####---------####......#####- 11
    -------#####......######.......#####......#####- 10
    .......#####.......######......#####......###### 9
    #.....#######.......#######..@@@@@@@@......##### 8
    @@@@@@@@@@@@@@@......@@@@@@@@@@@@@@@@@......@@@@ 7
    @@@@@@@@@@@@@@@@......@@@@@@@@@@@@@@@@@.....@@@@ 6
    @@@@@@@@@@@@@@@@@.......#######...######.....@@@ 5
    @@@@@@@@....######......######.....######.....@@ 4
    ######.......######......#####......#####....... 3
    --------------#####......####--------#####------ 2
    --------------######.....####--------#####------ 1
            |         |         |         |        |
            40        30        20        10       1

    16 strands are longer than 7 stitches. Catch the yarn that's named as you knit these stitches.
    Row 1: contrast 12-19 (8); contrast 35-6 (20, across the join)
    Row 2: contrast 12-19 (8); contrast 35-6 (20, across the join)
    …

Knit from the bottom row up, and from right to left. `.` is the main color and `#` the contrast.
They become `-` and `@` where a long strand passes behind them. The list names the yarn that's
carried, the stitches that it passes behind, and how many those are.

| Option | Default | What it does |
|-|-|-|
| `--limit N` | 7 | Flags strands that pass behind more than N stitches |
| `--seed N` | 1 | Chooses the starting pattern. The same seed always gives the same chart |
| `--steps N` | 20000 | Says how long the pattern grows |
| `--shift N` | 0 | Moves the pattern N stitches to the left, to choose what falls on the join |

## How it grows
It runs Gray-Scott reaction and diffusion with one cell for each stitch. The sides are joined, and
nothing flows past the top or bottom row. Levels are 16-bit whole numbers, and SIMD steps 32
neighboring stitches at a time. A hat that's large enough is cut into bands of rows, one for each
core. Once a pattern repeats exactly, as spots usually do in the end, the repeats are skipped.
Neither changes the chart.

On four cores of a recent Xeon, a 120 by 60 hat takes about 20 ms and 2 MB, where the plain version
takes 4 s, and 1000 by 1000 takes just over a second. The extra cores stay busy for the whole run,
and on a typical hat they only save about a third of the time. So if you grow several charts at
once, set `STET_CORES=1`.

## What's proved, and what's only tested
**Proved,** for any row of colors and any limit (src/strands.stet):
- Every strand that's longer than the limit is found, including those that cross the join. Each is
  found once, with its true place and length, and nothing else is.
- Every stitch in a run of one color that's longer than the limit is flagged, and no other is.

**Only tested:**
- The flags and strands are printed in the right places, on a chart of the size asked for.
- The SIMD code grows exactly what the plain stitch-by-stitch version in src/growth.tests does.
- Skipping repeats and growing in bands don't change the chart, whatever the cores' timing.
- Shifting the starting pattern just shifts the finished chart.
- Spots and mazes look like themselves, on hats from 64 by 20 to 120 by 60.

**Checked at run time:** some indexes and sizes in the grid and its bands, where a mistake would stop
the program.
