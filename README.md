# Spotted Hat Knitting Charts

`hatchart` grows leopard spots or coral mazes into a two-color knitting chart that wraps around a
hat without a seam, and flags wherever the unused yarn would be carried too far.

    stet build -o tmp/hatchart
    tmp/hatchart 120 60 spots > hat.txt
    tmp/hatchart 48 12 mazes --seed 3

Give it the stitches around the hat, the rows, and `spots` or `mazes`. The last example prints a
key, and then this:

            40        30        20        10       1
            |         |         |         |        |
    -------#####......#####---------####......####-- 12
    -------#####......#####---------####......#####- 11
    -------#####......######.......#####......#####- 10
    .......#####.......######......#####......###### 9
    #.....#######.......#######..@@@@@@@@......##### 8
    @@@@@@@@@@@@@@@......@@@@@@@@@@@@@@@@@......@@@@ 7
    @@@@@@@@@@@@@@@@......@@@@@@@@@@@@@@@@@.....@@@@ 6
    @@@@@@@@@@@@@@@@@.......#######...######.....@@@ 5
    @@@@@@@@....######......######.....######.....@@ 4
    ######.......######......#####......#####....... 3
    --------------#####......####--------#####------ 2
    --------------######.....####--------#####------ 1
            |         |         |         |        |
            40        30        20        10       1

    16 strands are longer than 7 stitches. Catch the yarn that's named as you knit these stitches.
    Row 1: contrast 12-19 (8); contrast 35-6 (20, across the join)
    Row 2: contrast 12-19 (8); contrast 35-6 (20, across the join)
    …

    From one row into the next, 10 strands are longer than 7 stitches. Catch the yarn that's named here too.
    Row 1 stitch 35 to row 2 stitch 6: contrast (20)
    Row 2 stitch 35 to row 3 stitch 7: contrast (21)
    …

Knit from the bottom row up, and from right to left. `.` is the main color and `#` the contrast.
They become `-` and `@` where a long strand passes behind them. Each list names the yarn that's
carried, the stitches that it passes behind, and how many those are.

The flags and the first list take each row as a closed ring. On the needles, the yarn goes on from
the end of one row into the next, and the second list has the long strands that do so, flagged or
not. Where the two lists differ at the join, the second is what's on the needles. `--shift` just
moves the flags, but it may add strands to the second list, or take some away.

| Option | Default | What it does |
|-|-|-|
| `--limit N` | 7 | Flags strands that pass behind more than N stitches |
| `--seed N` | 1 | Chooses the starting pattern. The same seed always gives the same chart |
| `--steps N` | 20000 | Says how long the pattern grows |
| `--shift N` | 0 | Moves the pattern N stitches to the left, to choose what falls on the join |

## How it grows
It runs Gray-Scott reaction and diffusion with one cell for each stitch. The sides are joined, and
nothing flows past the top or bottom row. Levels are 16-bit whole numbers, and SIMD steps 32
neighboring stitches at a time. A hat that's large enough is cut into bands of rows, one for each
core. Once a pattern is exactly what it was 240 steps before, as spots usually are in the end, the
repeats are skipped. Neither changes the chart.

On four cores of a recent Xeon, a 120 by 60 hat takes about 20 ms and 2 MB, where the plain version
takes 4 s, and 1000 by 1000 takes just over a second. The extra cores stay busy for the whole run,
and on a typical hat they only save about a third of the time. So if you grow several charts at
once, set `STET_CORES=1`.

## What's proved, and what's only tested
**Proved,** for any hat, seed, limit and number of steps:
- **The chart is the plain version's.** The SIMD code grows exactly what the stitch-by-stitch
  version in src/plain.stet does, even where repeats are skipped (src/growth.stet). So do the bands,
  however the hat is cut and whenever they give up, given the assumption below (src/bands.stet).
- **The hat is never cut too thin.** Each band has all the rows that its neighbors need from it, on
  any number of cores (src/plan.stet).
- **The hat has no seam.** Shifting the starting pattern just shifts the plain version's printed
  symbols, flags and all (src/seam.stet).
- **Every strand that's longer than the limit is found,** including those that cross the join,
  taking each row as a closed ring. Each is found once, with its true place and length, and nothing
  else is (src/strands.stet).
- **The symbols are right.** Each is in its stitch's place, on a line with its row's number, and
  shows that stitch's color, flagged or not. It's flagged just if the stitch is in a run of one
  color that's longer than the limit (src/chart.stet and src/printout.stet).
- **Every long strand that runs into another row is found,** taking the stitches in knitting order.
  Each is found once, in that order, with its true ends and length, and nothing else is
  (src/spiral.stet).
- **No long strand on the needles goes unmentioned.** Every stitch that has one behind it is
  flagged, or lies within a strand of the second list (src/spiral.stet).
- **The lists are right.** Each has just the strands that were found for it, with their rows, the
  carried yarn, their first and last stitches and their lengths, and its total is their number. The
  second is left out just if it has none (src/chart.stet and src/printout.stet).
- **That's what is printed.** Apart from `--help`, a run that exits with 0 has printed the heading,
  and then that chart and its lists, with just the stitches and rows that were asked for. It only
  returns another code if the command line is refused or output is lost (src/main.stet).

**Where the proofs stop:**
- The prover can't see inside a lock. So on several cores, the first and last points assume that the
  bands and rows which come out of the locks belong to this hat. It's proved that every band is made
  from this hat, and tests cover the locks. Nothing is assumed about order or timing.
- They're about runs that finish. They don't rule out a run that hangs, runs out of memory or is
  stopped by a check below, and they don't say that any repeat is ever skipped.
- The plain version uses the tool's own starting pattern and presets, including the levels of dye
  that make each color. The heading, the key and the ruler are taken as they come.

**Only tested:**
- The bands finish, in any order and on real threads, and a pattern that has settled is skipped.
- The built program, with its vector instructions and threads, prints what the plain version does
  on whole hats (test/plain.stet), and old seeds still give the same charts (test/run.sh).
- The reaction follows Gray-Scott's equations, dye spreads to just its neighbors, and the join gets
  its share of the starting drops.
- Spots and mazes look like themselves, on hats from 64 by 20 to 120 by 60.
- How the command line is read, and which ones are refused. No hat is refused for its size unless it
  has over 2^48 stitches, and the largest that the tests grow is 1100 by 1000.
- The heading, the key, the ruler, and the warning of a blank chart.

**Checked at run time,** where a mistake would stop the program before it printed a wrong chart:
- A margin gets the right rows at the right step, and is filled again before each round.
- The finished bands cover the hat, and have all taken the same number of steps.
- Some indexes and sizes.
