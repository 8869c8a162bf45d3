# Spotted Hat Knitting Charts

`hatchart` grows leopard spots or coral mazes into a two-color knitting chart that wraps around a
hat without a seam. It flags each long strand, where the unused yarn is carried behind too many
stitches, and it can write out directions that say where to catch that yarn.

## Getting a chart and directions
Build the program, and give it the stitches around the hat, the rows, and `spots` or `mazes`. This
saves a whole hat in hat.txt:

    stet build -o tmp/hatchart
    tmp/hatchart 120 60 spots --directions > hat.txt

Here is a small example, with all that it prints:

    $ tmp/hatchart 24 8 mazes --seed 39 --directions
    hatchart 24 8 mazes --limit 7 --seed 39 --steps 20000 --shift 0 --directions

    Knit from the bottom row up, and each row from right to left.
      . main color       - main color, with a long strand behind it
      # contrast color   @ contrast color, with a long strand behind it

        20        10       1
        |         |        |
    #.......#####.......#### 8
    ##......######......#### 7
    ###.....#######......### 6
    ####.....#######.....### 5
    #####.....#######.....## 4
    #####......#######.....# 3
    ######......######...... 2
    .#####.......#####...... 1
        |         |        |
        20        10       1

    No strand within a row is longer than 7 stitches.

    From one row into the next, 1 strand is longer than 7 stitches. Catch the yarn that's named here too.
    Row 4 stitch 20 to row 5 stitch 3: main (8)

    Working chart. At a catch, knit the stitch and catch the other yarn behind it.
      . main color (MC)       o main color, with a catch
      # contrast color (CC)   X contrast color, with a catch

        20        10       1
        |         |        |
    #.......#####.......#### 8
    ##......######......#### 7
    ###.....#######......### 6
    ####.....#######.....### 5
    #X###.....#######.....## 4
    #####......#######.....# 3
    ######......######...... 2
    .#####.......#####...... 1
        |         |        |
        20        10       1

    Row 1: k6 MC, k5 CC, k7 MC, k5 CC, k1 MC
    Row 2: k6 MC, k6 CC, k6 MC, k6 CC
    Row 3: k1 CC, k5 MC, k7 CC, k6 MC, k5 CC
    Row 4: k2 CC, k5 MC, k7 CC, k5 MC, k3 CC, k1 CC (catch), k1 CC
    Row 5: k3 CC, k5 MC, k7 CC, k5 MC, k4 CC
    Row 6: k3 CC, k6 MC, k7 CC, k5 MC, k3 CC
    Row 7: k4 CC, k6 MC, k6 CC, k6 MC, k2 CC
    Row 8: k4 CC, k7 MC, k5 CC, k7 MC, k1 CC

    Stitches: 94 MC, 98 CC. Catches: 1.

The first line is the command that grows the same chart again. Knit from the working chart or the
written rows, which each begin at stitch 1. Without `--directions`, you only get the first chart and
its lists.

The flags and the first list take each row as a closed ring. On the needles, the yarn goes on from
one row into the next, and the second list has the long strands that do so, flagged or not. Where
the two differ at the join, trust the second. Each list names the carried yarn, the stitches that it
passes behind, and how many those are.

| Option | Default | What it does |
|-|-|-|
| `--limit N` | 7 | It flags strands that pass behind more than N stitches. |
| `--seed N` | 1 | It chooses the starting pattern. The same seed always gives the same chart. |
| `--steps N` | 20000 | It says how long the pattern grows. |
| `--shift N` | 0 | It moves the pattern and its flags N stitches to the left, or to the right if N is negative. That may change the second list and the catches. |
| `--directions` | | It adds the working chart, the written rows and the totals. |
| `--jogless` | | It moves catches off stitch 1, and needs `--directions`. |

On four cores, a 120 by 60 hat took about 25 ms, and 1000 by 1000 a little over 2 s. Those times are
rough, and vary with the machine. Extra cores stay busy and save little on a typical hat, so set
`STET_CORES=1` if you grow several charts at once.

### If the pattern doesn't come out
A chart can come out in one color, or as plain stripes, where each row is one color or all the rows
have the same colors. It's still printed and the exit code is 0, but a warning on standard error
suggests another seed or a larger hat. Stripes are rare on a whole hat and common on a narrow band,
and a hat of one row, or one stitch around, always gets a warning.

**A chart that's only nearly stripes gets no warning,** even if it's just one stitch away.
`64 20 mazes --seed 1063` gives bars that waver a little, so look at a chart before you knit it.

## Where the catches go
Catches follow the needles. They're placed in knitting order, in every whole run of one color,
within a row or across rows. Let R be the run's stitches after its last catch, or all of them if it
has none yet. While R is over the limit, another catch is added in three steps:
1. **Space them evenly.** N is R / (limit + 1), and the aim is stitch (R + 1) / (N + 1) of those R,
   counting from 1. Both are rounded down. With limit 7, that's the 4th of 8, or the 7th of 20.
2. **Don't stack them,** since stacked catches show through. A stitch is blocked if the one just
   below it is a catch. Of the first limit + 1 of the R stitches, the catch takes the unblocked one
   that's nearest the aim, even in another row. In a tie, it takes the later one.
3. If all of those are blocked, it takes the aim anyway. The totals then end with the number of such
   catches, as in `Stacked: 3.`

With limit 0, every stitch is a catch.

### A jogless join
If you hide the step at the join by knitting stitch 1 together with the stitch below it, a catch
there makes a lump. With `--jogless`, a catch that would go on stitch 1 goes on stitch 2. Placing
goes on from there, so later catches and their total may change.

A catch can only move to one of the first limit + 1 of the R stitches, and to an unblocked one if
there is any.
- **If stitch 2 won't do,** the catch takes the nearest stitch that will and isn't a stitch 1, or in
  a tie the later one. That's usually the last stitch of the row before.
- **If no such stitch will do,** it stays on stitch 1. That's always so with limit 0 or on a hat
  that's one stitch around, and it's common with limit 1 or 2. A last line then names those rows, as
  in `Still a catch on stitch 1: rows 27, 44.`

Each catch is only judged against those that are already placed, so another placing might stack
fewer, or leave fewer on stitch 1. With limit 1 or 2, `--jogless` can even leave more on stitch 1,
and with limit 1 it often stacks more.

## What's proved, and what's only tested
The pattern grows by Gray-Scott reaction and diffusion, with one cell for each stitch. The program
uses vector instructions and several cores, and skips the repeats of a pattern that has settled. A
plain version in src/plain.stet goes a stitch at a time.

**These are proved** for any hat, seed, limit and number of steps:
- The chart is exactly the plain version's, given the assumption about locks below. The hat is never
  cut into bands of rows that are too thin for the cores to share.
- The hat has no seam: shifting the starting pattern just shifts the first chart, flags and all.
- Each symbol shows its stitch's color, and is flagged just if a long strand of its ring passes
  behind it. Each list has just its long strands, once each, with the true yarn, ends and length.
  Every stitch with a long strand behind it on the needles is flagged or in the second list.
- No yarn passes behind more than the limit of uncaught stitches in succession, and a strand within
  the limit has no catch. Each catch is where the rules above put it.
- `--jogless` only affects the heading and the directions. It keeps every catch before the first on
  a stitch 1, and its last line names just the rows that still begin with one.
- The working chart and the written rows have the first chart's colors and the same catches, and the
  totals count them correctly.
- Apart from `--help`, a run that exits with 0 has printed just what was asked for, with the one
  warning that its chart calls for, if any. It only returns another code if the command line is
  refused or output is lost.

**The proofs have limits:**
- The prover can't see inside a lock. So on several cores, it assumes that the bands and rows which
  come out of the locks belong to this hat. It assumes nothing about order or timing.
- They're about runs that finish, so they don't rule out one that hangs, runs out of memory or is
  stopped by a check. The program checks as it runs that the bands get the right rows at the right
  step and finish with the whole hat, and it checks some indexes and sizes.
- The plain version shares the program's starting pattern and presets, including the levels of dye
  that make each color, so a mistake in those would be in both.

**These are only tested:**
- The locks work, the bands finish, and a settled pattern's repeats are skipped.
- The built program prints what the plain version does, old seeds give the same charts, and the
  directions match those that a separate script works out.
- Growth follows Gray-Scott's equations, and the join gets its share of the starting drops of dye.
- Spots and mazes look like themselves for the first few seeds, on three hats from 64 by 20 to 120
  by 60. That measure is rough, and can pass a chart that's nearly stripes.
- The command line is read correctly. No hat is refused for its size unless it has over 2^48
  stitches, but the largest that the tests grow is 1100 by 1000.
- The heading, the keys and the ruler of stitch numbers are right, and a run that succeeds puts
  nothing but a warning on standard error.
