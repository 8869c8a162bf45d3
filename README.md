# Spotted Hat Knitting Charts

`hatchart` grows leopard spots or coral mazes into a two-color knitting chart that wraps around a
hat without a seam, and flags wherever the unused yarn would be carried too far.

    stet build -o tmp/hatchart
    tmp/hatchart 120 60 spots > hat.txt
    tmp/hatchart 48 12 mazes --seed 3

Give it the stitches around the hat, the rows, and `spots` or `mazes`. The last example prints a
key, and then this:

            40        30        20        10       1
            |         |         |         |        |
    -------#####......#####---------####......####-- 12
    -------#####......#####---------####......#####- 11
    -------#####......######.......#####......#####- 10
    .......#####.......######......#####......###### 9
    #.....#######.......#######..@@@@@@@@......##### 8
    @@@@@@@@@@@@@@@......@@@@@@@@@@@@@@@@@......@@@@ 7
    @@@@@@@@@@@@@@@@......@@@@@@@@@@@@@@@@@.....@@@@ 6
    @@@@@@@@@@@@@@@@@.......#######...######.....@@@ 5
    @@@@@@@@....######......######.....######.....@@ 4
    ######.......######......#####......#####....... 3
    --------------#####......####--------#####------ 2
    --------------######.....####--------#####------ 1
            |         |         |         |        |
            40        30        20        10       1

    16 strands are longer than 7 stitches. Catch the yarn that's named as you knit these stitches.
    Row 1: contrast 12-19 (8); contrast 35-6 (20, across the join)
    Row 2: contrast 12-19 (8); contrast 35-6 (20, across the join)
    …

    From one row into the next, 10 strands are longer than 7 stitches. Catch the yarn that's named here too.
    Row 1 stitch 35 to row 2 stitch 6: contrast (20)
    Row 2 stitch 35 to row 3 stitch 7: contrast (21)
    …

Knit from the bottom row up, and from right to left. `.` is the main color and `#` the contrast.
They become `-` and `@` where a long strand passes behind them. Each list names the yarn that's
carried, the stitches that it passes behind, and how many those are.

The flags and the first list take each row as a closed ring. On the needles, the yarn goes on from
the end of one row into the next, and the second list has the long strands that do so, flagged or
not. Where the two lists differ at the join, the second is what's on the needles. `--shift` just
moves the flags, but it may add strands to the second list, or take some away.

| Option | Default | What it does |
|-|-|-|
| `--limit N` | 7 | Flags strands that pass behind more than N stitches |
| `--seed N` | 1 | Chooses the starting pattern. The same seed always gives the same chart |
| `--steps N` | 20000 | Says how long the pattern grows |
| `--shift N` | 0 | Moves the pattern N stitches to the left, to choose what falls on the join |
| `--directions` | | Adds a working chart, written rows and totals, with every catch placed |
| `--jogless` | | Moves catches off stitch 1, and names the rows where one stays. It needs `--directions` |

### If the pattern doesn't come out
Not every seed grows spots or a maze. A chart can come out in one color, or as plain stripes. It's
still printed and the exit code is 0, but one of these follows on standard error:

    hatchart: the chart came out in one color. Try another --seed or a larger hat.
    hatchart: the chart came out as plain stripes. Try another --seed or a larger hat.

A chart is plain stripes if it has both colors, and either each row is one color or all its rows are
alike. Only colors count, and not flags or catches. So a hat of one row, or one stitch around,
always gets one warning or the other.

Stripes are common on a narrow band. `32 10 mazes` gives them for one seed in four, and
`120 7 spots` for nearly all. They're rare on a whole hat: of seeds 1 to 2,000, only 422 gives them
for `64 20 mazes`, and none does for either pattern at 120 by 60.

**A chart that's only nearly stripes gets no warning,** even if it's just one stitch away. `64 20
mazes --seed 1063` is upright bars that waver a little, and nothing is said. So look at a chart
before you knit it.

## Directions to knit from
The lists say which strands to catch, and `--directions` says where. A catch is a stitch that's
knitted in its own color, with the other yarn caught behind it. After its usual output,
`hatchart 24 8 mazes --seed 39 --directions` prints a second key, and then this:

        20        10       1
        |         |        |
    #.......#####.......#### 8
    ##......######......#### 7
    ###.....#######......### 6
    ####.....#######.....### 5
    #X###.....#######.....## 4
    #####......#######.....# 3
    ######......######...... 2
    .#####.......#####...... 1
        |         |        |
        20        10       1

    Row 1: k6 MC, k5 CC, k7 MC, k5 CC, k1 MC
    …
    Row 4: k2 CC, k5 MC, k7 CC, k5 MC, k3 CC, k1 CC (catch), k1 CC
    …

    Stitches: 94 MC, 98 CC. Catches: 1.

The working chart has `.` for the main color (MC) and `#` for the contrast (CC), which become `o`
and `X` at a catch. Each written row begins at stitch 1.

Catches follow the needles. They're placed in knitting order, in every whole run of one color,
within a row or across rows. Let R be the run's stitches after its last catch, or all of them if it
has none yet. While R is over the limit, another catch is added:
1. **Space them evenly.** N is R / (limit + 1), and the aim is stitch (R + 1) / (N + 1) of those R,
   counting from 1. Both are rounded down. With limit 7, that's the 4th of 8, or the 7th of 20.
2. **Don't stack them,** since stacked catches show through. A stitch is blocked if the one just
   below it is a catch. Of the first limit + 1 of the R stitches, the catch takes the unblocked one
   that's nearest the aim, even in another row. In a tie, it takes the later one.
3. If all of those are blocked, it takes the aim anyway. The totals then end with the number of such
   catches, as in `Stacked: 3.`

With limit 0, every stitch is a catch. Catches are placed after `--shift`, so it may change them.

### A jogless join
If you hide the step at the join by knitting stitch 1 together with the stitch below it, a catch
there makes a lump. With `--jogless`, a catch that would go on stitch 1 of a row goes on stitch 2.
So `hatchart 24 8 mazes --seed 39 --shift 2 --directions --jogless` has the second of these rows in
place of the first:

    Row 5: k1 CC (catch), k4 CC, k5 MC, k7 CC, k5 MC, k2 CC
    Row 5: k1 CC, k1 CC (catch), k3 CC, k5 MC, k7 CC, k5 MC, k2 CC

Placing goes on from where the catch now is, so later catches and their total may change. Earlier
catches don't, and nor do the colors, the flags or the lists.

A move never carries the yarn past your limit, or stacks a catch that needn't be. So it has to be to
one of the first limit + 1 of the R stitches, and to an unblocked one if there is any.
- **If stitch 2 won't do,** the catch takes the nearest stitch that will and isn't a stitch 1, or in
  a tie the later one. That's usually the last stitch of the row before.
- **If no such stitch will do,** it stays on stitch 1. That's always so with limit 0 or on a hat
  that's one stitch around, and it's common with limit 1 or 2. With limit 3, 4, 5 or 7, it didn't
  happen in 400 hats of 120 by 60.

If any catch stays, one last line follows the totals, and names every row that begins with one, from
the bottom up. `hatchart 120 60 spots --limit 2 --directions --jogless` ends with this:

    Still a catch on stitch 1: rows 27, 44.

The line is left out if there are none, or without `--jogless`.

## How it grows
It runs Gray-Scott reaction and diffusion with one cell for each stitch. The sides are joined, and
nothing flows past the top or bottom row. Levels are 16-bit whole numbers, and SIMD steps 32
neighboring stitches at a time. A hat that's large enough is cut into bands of rows, one for each
core. Once a pattern is exactly what it was 240 steps before, as spots usually are in the end, the
repeats are skipped. Neither changes the chart.

On four cores of a recent Xeon, a 120 by 60 hat takes about 20 ms and 2 MB, where the plain version
takes 4 s, and 1000 by 1000 takes just over a second. The extra cores stay busy for the whole run,
and on a typical hat they only save about a third of the time. So if you grow several charts at
once, set `STET_CORES=1`.

## What's proved, and what's only tested
**Proved,** for any hat, seed, limit and number of steps:
- **The chart is the plain version's.** The SIMD code grows exactly what the stitch-by-stitch
  version in src/plain.stet does, even where repeats are skipped (src/growth.stet). So do several
  cores, however the hat is cut into bands and however busy they are, given the assumption about
  locks below (src/bands.stet).
- **The hat is never cut into bands that are too thin.** On any number of cores, each band has all
  the rows that its neighbors need from it (src/plan.stet).
- **The hat has no seam.** Shifting the starting pattern just shifts the symbols of the plain
  version's first chart, flags and all (src/seam.stet).
- **Every strand that's longer than the limit is found,** including those that cross the join,
  taking each row as a closed ring. Each is found once, with its true place and length, and nothing
  else is (src/strands.stet).
- **The symbols are right.** Each is in its stitch's place, on a line with its row's number, and
  shows that stitch's color, flagged or not. It's flagged just if the stitch is in a run of one
  color that's longer than the limit (src/chart.stet and src/printout.stet).
- **Every long strand that runs into another row is found,** taking the stitches in knitting order.
  Each is found once, in that order, with its true ends and length, and nothing else is
  (src/spiral.stet).
- **No long strand on the needles goes unmentioned.** Every stitch that has one behind it is
  flagged, or lies within a strand of the second list (src/spiral.stet).
- **The lists are right.** Each has just the strands that were found for it, with their rows, the
  carried yarn, their first and last stitches and their lengths, and its total is their number. The
  second is left out just if it has none (src/chart.stet and src/printout.stet).
- **Every long strand is caught in time.** In knitting order, no yarn passes behind more than the
  limit of uncaught stitches in succession, and a strand within the limit has no catch
  (src/catches.stet).
- **Each catch is where the three steps put it,** unless `--jogless` moves it. Either way, it's only
  stacked if every stitch that step 2 could take is blocked (src/catches.stet).
- **`--jogless` moves a catch off stitch 1 if it can.** It takes stitch 2, or else the nearest that
  will do, which may be in the row before. It only stays if each stitch that it could move to would
  carry the yarn too far, stack it needlessly or be a stitch 1 too (src/catches.stet).
- **`--jogless` keeps the earlier catches.** Those before the hat's first catch on a stitch 1 stay
  where they were. If there's no such catch, or the hat is one stitch around, the catches don't
  change at all (src/catches.stet).
- **`--jogless` tells you where a catch stays.** Its last line names just the written rows that
  begin with a catch, once each and from the bottom up, and is left out just if there are none
  (src/directions.stet and src/printout.stet).
- **The directions agree with the chart.** The working chart and the written rows both have the
  first chart's colors, stitch for stitch, and just those catches. Each catch is a step of its own,
  and every other step is as long as it can be. The totals count each color's stitches, the catches,
  and those that sit directly above another (src/directions.stet and src/printout.stet).
- **That's what is printed.** Apart from `--help`, a run that exits with 0 has printed the heading,
  that chart and its lists, with just the stitches and rows that were asked for, and then its
  directions if `--directions` was given. `--jogless` only affects the heading and the directions.
  A run only returns another code if the command line is refused or output is lost (src/main.stet).
- **A chart of one color or plain stripes gets its one warning,** and no other chart gets either, in
  every run that prints a chart and exits with 0 (src/main.stet, src/chart.stet and
  src/printout.stet).

**Where the proofs stop:**
- Each catch is only judged against those that are already placed, so the hat as a whole may not be
  the best possible. Another placing might stack fewer, or leave fewer on stitch 1. With limit 1 or
  2, `--jogless` can even leave more on stitch 1, and with limit 1 it often stacks more.
- The prover can't see inside a lock. So on several cores, the proof that you get the plain
  version's chart assumes that the bands and rows which come out of the locks belong to this hat.
  It's proved that every band is made from this hat, and tests cover the locks. Nothing is assumed
  about order or timing.
- The proofs are about runs that finish. They don't rule out a run that hangs, runs out of memory or
  is stopped by a check below, and they don't say that any repeat is ever skipped.
- The plain version shares the tool's starting pattern and presets, including the levels of dye that
  make each color, so a mistake in those would be in both.
- Nothing is proved about what the heading, the keys or the ruler of stitch numbers say.

**Only tested:**
- The bands finish, in any order and on real threads, and a pattern that has settled is skipped.
- The built program, with its vector instructions and threads, prints what the plain version does
  on whole hats (test/plain.stet), and old seeds still give the same charts (test/run.sh). Its
  directions are those that a separate script works out from the first chart (test/directions.py).
- The reaction follows Gray-Scott's equations, dye spreads to just its neighbors, and the join gets
  its share of the starting drops.
- Spots and mazes look like themselves for the first few seeds, on three hats from 64 by 20 to 120
  by 60 (test/looks.py). That's a rough measure, of the share of contrast and the sizes of its
  shapes. It refuses plain stripes, but not a chart that's nearly stripes.
- How the command line is read, and which ones are refused. No hat is refused for its size unless it
  has over 2^48 stitches, and the largest that the tests grow is 1100 by 1000.
- The heading, the keys and the ruler, and that nothing but a warning goes to standard error in a
  run that succeeds.

**Checked at run time,** where a mistake would stop the program before it printed a wrong chart:
- Each band gets the right rows from its neighbors, at the right step, before it goes on.
- The finished bands cover the hat, and have all taken the same number of steps.
- Some indexes and sizes.
