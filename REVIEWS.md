# Reviews

## 2027-01-06
No bug was found.

### For the owner to decide
Both have since been settled, and NOTES.md has the rules.

**Should strands follow the spiral that's really knitted?** The tool takes each row as a closed ring,
but on the needles the yarn goes on from the end of one row into the next. So a strand that's over
the limit can cross the join with no flag. In `hatchart 120 60 mazes --seed 2`, the contrast passes
behind the last 2 stitches of row 30 and the first 6 of row 31. That's 8, and none is flagged.

Of the 120 by 60 charts for seeds 1 to 200, this many have such a strand:

| `--limit` | Spots | The longest | Mazes | The longest |
|-|-|-|-|-|
| 5 | 135 | 6 | 84 | 6 |
| 7, the default | 3 | 8 | 44 | 9 |
| 10 | 5 | 15 | 32 | 12 |
| 15 | 15 | 26 | 30 | 20 |

It's left as it is, because the spec also says that the join behaves like any other column, and flags
that followed the spiral would change with `--shift`. The alternatives are to let them change, or to
keep the symbols as they are and add the spiral's strands to the list.

**Should a row of one color be flagged?** It is, as one strand all the way around, as in rows 1 and 60
of `hatchart 120 60 spots`. At worst, that's a needless flag for a knitter who drops the other yarn.

### What was tried
- 600 random command lines gave the same symbols and list as a separate stitch-by-stitch program.
- 2,040 more gave the same output on 2 to 256 cores as on one, with up to six runs at once, and with
  some paused partway. None hung or panicked. A build without AVX-512 passes test/run.sh.
- With 1,000 seeds for each pattern on five hats from 64 by 20 to 120 by 60, no chart was blank, and
  each had its pattern's shapes by the measure in test/looks.py. With 8 or 12 rows, some don't.
- The ends of each option's range, hats of one stitch or one row, and sizes too large to allocate.
- A full disk, a closed pipe, a slow reader, a terminal, SIGINT and SIGTERM. Each gave the whole
  chart, or an exit code other than 0.
- With `--steps 1000000000000`, 5 of 500 mazes (such as `120 60 mazes --seed 100`) didn't settle in
  3 s, so nothing was skipped. All 500 spots did. That only costs time, far beyond the spec's steps.

### What the claims permitted
Each of these slips was planted in a copy, and passed `stet prove`:
1. A band is made again from the wrong pattern. That makes `is_mail_unmixed` false, and so excuses
   every claim that assumes it, though no lock is involved. A claim now rules this out.
2. `print_page` fails though no output was lost. A claim now rules this out.
3. `quickest` chooses a plan that doesn't fit the hat. Tests caught this, and now a claim does too.
4. The command line refuses hats of over about a million stitches. README.md now says that what's
   refused is only tested.
5. The starting drops stop at the join. Tests catch this.

## 2027-01-07
No bug was found. This review looked hardest at what's new since the last: the second list,
`--directions` and `--jogless`. Counts are for 400 hats of 120 by 60, seeds 1 to 200 of each pattern,
unless they say otherwise.

### For the owner to decide
All three have since been settled, and NOTES.md has the rules.

**Should a catch go anywhere but stitch 2?** The ticket says stitch 2, and NOTES.md already asks
this. At the default limit, 620 of 1,007 moved catches went there. The rest went to the row before,
320 to its last stitch and 67 to the one before that. On stitch 2, 226 of those would have carried
the yarn past the limit, and 161 would have been stacked.

**Should `--jogless` warn when a catch stays on stitch 1?** Nothing says so now, and the heading
still ends with `--jogless`, so a knitter only finds the lump on reaching that row. In `120 60 spots
--limit 2 --directions --jogless`, rows 27 and 44 begin with a catch.

| `--limit` | Hats that keep one | Catches on stitch 1, without `--jogless` | With it |
|-|-|-|-|
| 1 | 400 | 12,171 | 11,289 |
| 2 | 347 | 6,647 | 1,083 |
| 3 to 7, and 10 | 0 | | 0 |

**Should `--jogless` be allowed to make a hat worse at limit 1 or 2?** Catches are placed one at a
time, so a move can force a later catch to stack, or onto a stitch 1.
- At limit 1, 222 hats get more stacked catches, and 144 get fewer. `120 60 spots --seed 10 --limit 1
  --directions` has 166 stacked and 29 on stitch 1, and with `--jogless` has 214 and 30. No hat that
  was measured got more stacked catches at a higher limit.
- `32 10 mazes --seed 32 --limit 2 --directions` has 3 catches on stitch 1, and 4 with `--jogless`.
- Some that stay could be avoided. `24 8 spots --seed 45 --limit 2 --directions --jogless` keeps one
  in row 7, though a search found a placing with none, which stacks nothing and keeps rules 9 and 13.
  It found one for 15 of the 51 small hats that it tried. Those don't follow the three steps.

### What was tried
- 6,000 random command lines, from 1 by 1 to 200 by 80, with and without `--jogless`. A separate
  script worked out the flags, both lists, the catches, the written rows and the totals from the
  chart's colors, and all agreed. Limits included 0, about a row's length and the whole hat. Each
  heading gave the same output again on 2 to 9 cores, and each shift just moved the first chart.
- 6,800 more pairs of hats, from 24 by 8 to 144 by 60, by the same script, and all the owner's cases.
- `--jogless` alone, twice, first, with a value and after `--`, and the ends of each option's range.
- Directions for 10,000 by 10,000 at one step (4.5 s, 770 MB), for 2 by 2,000,000 and 4,000,000 by 1,
  and with 9 million catches. None took over 6 s.
- Output cut off before, at and after the start of the directions, and one byte from the end. Each
  exits with 1 and says so, as do a full disk and a closed output. A slow or non-blocking pipe gets
  everything, and a signal during the directions never exits with 0.
- Eight runs at once, on 1 to 256 cores, gave the same output.
- 1000 by 1000 took 2.6 s here, where README.md says just over a second. The commit that gave that
  time is no faster on this machine.

### What the claims permitted
Five slips were planted in a copy. `stet prove` refused two: printing directions that ignore
`--jogless`, and leaving row 1's catch on stitch 1. It passed a wrong symbol in the working chart's
key, a ruler that's one stitch out, and a command line that always refuses `--jogless`. README.md
already calls those three only tested.

## 2027-01-07, second review
One small bug was found. This review looked where the others didn't: at the patterns themselves, at
a machine that's short of cores or memory, and at the release build.

The bug and the question below have since been settled: plain stripes get a warning.

### Bugs
**1. On a small hat, `mazes` can give plain stripes.**
- **Input:** `hatchart 64 20 mazes --seed 422`. So do `72 20 mazes --seed 1204`, `64 22 mazes --seed
  1909` and, with `--steps 40000`, `64 22 mazes --seed 595`.
- **The right answer** is a maze. Rule 8 in NOTES.md says that mazes always look like mazes on a hat
  of ordinary size, and README.md says that they do from 64 by 20 to 120 by 60. Rule 6 says that a
  seed's symbols never change, so those two rules conflict for these seeds.
- **What it did:** every row is one color all the way around. In the first, rows 4 to 7 and 14 to 17
  are contrast, and the rest are main. It exits with 0 and gives no warning. The measure in
  test/looks.py, which the first review also used, counts that chart as a maze.
- **How much it matters:** it's about one seed in 2,000 at those three sizes, and a knitter can see
  it and try another. None of 2,000 seeds did it at 13 other sizes from 64 by 21 to 120 by 60.

### For the owner to decide
**Should a band that comes out as stripes get a warning, as a blank one does?** NOTES.md only says
that spots can die out on a band of a few rows. They can also turn into upright bars, and mazes into
plain stripes, and nothing is said. Of seeds 1 to 1,000:

| Hat | Plain stripes | For example |
|-|-|-|
| `120 7 spots` | 988, upright | `--seed 1`, the default |
| `120 8 spots` | 75, upright | `--seed 3` |
| `24 8 spots` | 221, upright | `--seed 6` |
| `32 10 mazes` | 250, around the hat | `--seed 1`, the default |
| `80 10 mazes` | 79, around the hat | `--seed 49` |
| `120 10 mazes` | 30, around the hat | `--seed 14` |

### What was tried
- 100 new seeds of each pattern at 10,000 to 90,000 steps, on nine hats from 56 by 24 to 200 by 100.
  All passed the measure in test/looks.py, and no two were alike. Twenty charts of 120 by 60, from
  2,000 to a million steps, looked right as pictures. Seeds around 2^32, 2^53, 2^63 and 2^64 differ.
- 36,000 small hats and bands, and 120 by 60 at each of its first 3,000 steps. The warning came just
  when the chart was one color.
- About 50 command lines as a person might mistype them, such as `Spots`, `120x60`, `20,000`,
  `--directions=false` and a pasted dash. Each was read as meant, or refused with 2. If an option is
  given twice, the last counts. Odd values of `STET_CORES` and a closed standard error did no harm.
- With `STET_CORES` up to 256 but only one or two processors allowed, and at low priority beside
  eight busy loops, each chart was the same as on one core, and took less than a second longer. That
  includes spots at `--steps` 2^56.
- Memory limits from 20 to 320 MB, on 1500 by 1500 with directions. Each run gave the whole output
  or exited with 102, even where the first chart was already printed.
- 5.3 GB of output, from 17,000 by 17,000 with `--steps 0 --limit 0 --directions`. Every written row
  came, in order, with all its catches (42 s, 5 GB).
- Fourteen shapes, from 10 by 100,000 to 100,000 by 10. A stitch's step takes about seven times as
  long at 2000 by 2000 as at 500 by 500 on one core, and 4000 by 4000 is little worse.
- `stet release` passes in a copy, and its program printed the same as `stet build`'s for 1,000
  random command lines. README.md's examples are what the program prints.
