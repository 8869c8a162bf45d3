# Reviews

## 2027-01-06
No bug was found.

### For the owner to decide
Both have since been settled, and NOTES.md has the rules.

**Should strands follow the spiral that's really knitted?** The tool takes each row as a closed ring,
but on the needles the yarn goes on from the end of one row into the next. So a strand that's over
the limit can cross the join with no flag. In `hatchart 120 60 mazes --seed 2`, the contrast passes
behind the last 2 stitches of row 30 and the first 6 of row 31. That's 8, and none is flagged.

Of the 120 by 60 charts for seeds 1 to 200, this many have such a strand:

| `--limit` | Spots | The longest | Mazes | The longest |
|-|-|-|-|-|
| 5 | 135 | 6 | 84 | 6 |
| 7, the default | 3 | 8 | 44 | 9 |
| 10 | 5 | 15 | 32 | 12 |
| 15 | 15 | 26 | 30 | 20 |

It's left as it is, because the spec also says that the join behaves like any other column, and flags
that followed the spiral would change with `--shift`. The alternatives are to let them change, or to
keep the symbols as they are and add the spiral's strands to the list.

**Should a row of one color be flagged?** It is, as one strand all the way around, as in rows 1 and 60
of `hatchart 120 60 spots`. At worst, that's a needless flag for a knitter who drops the other yarn.

### What was tried
- 600 random command lines gave the same symbols and list as a separate stitch-by-stitch program.
- 2,040 more gave the same output on 2 to 256 cores as on one, with up to six runs at once, and with
  some paused partway. None hung or panicked. A build without AVX-512 passes test/run.sh.
- With 1,000 seeds for each pattern on five hats from 64 by 20 to 120 by 60, no chart was blank, and
  each had its pattern's shapes by the measure in test/looks.py. With 8 or 12 rows, some don't.
- The ends of each option's range, hats of one stitch or one row, and sizes too large to allocate.
- A full disk, a closed pipe, a slow reader, a terminal, SIGINT and SIGTERM. Each gave the whole
  chart, or an exit code other than 0.
- With `--steps 1000000000000`, 5 of 500 mazes (such as `120 60 mazes --seed 100`) didn't settle in
  3 s, so nothing was skipped. All 500 spots did. That only costs time, far beyond the spec's steps.

### What the claims permitted
Each of these slips was planted in a copy, and passed `stet prove`:
1. A band is made again from the wrong pattern. That makes `is_mail_unmixed` false, and so excuses
   every claim that assumes it, though no lock is involved. A claim now rules this out.
2. `print_page` fails though no output was lost. A claim now rules this out.
3. `quickest` chooses a plan that doesn't fit the hat. Tests caught this, and now a claim does too.
4. The command line refuses hats of over about a million stitches. README.md now says that what's
   refused is only tested.
5. The starting drops stop at the join. Tests catch this.
