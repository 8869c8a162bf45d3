# Notes

## Open questions about the spec
- **Is a row a ring, or a turn of a spiral?** Knitting in the round is really a spiral, so yarn that
  passes the join goes on into the next row. The spec says that the join behaves like any other
  column, so each row is taken as a closed ring: a strand that crosses the join goes on in the same
  row. On the needles, such a strand can be longer or shorter than the chart says, and so be over
  the limit with no flag. REVIEWS.md says how often, and gives the alternatives.
- **Does a row of one color have a strand?** A knitter may carry the other yarn all the way round,
  or drop it at the join. The safer reading is used: it's one strand as long as the row, and is
  flagged if that's over the limit.

## Rules that must always hold
1. Every strand that's longer than my limit is flagged, even if it crosses the join.
2. Nothing else is flagged, and each strand is listed once, with its true place and length.
3. My hat has no seam: shifting the starting pattern just shifts the finished chart.
4. The same seed gives the same chart, exactly the one that a plain stitch-by-stitch version gives,
   on any number of cores and however busy they are.
5. The chart has just the stitches and rows that I asked for, and a flag never hides a stitch's color.
6. On a hat of ordinary size, spots look like spots and mazes like mazes, and neither comes out blank.

## Other rules
- A strand's length is the number of stitches that it passes behind. One that's exactly as long as
  the limit isn't flagged.
- The first line of the output is the command that grows the same chart again.
- The pattern repeats about every 10 stitches on any hat, and a stitch is taken to be square. Spots
  can die out on a very small hat, or a band of only a few rows. A chart of one color is still
  printed, with a warning on standard error, and the exit code is 0.
- A negative `--shift` moves the pattern to the right.
- Only memory limits a hat's size. A wrong command line exits with 2, output that can't be written
  with 1, and running out of memory with 102.
