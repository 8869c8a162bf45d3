# Notes

## Open questions about the spec
None.

## Rules that must always hold
1. Taking each row as a ring, every strand that's longer than my limit is flagged, even if it
   crosses the join.
2. Nothing else is flagged, and the first list has each of those strands once, with its true place
   and length.
3. Every stitch with a strand over my limit behind it, as the hat is really knitted, is flagged in
   the chart or lies within a strand of the second list.
4. The second list has each long strand that runs into another row once, with its true ends, yarn
   and length, and has nothing else.
5. My hat has no seam: shifting the starting pattern just shifts the first chart's symbols, flags
   and all. Catches are placed after the shift, so it may change them.
6. The same seed gives the same symbols as it always has, exactly those that a plain
   stitch-by-stitch version gives, on any number of cores and however busy they are.
7. The chart has just the stitches and rows that I asked for, and a flag never hides a stitch's color.
8. Every printed chart that's one color or plain stripes gets its one warning, and no other chart
   gets either.
9. Knitted from the directions, no yarn passes behind more than my limit of uncaught stitches in
   succession, even from one row into the next, and a strand within my limit has no catch.
10. No catch sits directly above another unless every stitch that it could take was blocked, and the
    totals count each one that does.
11. The written rows and the working chart give exactly the first chart's colors, stitch for stitch,
    and the same catches as each other.
12. `--jogless` changes no stitch's color, no flag and neither list of strands.
13. With `--jogless`, every catch that's knitted before the hat's first catch on a stitch 1 stays
    where it is without it. So a hat with none there keeps all its catches.
14. With `--jogless`, the line after the totals names just the rows that begin with a catch in the
    written rows. It's left out if there are none, or without `--jogless`.

## Other rules
- A strand's length is the number of stitches that it passes behind. One that's exactly as long as
  the limit isn't flagged or listed.
- A row of one color counts as a strand, since the other yarn is carried through it.
- The second list is in knitting order, and ends at the top row's last stitch. A strand gets one
  line, however many rows it covers. Totals have commas in their numbers, and lines don't.
- If the second list has no strands, it's left out, total and all. If only it has any, the first
  list says "No strand within a row is longer than 7 stitches."
- The first line of the output is the command that grows the same chart again. It ends with
  `--directions` if that was given, and then `--jogless` if that was.
- With `--jogless`, a catch that would go on stitch 1 of any row goes on stitch 2, unless that
  breaks rule 9 or 10. Then it takes the nearest stitch that keeps them. It only stays on stitch 1
  if those rules leave it nothing but a stitch 1, as with limit 0 or on a hat that's one stitch
  around. Placing goes on from where the catch now is.
- `--jogless` without `--directions` is a wrong command line.
- Catches follow the needles, so stitches that are flagged across the join get none if their strands
  on the needles are within the limit.
- In a written row, each catch is a step of its own, even beside another. Every other step takes as
  many stitches of one color as it can, up to a catch or the row's end.
- The directions' totals have commas in their numbers. Written rows don't, and nor do the row
  numbers in the line after the totals. A color's total includes its catches.
- On a hat of ordinary size, at the default steps, nearly every seed's spots look like spots and its
  mazes like mazes, and repeat about every 10 stitches. That isn't promised of any one seed, since
  rule 6 keeps its chart. A stitch is taken to be square.
- A warning is printed after the whole output. If output is lost, the message about that takes its
  place.
- A negative `--shift` moves the pattern to the right.
- Only memory limits a hat's size. A wrong command line exits with 2, output that can't be written
  with 1, and running out of memory with 102.
