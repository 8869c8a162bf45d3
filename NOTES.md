# Notes

## Open questions about the spec
None.

## Rules that must always hold
1. Taking each row as a ring, just the strands that are longer than my limit are flagged, even
   across the join, and the first list has each of them once, with its true place and length.
2. The second list has just the long strands that run into another row, once each, with their true
   ends, yarn and length. So as the hat is really knitted, every stitch with a long strand behind it
   is flagged or lies within one of those.
3. My hat has no seam: shifting the starting pattern just shifts the first chart, flags and all.
4. A seed always gives the same symbols, exactly those that a plain stitch-by-stitch version gives,
   in every release, on any number of cores and however busy they are.
5. The chart has just the stitches and rows that I asked for, and a flag never hides a color. The
   working chart and the written rows have exactly its colors, and the same catches as each other.
6. Every printed chart that's one color or plain stripes gets its one warning, and no other chart
   gets either.
7. Knitted from the directions, no yarn passes behind more than my limit of uncaught stitches in
   succession, even from one row into the next, and a strand within my limit has no catch.
8. No catch sits directly above another unless every stitch that it could take was blocked, and the
   totals count each one that does.
9. `--jogless` only moves catches, and none that's knitted before the hat's first on a stitch 1. The
   line after the totals names just the rows that still begin with a catch. It's left out if there
   are none, or without `--jogless`.

## Other rules
- A row of one color counts as a strand, since the other yarn is carried through it.
- The second list is in knitting order, and ends at the top row's last stitch. A strand gets one
  line, however many rows it covers. With no strands, that list is left out, total and all.
- Totals have commas in their numbers. The lists' lines, the written rows and the row numbers after
  the totals don't. A color's total includes its catches.
- The heading ends with `--directions` and then `--jogless`, in whichever order they were given.
- In a written row, each catch is an instruction of its own, even beside another. Every other
  instruction takes as many stitches of one color as it can, up to a catch or the row's end.
- On a hat of ordinary size, at the default steps, nearly every seed's pattern looks like its name
  and repeats about every 10 stitches. That isn't promised of any one seed, since rule 4 keeps its
  chart. A stitch is taken to be square.
- Nothing flows past the top or bottom row as a pattern grows.
- A warning is printed after the whole output. If output is lost, the message about that takes its
  place.
- A wrong command line exits with 2, output that can't be written with 1, and running out of memory
  with 102.
