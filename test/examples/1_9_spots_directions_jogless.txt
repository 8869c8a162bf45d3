$ hatchart 1 9 spots --directions --jogless
hatchart 1 9 spots --limit 7 --seed 1 --steps 20000 --shift 0 --directions --jogless

Knit from the bottom row up, and each row from right to left.
  . main color       - main color, with a long strand behind it
  # contrast color   @ contrast color, with a long strand behind it

1
|
. 9
. 8
. 7
. 6
. 5
. 4
. 3
. 2
. 1
|
1

No strand within a row is longer than 7 stitches.

From one row into the next, 1 strand is longer than 7 stitches. Catch the yarn that's named here too.
Row 1 stitch 1 to row 9 stitch 1: contrast (9)

Working chart. At a catch, knit the stitch and catch the other yarn behind it.
  . main color (MC)       o main color, with a catch
  # contrast color (CC)   X contrast color, with a catch

1
|
. 9
. 8
. 7
. 6
o 5
. 4
. 3
. 2
. 1
|
1

Row 1: k1 MC
Row 2: k1 MC
Row 3: k1 MC
Row 4: k1 MC
Row 5: k1 MC (catch)
Row 6: k1 MC
Row 7: k1 MC
Row 8: k1 MC
Row 9: k1 MC

Stitches: 9 MC, 0 CC. Catches: 1.
Still a catch on stitch 1: row 5.
standard error: hatchart: the chart came out in one color. Try another --seed or a larger hat.
exit code: 0
