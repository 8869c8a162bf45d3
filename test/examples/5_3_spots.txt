$ hatchart 5 3 spots
hatchart 5 3 spots --limit 7 --seed 1 --steps 20000 --shift 0

Knit from the bottom row up, and each row from right to left.
  . main color       - main color, with a long strand behind it
  # contrast color   @ contrast color, with a long strand behind it

    1
    |
..... 3
..... 2
..... 1
    |
    1

No strand within a row is longer than 7 stitches.

From one row into the next, 1 strand is longer than 7 stitches. Catch the yarn that's named here too.
Row 1 stitch 1 to row 3 stitch 5: contrast (15)
standard error: hatchart: the chart came out in one color. Try another --seed or a larger hat.
exit code: 0
