$ hatchart 5 3 spots --limit 4 --directions
hatchart 5 3 spots --limit 4 --seed 1 --steps 20000 --shift 0 --directions

Knit from the bottom row up, and each row from right to left.
  . main color       - main color, with a long strand behind it
  # contrast color   @ contrast color, with a long strand behind it

    1
    |
----- 3
----- 2
----- 1
    |
    1

3 strands are longer than 4 stitches. Catch the yarn that's named as you knit these stitches.
Row 1: contrast 1-5 (5, all the way around)
Row 2: contrast 1-5 (5, all the way around)
Row 3: contrast 1-5 (5, all the way around)

From one row into the next, 1 strand is longer than 4 stitches. Catch the yarn that's named here too.
Row 1 stitch 1 to row 3 stitch 5: contrast (15)

Working chart. At a catch, knit the stitch and catch the other yarn behind it.
  . main color (MC)       o main color, with a catch
  # contrast color (CC)   X contrast color, with a catch

    1
    |
...o. 3
..o.. 2
.o... 1
    |
    1

Row 1: k3 MC, k1 MC (catch), k1 MC
Row 2: k2 MC, k1 MC (catch), k2 MC
Row 3: k1 MC, k1 MC (catch), k3 MC

Stitches: 15 MC, 0 CC. Catches: 3.
standard error: hatchart: the chart came out in one color. Try another --seed or a larger hat.
exit code: 0
