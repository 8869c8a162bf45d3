$ hatchart 3 2 spots --limit 0 --directions
hatchart 3 2 spots --limit 0 --seed 1 --steps 20000 --shift 0 --directions

Knit from the bottom row up, and each row from right to left.
  . main color       - main color, with a long strand behind it
  # contrast color   @ contrast color, with a long strand behind it

  1
  |
--- 2
--- 1
  |
  1

2 strands are longer than 0 stitches. Catch the yarn that's named as you knit these stitches.
Row 1: contrast 1-3 (3, all the way around)
Row 2: contrast 1-3 (3, all the way around)

From one row into the next, 1 strand is longer than 0 stitches. Catch the yarn that's named here too.
Row 1 stitch 1 to row 2 stitch 3: contrast (6)

Working chart. At a catch, knit the stitch and catch the other yarn behind it.
  . main color (MC)       o main color, with a catch
  # contrast color (CC)   X contrast color, with a catch

  1
  |
ooo 2
ooo 1
  |
  1

Row 1: k1 MC (catch), k1 MC (catch), k1 MC (catch)
Row 2: k1 MC (catch), k1 MC (catch), k1 MC (catch)

Stitches: 6 MC, 0 CC. Catches: 6. Stacked: 3.
standard error: hatchart: the chart came out in one color. Try another --seed or a larger hat.
exit code: 0
