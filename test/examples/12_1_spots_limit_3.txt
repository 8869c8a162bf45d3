$ hatchart 12 1 spots --limit 3
hatchart 12 1 spots --limit 3 --seed 1 --steps 20000 --shift 0

Knit from the bottom row up, and each row from right to left.
  . main color       - main color, with a long strand behind it
  # contrast color   @ contrast color, with a long strand behind it

  10       1
  |        |
------------ 1
  |        |
  10       1

1 strand is longer than 3 stitches. Catch the yarn that's named as you knit these stitches.
Row 1: contrast 1-12 (12, all the way around)
standard error: hatchart: the chart came out in one color. Try another --seed or a larger hat.
exit code: 0
