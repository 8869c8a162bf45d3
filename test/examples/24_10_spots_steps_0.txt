$ hatchart 24 10 spots --steps 0
hatchart 24 10 spots --limit 7 --seed 1 --steps 0 --shift 0

Knit from the bottom row up, and each row from right to left.
  . main color       - main color, with a long strand behind it
  # contrast color   @ contrast color, with a long strand behind it

    20        10       1
    |         |        |
------------------------ 10
----####---------------- 9
----####---------------- 8
----####---------------- 7
----####---------------- 6
------------------------ 5
-------------------####- 4
-------------------####- 3
-------------------####- 2
-------------------####- 1
    |         |        |
    20        10       1

10 strands are longer than 7 stitches. Catch the yarn that's named as you knit these stitches.
Row 1: contrast 6-1 (20, across the join)
Row 2: contrast 6-1 (20, across the join)
Row 3: contrast 6-1 (20, across the join)
Row 4: contrast 6-1 (20, across the join)
Row 5: contrast 1-24 (24, all the way around)
Row 6: contrast 21-16 (20, across the join)
Row 7: contrast 21-16 (20, across the join)
Row 8: contrast 21-16 (20, across the join)
Row 9: contrast 21-16 (20, across the join)
Row 10: contrast 1-24 (24, all the way around)

From one row into the next, 8 strands are longer than 7 stitches. Catch the yarn that's named here too.
Row 1 stitch 6 to row 2 stitch 1: contrast (20)
Row 2 stitch 6 to row 3 stitch 1: contrast (20)
Row 3 stitch 6 to row 4 stitch 1: contrast (20)
Row 4 stitch 6 to row 6 stitch 16: contrast (59)
Row 6 stitch 21 to row 7 stitch 16: contrast (20)
Row 7 stitch 21 to row 8 stitch 16: contrast (20)
Row 8 stitch 21 to row 9 stitch 16: contrast (20)
Row 9 stitch 21 to row 10 stitch 24: contrast (28)
exit code: 0
