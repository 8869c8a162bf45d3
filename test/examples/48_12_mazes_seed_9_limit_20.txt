$ hatchart 48 12 mazes --seed 9 --limit 20
hatchart 48 12 mazes --limit 20 --seed 9 --steps 20000 --shift 0

Knit from the bottom row up, and each row from right to left.
  . main color       - main color, with a long strand behind it
  # contrast color   @ contrast color, with a long strand behind it

        40        30        20        10       1
        |         |         |         |        |
@@@@@@@.....####.....####....@@@@@@@@@@@@@@@@@@@ 12
@@@@@@@@....####.....####.....@@@@@@@@@@@@@@@@@@ 11
..##############.....#####.....##.......######.. 10
---#############.....#####---------------------- 9
----#############.....#####--------------------- 8
-----#####..######....#####--------------------- 7
-------------#####.....############------------- 6
--------------#####....##############----------- 5
--------------#####.....##############---------- 4
#......##......####.....###############....##### 3
@@@@@@@@@@@....####.....#####....@@@@@@@@@@@@@@@ 2
@@@@@@@@@@@....####.....####......@@@@@@@@@@@@@@ 1
        |         |         |         |        |
        40        30        20        10       1

10 strands are longer than 20 stitches. Catch the yarn that's named as you knit these stitches.
Row 1: main 38-14 (25, across the join)
Row 2: main 38-15 (26, across the join)
Row 4: contrast 35-10 (24, across the join)
Row 5: contrast 35-11 (25, across the join)
Row 6: contrast 36-13 (26, across the join)
Row 7: contrast 44-21 (26, across the join)
Row 8: contrast 45-21 (25, across the join)
Row 9: contrast 46-22 (25, across the join)
Row 11: main 41-18 (26, across the join)
Row 12: main 42-19 (26, across the join)

From one row into the next, 7 strands are longer than 20 stitches. Catch the yarn that's named here too.
Row 1 stitch 38 to row 2 stitch 15: main (26)
Row 4 stitch 35 to row 5 stitch 11: contrast (25)
Row 5 stitch 35 to row 6 stitch 13: contrast (27)
Row 6 stitch 36 to row 7 stitch 21: contrast (34)
Row 7 stitch 44 to row 8 stitch 21: contrast (26)
Row 8 stitch 45 to row 9 stitch 22: contrast (26)
Row 11 stitch 41 to row 12 stitch 19: main (27)
exit code: 0
