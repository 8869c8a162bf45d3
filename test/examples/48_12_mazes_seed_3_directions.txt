$ hatchart 48 12 mazes --seed 3 --directions
hatchart 48 12 mazes --limit 7 --seed 3 --steps 20000 --shift 0 --directions

Knit from the bottom row up, and each row from right to left.
  . main color       - main color, with a long strand behind it
  # contrast color   @ contrast color, with a long strand behind it

        40        30        20        10       1
        |         |         |         |        |
-------#####......#####---------####......####-- 12
-------#####......#####---------####......#####- 11
-------#####......######.......#####......#####- 10
.......#####.......######......#####......###### 9
#.....#######.......#######..@@@@@@@@......##### 8
@@@@@@@@@@@@@@@......@@@@@@@@@@@@@@@@@......@@@@ 7
@@@@@@@@@@@@@@@@......@@@@@@@@@@@@@@@@@.....@@@@ 6
@@@@@@@@@@@@@@@@@.......#######...######.....@@@ 5
@@@@@@@@....######......######.....######.....@@ 4
######.......######......#####......#####....... 3
--------------#####......####--------#####------ 2
--------------######.....####--------#####------ 1
        |         |         |         |        |
        40        30        20        10       1

16 strands are longer than 7 stitches. Catch the yarn that's named as you knit these stitches.
Row 1: contrast 12-19 (8); contrast 35-6 (20, across the join)
Row 2: contrast 12-19 (8); contrast 35-6 (20, across the join)
Row 4: main 41-2 (10, across the join)
Row 5: main 32-3 (20, across the join)
Row 6: main 10-26 (17); main 33-4 (20, across the join)
Row 7: main 11-27 (17); main 34-4 (19, across the join)
Row 8: main 12-19 (8)
Row 10: contrast 42-1 (8, across the join)
Row 11: contrast 17-25 (9); contrast 42-1 (8, across the join)
Row 12: contrast 17-25 (9); contrast 42-2 (9, across the join)

From one row into the next, 10 strands are longer than 7 stitches. Catch the yarn that's named here too.
Row 1 stitch 35 to row 2 stitch 6: contrast (20)
Row 2 stitch 35 to row 3 stitch 7: contrast (21)
Row 3 stitch 43 to row 4 stitch 2: main (8)
Row 4 stitch 41 to row 5 stitch 3: main (11)
Row 5 stitch 32 to row 6 stitch 4: main (21)
Row 6 stitch 33 to row 7 stitch 4: main (20)
Row 7 stitch 34 to row 8 stitch 5: main (20)
Row 9 stitch 42 to row 10 stitch 1: contrast (8)
Row 10 stitch 42 to row 11 stitch 1: contrast (8)
Row 11 stitch 42 to row 12 stitch 2: contrast (9)

Working chart. At a catch, knit the stitch and catch the other yarn behind it.
  . main color (MC)       o main color, with a catch
  # contrast color (CC)   X contrast color, with a catch

        40        30        20        10       1
        |         |         |         |        |
.......#####......#####...o.....####......####.. 12
.o.....#####......#####....o....####......#####. 11
..o....#####......######.......#####......#####. 10
...o...#####.......######......#####......###### 9
#.....#######.......#######..####X###......##### 8
#X######X######......#####X#####X#####......#### 7
##X######X######......#####X#####X#####.....#### 6
###X######X######.......#######...######.....### 5
#X######....######......######.....######.....## 4
##X###.......######......#####......#####......o 3
......o.......#####......####...o....#####...... 2
o......o......######.....####....o...#####...... 1
        |         |         |         |        |
        40        30        20        10       1

Row 1: k6 MC, k5 CC, k3 MC, k1 MC (catch), k4 MC, k4 CC, k5 MC, k6 CC, k6 MC, k1 MC (catch), k6 MC, k1 MC (catch)
Row 2: k6 MC, k5 CC, k4 MC, k1 MC (catch), k3 MC, k4 CC, k6 MC, k5 CC, k7 MC, k1 MC (catch), k6 MC
Row 3: k1 MC (catch), k6 MC, k5 CC, k6 MC, k5 CC, k6 MC, k6 CC, k7 MC, k3 CC, k1 CC (catch), k2 CC
Row 4: k2 CC, k5 MC, k6 CC, k5 MC, k6 CC, k6 MC, k6 CC, k4 MC, k6 CC, k1 CC (catch), k1 CC
Row 5: k3 CC, k5 MC, k6 CC, k3 MC, k7 CC, k7 MC, k6 CC, k1 CC (catch), k6 CC, k1 CC (catch), k3 CC
Row 6: k4 CC, k5 MC, k5 CC, k1 CC (catch), k5 CC, k1 CC (catch), k5 CC, k6 MC, k6 CC, k1 CC (catch), k6 CC, k1 CC (catch), k2 CC
Row 7: k4 CC, k6 MC, k5 CC, k1 CC (catch), k5 CC, k1 CC (catch), k5 CC, k6 MC, k6 CC, k1 CC (catch), k6 CC, k1 CC (catch), k1 CC
Row 8: k5 CC, k6 MC, k3 CC, k1 CC (catch), k4 CC, k2 MC, k7 CC, k7 MC, k7 CC, k5 MC, k1 CC
Row 9: k6 CC, k6 MC, k5 CC, k6 MC, k6 CC, k7 MC, k5 CC, k3 MC, k1 MC (catch), k3 MC
Row 10: k1 MC, k5 CC, k6 MC, k5 CC, k7 MC, k6 CC, k6 MC, k5 CC, k4 MC, k1 MC (catch), k2 MC
Row 11: k1 MC, k5 CC, k6 MC, k4 CC, k4 MC, k1 MC (catch), k4 MC, k5 CC, k6 MC, k5 CC, k5 MC, k1 MC (catch), k1 MC
Row 12: k2 MC, k4 CC, k6 MC, k4 CC, k5 MC, k1 MC (catch), k3 MC, k5 CC, k6 MC, k5 CC, k7 MC

Stitches: 283 MC, 293 CC. Catches: 24.
exit code: 0
