$ hatchart 48 12 mazes --seed 33 --limit 5 --directions --jogless
hatchart 48 12 mazes --limit 5 --seed 33 --steps 20000 --shift 0 --directions --jogless

Knit from the bottom row up, and each row from right to left.
  . main color       - main color, with a long strand behind it
  # contrast color   @ contrast color, with a long strand behind it

        40        30        20        10       1
        |         |         |         |        |
..#####----------####-------####---------####... 12
---#####---------####-------####---------####--- 11
---#####---------####-------####---------####--- 10
----#####-------#####-------#####-------#####--- 9
----@@@@@@------@@@@@@.....@@@@@@@.....@@@@@@@-- 8
-----@@@@@@@@@@@@@@@@@@...@@@@@@@@@@@@@@@@@@@@@- 7
------@@@@@@@@@@@@@@@@@@@@@@@@@@@@@@@@@@@@@@@@@@ 6
@.....@@@@@@@@@@@@@@@@@@@@@@@@@@@@@@@@@@@@@@@@@@ 5
@@.....@@@@@@@@@@@..@@@@@@@@@...@@@@@@@@@...@@@@ 4
@@@------@@@@@@-------@@@@@@------#####------@@@ 3
###-------------------#####-------------------## 2
###--------------------####-------------------## 1
        |         |         |         |        |
        40        30        20        10       1

42 strands are longer than 5 stitches. Catch the yarn that's named as you knit these stitches.
Row 1: contrast 3-21 (19); contrast 26-45 (20)
Row 2: contrast 3-21 (19); contrast 27-45 (19)
Row 3: contrast 4-9 (6); contrast 15-20 (6); main 21-26 (6); contrast 27-33 (7); main 34-39 (6); contrast 40-45 (6); main 46-3 (6, across the join)
Row 4: main 8-16 (9); main 20-28 (9); main 31-41 (11); main 47-4 (6, across the join)
Row 5: main 48-42 (43, across the join)
Row 6: main 1-42 (42); contrast 43-48 (6)
Row 7: main 2-22 (21); main 26-43 (18); contrast 44-1 (6, across the join)
Row 8: main 3-9 (7); main 15-21 (7); main 27-32 (6); contrast 33-38 (6); main 39-44 (6); contrast 45-2 (6, across the join)
Row 9: contrast 9-15 (7); contrast 21-27 (7); contrast 33-39 (7); contrast 45-3 (7, across the join)
Row 10: contrast 8-16 (9); contrast 21-27 (7); contrast 32-40 (9); contrast 46-3 (6, across the join)
Row 11: contrast 8-16 (9); contrast 21-27 (7); contrast 32-40 (9); contrast 46-3 (6, across the join)
Row 12: contrast 8-16 (9); contrast 21-27 (7); contrast 32-41 (10)

From one row into the next, 10 strands are longer than 5 stitches. Catch the yarn that's named here too.
Row 2 stitch 46 to row 3 stitch 3: main (6)
Row 3 stitch 46 to row 4 stitch 4: main (7)
Row 4 stitch 47 to row 5 stitch 42: main (44)
Row 5 stitch 48 to row 6 stitch 42: main (43)
Row 6 stitch 43 to row 7 stitch 1: contrast (7)
Row 7 stitch 44 to row 8 stitch 2: contrast (7)
Row 8 stitch 45 to row 9 stitch 3: contrast (7)
Row 9 stitch 45 to row 10 stitch 3: contrast (7)
Row 10 stitch 46 to row 11 stitch 3: contrast (6)
Row 11 stitch 46 to row 12 stitch 3: contrast (6)

Working chart. At a catch, knit the stitch and catch the other yarn behind it.
  . main color (MC)       o main color, with a catch
  # contrast color (CC)   X contrast color, with a catch

        40        30        20        10       1
        |         |         |         |        |
..#####....o.....####..o....####...o.....####.o. 12
...#####....o....####...o...####....o....####... 11
o..#####...o.....####..o....####...o.....####.o. 10
....#####...o...#####...o...#####...o...#####... 9
o...###X##...o..##X###.....###X###.....##X####.. 8
.o...####X####X####X###...#####X#####X####X####. 7
..o...####X#####X#####X#####X#####X####X####X### 6
#.....#####X#####X#####X#####X#####X####X####X## 5
##.....#####X#####..####X####...####X####...##X# 4
###...o..##X###...o...###X##...o..#####...o..### 3
X##....o....o....o....#####...o....o....o.....## 2
###.....o....o....o....####....o....o....o....## 1
        |         |         |         |        |
        40        30        20        10       1

Row 1: k2 CC, k4 MC, k1 MC (catch), k4 MC, k1 MC (catch), k4 MC, k1 MC (catch), k4 MC, k4 CC, k4 MC, k1 MC (catch), k4 MC, k1 MC (catch), k4 MC, k1 MC (catch), k5 MC, k3 CC
Row 2: k2 CC, k5 MC, k1 MC (catch), k4 MC, k1 MC (catch), k4 MC, k1 MC (catch), k3 MC, k5 CC, k4 MC, k1 MC (catch), k4 MC, k1 MC (catch), k4 MC, k1 MC (catch), k4 MC, k2 CC, k1 CC (catch)
Row 3: k3 CC, k2 MC, k1 MC (catch), k3 MC, k5 CC, k2 MC, k1 MC (catch), k3 MC, k2 CC, k1 CC (catch), k3 CC, k3 MC, k1 MC (catch), k3 MC, k3 CC, k1 CC (catch), k2 CC, k2 MC, k1 MC (catch), k3 MC, k3 CC
Row 4: k1 CC, k1 CC (catch), k2 CC, k3 MC, k4 CC, k1 CC (catch), k4 CC, k3 MC, k4 CC, k1 CC (catch), k4 CC, k2 MC, k5 CC, k1 CC (catch), k5 CC, k5 MC, k2 CC
Row 5: k2 CC, k1 CC (catch), k4 CC, k1 CC (catch), k4 CC, k1 CC (catch), k5 CC, k1 CC (catch), k5 CC, k1 CC (catch), k5 CC, k1 CC (catch), k5 CC, k1 CC (catch), k5 CC, k5 MC, k1 CC
Row 6: k3 CC, k1 CC (catch), k4 CC, k1 CC (catch), k4 CC, k1 CC (catch), k5 CC, k1 CC (catch), k5 CC, k1 CC (catch), k5 CC, k1 CC (catch), k5 CC, k1 CC (catch), k4 CC, k3 MC, k1 MC (catch), k2 MC
Row 7: k1 MC, k4 CC, k1 CC (catch), k4 CC, k1 CC (catch), k5 CC, k1 CC (catch), k5 CC, k3 MC, k3 CC, k1 CC (catch), k4 CC, k1 CC (catch), k4 CC, k1 CC (catch), k4 CC, k3 MC, k1 MC (catch), k1 MC
Row 8: k2 MC, k4 CC, k1 CC (catch), k2 CC, k5 MC, k3 CC, k1 CC (catch), k3 CC, k5 MC, k3 CC, k1 CC (catch), k2 CC, k2 MC, k1 MC (catch), k3 MC, k2 CC, k1 CC (catch), k3 CC, k3 MC, k1 MC (catch)
Row 9: k3 MC, k5 CC, k3 MC, k1 MC (catch), k3 MC, k5 CC, k3 MC, k1 MC (catch), k3 MC, k5 CC, k3 MC, k1 MC (catch), k3 MC, k5 CC, k4 MC
Row 10: k1 MC, k1 MC (catch), k1 MC, k4 CC, k5 MC, k1 MC (catch), k3 MC, k4 CC, k4 MC, k1 MC (catch), k2 MC, k4 CC, k5 MC, k1 MC (catch), k3 MC, k5 CC, k2 MC, k1 MC (catch)
Row 11: k3 MC, k4 CC, k4 MC, k1 MC (catch), k4 MC, k4 CC, k3 MC, k1 MC (catch), k3 MC, k4 CC, k4 MC, k1 MC (catch), k4 MC, k5 CC, k3 MC
Row 12: k1 MC, k1 MC (catch), k1 MC, k4 CC, k5 MC, k1 MC (catch), k3 MC, k4 CC, k4 MC, k1 MC (catch), k2 MC, k4 CC, k5 MC, k1 MC (catch), k4 MC, k5 CC, k2 MC

Stitches: 278 MC, 298 CC. Catches: 66.
exit code: 0
