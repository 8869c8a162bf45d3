$ hatchart 16 12 spots --seed 27 --limit 3 --shift 5 --directions
hatchart 16 12 spots --limit 3 --seed 27 --steps 20000 --shift 5 --directions

Knit from the bottom row up, and each row from right to left.
  . main color       - main color, with a long strand behind it
  # contrast color   @ contrast color, with a long strand behind it

      10       1
      |        |
-##...##-------- 12
-@@@@@@@-------- 11
--@@@@@--------- 10
---------------- 9
#-------##-----# 8
@@@...@@@@@@@@@@ 7
.##...##.@@@@@@@ 6
..#...#...@@@@@. 5
.##...##.@@@@@@@ 4
@@@...@@@@@@@@@@ 3
#-------##-----# 2
---------------- 1
      |        |
      10       1

16 strands are longer than 3 stitches. Catch the yarn that's named as you knit these stitches.
Row 1: contrast 1-16 (16, all the way around)
Row 2: contrast 2-6 (5); contrast 9-15 (7)
Row 3: main 14-10 (13, across the join)
Row 4: main 1-7 (7)
Row 5: main 2-6 (5)
Row 6: main 1-7 (7)
Row 7: main 14-10 (13, across the join)
Row 8: contrast 2-6 (5); contrast 9-15 (7)
Row 9: contrast 1-16 (16, all the way around)
Row 10: main 10-14 (5); contrast 15-9 (11, across the join)
Row 11: main 9-15 (7); contrast 16-8 (9, across the join)
Row 12: contrast 16-8 (9, across the join)

From one row into the next, 6 strands are longer than 3 stitches. Catch the yarn that's named here too.
Row 2 stitch 16 to row 3 stitch 10: main (11)
Row 3 stitch 14 to row 4 stitch 7: main (10)
Row 7 stitch 14 to row 8 stitch 1: main (4)
Row 9 stitch 1 to row 10 stitch 9: contrast (25)
Row 10 stitch 15 to row 11 stitch 8: contrast (10)
Row 11 stitch 16 to row 12 stitch 8: contrast (9)

Working chart. At a catch, knit the stitch and catch the other yarn behind it.
  . main color (MC)       o main color, with a catch
  # contrast color (CC)   X contrast color, with a catch

      10       1
      |        |
.##...##...o..o. 12
.##X#X##..o.o..o 11
..##X##..o.o..o. 10
..o...o...o..o.. 9
#...o...##..o..# 8
#X#...###X###X## 7
.##...##.###X### 6
..#...#...#X###. 5
.##...##.###X### 4
X##...###X###X## 3
#...o...##..o..# 2
...o...o..o..o.. 1
      |        |
      10       1

Row 1: k2 MC, k1 MC (catch), k2 MC, k1 MC (catch), k2 MC, k1 MC (catch), k3 MC, k1 MC (catch), k3 MC
Row 2: k1 CC, k2 MC, k1 MC (catch), k2 MC, k2 CC, k3 MC, k1 MC (catch), k3 MC, k1 CC
Row 3: k2 CC, k1 CC (catch), k3 CC, k1 CC (catch), k3 CC, k3 MC, k2 CC, k1 CC (catch)
Row 4: k3 CC, k1 CC (catch), k3 CC, k1 MC, k2 CC, k3 MC, k2 CC, k1 MC
Row 5: k1 MC, k3 CC, k1 CC (catch), k1 CC, k3 MC, k1 CC, k3 MC, k1 CC, k2 MC
Row 6: k3 CC, k1 CC (catch), k3 CC, k1 MC, k2 CC, k3 MC, k2 CC, k1 MC
Row 7: k2 CC, k1 CC (catch), k3 CC, k1 CC (catch), k3 CC, k3 MC, k1 CC, k1 CC (catch), k1 CC
Row 8: k1 CC, k2 MC, k1 MC (catch), k2 MC, k2 CC, k3 MC, k1 MC (catch), k3 MC, k1 CC
Row 9: k2 MC, k1 MC (catch), k2 MC, k1 MC (catch), k3 MC, k1 MC (catch), k3 MC, k1 MC (catch), k2 MC
Row 10: k1 MC, k1 MC (catch), k2 MC, k1 MC (catch), k1 MC, k1 MC (catch), k2 MC, k2 CC, k1 CC (catch), k2 CC, k2 MC
Row 11: k1 MC (catch), k2 MC, k1 MC (catch), k1 MC, k1 MC (catch), k2 MC, k2 CC, k1 CC (catch), k1 CC, k1 CC (catch), k2 CC, k1 MC
Row 12: k1 MC, k1 MC (catch), k2 MC, k1 MC (catch), k3 MC, k2 CC, k3 MC, k2 CC, k1 MC

Stitches: 113 MC, 79 CC. Catches: 32.
exit code: 0
