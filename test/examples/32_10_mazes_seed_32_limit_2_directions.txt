$ hatchart 32 10 mazes --seed 32 --limit 2 --directions
hatchart 32 10 mazes --limit 2 --seed 32 --steps 20000 --shift 0 --directions

Knit from the bottom row up, and each row from right to left.
  . main color       - main color, with a long strand behind it
  # contrast color   @ contrast color, with a long strand behind it

  30        20        10       1
  |         |         |        |
------------@@@----------------- 10
------------@@@@---------------- 9
----------@@@@@@-------@@@@@---- 8
@@@@@@@@@@@@@@@@@@..@@@@@@@@@@@@ 7
@@@@@@@@@@@@@@@@@@@@@@@@@@@@@@@@ 6
@@@@@@@@@@@@@@@@@@@@@@@@@@@@@@@@ 5
@@@@@@@@@@@@@..@@@@@@@@@@@@@@@@@ 4
-----@@@@@------@@@@@@---------- 3
-----------------@@@@----------- 2
-----------------@@@@----------- 1
  |         |         |        |
  30        20        10       1

20 strands are longer than 2 stitches. Catch the yarn that's named as you knit these stitches.
Row 1: main 12-15 (4); contrast 16-11 (28, across the join)
Row 2: main 12-15 (4); contrast 16-11 (28, across the join)
Row 3: main 11-16 (6); contrast 17-22 (6); main 23-27 (5); contrast 28-10 (15, across the join)
Row 4: main 20-17 (30, across the join)
Row 5: main 1-32 (32, all the way around)
Row 6: main 1-32 (32, all the way around)
Row 7: main 15-12 (30, across the join)
Row 8: main 5-9 (5); contrast 10-16 (7); main 17-22 (6); contrast 23-4 (14, across the join)
Row 9: main 17-20 (4); contrast 21-16 (28, across the join)
Row 10: main 18-20 (3); contrast 21-17 (29, across the join)

From one row into the next, 5 strands are longer than 2 stitches. Catch the yarn that's named here too.
Row 1 stitch 16 to row 2 stitch 11: contrast (28)
Row 2 stitch 16 to row 3 stitch 10: contrast (27)
Row 4 stitch 20 to row 7 stitch 12: main (89)
Row 8 stitch 23 to row 9 stitch 16: contrast (26)
Row 9 stitch 21 to row 10 stitch 17: contrast (29)

Working chart. At a catch, knit the stitch and catch the other yarn behind it.
  . main color (MC)       o main color, with a catch
  # contrast color (CC)   X contrast color, with a catch

  30        20        10       1
  |         |         |        |
..o..o..o.o.X##.o..o..o.o.o..o.o 10
.o.o..o..o..#X##.o..o..o.o.o..o. 9
o.o.o..o..##X#X#..o..o.#X#X#.o.. 8
#X#X#X##X#X##X##X#..##X##X#X##X# 7
X#X#X##X#X#X##X##X#X#X#X##X#X##X 6
#X#X#X##X#X#X##X##X#X#X#X##X#X## 5
X#X#X#X##X#X#..#X##X#X#X##X#X#X# 4
.o.o.##X##o..o..#X##X#..o..o.o.o 3
..o..o..o..o..o..#X##.o..o..o.o. 2
o..o..o..o..o..o.##X#..o..o..o.. 1
  |         |         |        |
  30        20        10       1

Row 1: k2 MC, k1 MC (catch), k2 MC, k1 MC (catch), k2 MC, k1 MC (catch), k2 MC, k1 CC, k1 CC (catch), k2 CC, k1 MC, k1 MC (catch), k2 MC, k1 MC (catch), k2 MC, k1 MC (catch), k2 MC, k1 MC (catch), k2 MC, k1 MC (catch), k2 MC, k1 MC (catch)
Row 2: k1 MC, k1 MC (catch), k1 MC, k1 MC (catch), k2 MC, k1 MC (catch), k2 MC, k1 MC (catch), k1 MC, k2 CC, k1 CC (catch), k1 CC, k2 MC, k1 MC (catch), k2 MC, k1 MC (catch), k2 MC, k1 MC (catch), k2 MC, k1 MC (catch), k2 MC, k1 MC (catch), k2 MC
Row 3: k1 MC (catch), k1 MC, k1 MC (catch), k1 MC, k1 MC (catch), k2 MC, k1 MC (catch), k2 MC, k1 CC, k1 CC (catch), k2 CC, k1 CC (catch), k1 CC, k2 MC, k1 MC (catch), k2 MC, k1 MC (catch), k2 CC, k1 CC (catch), k2 CC, k1 MC, k1 MC (catch), k1 MC, k1 MC (catch), k1 MC
Row 4: k1 CC, k1 CC (catch), k1 CC, k1 CC (catch), k1 CC, k1 CC (catch), k2 CC, k1 CC (catch), k1 CC, k1 CC (catch), k1 CC, k1 CC (catch), k2 CC, k1 CC (catch), k1 CC, k2 MC, k1 CC, k1 CC (catch), k1 CC, k1 CC (catch), k2 CC, k1 CC (catch), k1 CC, k1 CC (catch), k1 CC, k1 CC (catch), k1 CC, k1 CC (catch)
Row 5: k2 CC, k1 CC (catch), k1 CC, k1 CC (catch), k2 CC, k1 CC (catch), k1 CC, k1 CC (catch), k1 CC, k1 CC (catch), k1 CC, k1 CC (catch), k2 CC, k1 CC (catch), k2 CC, k1 CC (catch), k1 CC, k1 CC (catch), k1 CC, k1 CC (catch), k2 CC, k1 CC (catch), k1 CC, k1 CC (catch), k1 CC, k1 CC (catch), k1 CC
Row 6: k1 CC (catch), k2 CC, k1 CC (catch), k1 CC, k1 CC (catch), k2 CC, k1 CC (catch), k1 CC, k1 CC (catch), k1 CC, k1 CC (catch), k1 CC, k1 CC (catch), k2 CC, k1 CC (catch), k2 CC, k1 CC (catch), k1 CC, k1 CC (catch), k1 CC, k1 CC (catch), k2 CC, k1 CC (catch), k1 CC, k1 CC (catch), k1 CC, k1 CC (catch)
Row 7: k1 CC, k1 CC (catch), k2 CC, k1 CC (catch), k1 CC, k1 CC (catch), k2 CC, k1 CC (catch), k2 CC, k2 MC, k1 CC, k1 CC (catch), k2 CC, k1 CC (catch), k2 CC, k1 CC (catch), k1 CC, k1 CC (catch), k2 CC, k1 CC (catch), k1 CC, k1 CC (catch), k1 CC, k1 CC (catch), k1 CC
Row 8: k2 MC, k1 MC (catch), k1 MC, k1 CC, k1 CC (catch), k1 CC, k1 CC (catch), k1 CC, k1 MC, k1 MC (catch), k2 MC, k1 MC (catch), k2 MC, k1 CC, k1 CC (catch), k1 CC, k1 CC (catch), k2 CC, k2 MC, k1 MC (catch), k2 MC, k1 MC (catch), k1 MC, k1 MC (catch), k1 MC, k1 MC (catch)
Row 9: k1 MC, k1 MC (catch), k2 MC, k1 MC (catch), k1 MC, k1 MC (catch), k1 MC, k1 MC (catch), k2 MC, k1 MC (catch), k2 MC, k1 MC (catch), k1 MC, k2 CC, k1 CC (catch), k1 CC, k2 MC, k1 MC (catch), k2 MC, k1 MC (catch), k2 MC, k1 MC (catch), k1 MC, k1 MC (catch), k1 MC
Row 10: k1 MC (catch), k1 MC, k1 MC (catch), k2 MC, k1 MC (catch), k1 MC, k1 MC (catch), k1 MC, k1 MC (catch), k2 MC, k1 MC (catch), k2 MC, k1 MC (catch), k1 MC, k2 CC, k1 CC (catch), k1 MC, k1 MC (catch), k1 MC, k1 MC (catch), k2 MC, k1 MC (catch), k2 MC, k1 MC (catch), k2 MC

Stitches: 159 MC, 161 CC. Catches: 116.
exit code: 0
