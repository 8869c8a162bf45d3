$ hatchart 12 6 mazes --seed 2 --limit 1 --directions
hatchart 12 6 mazes --limit 1 --seed 2 --steps 20000 --shift 0 --directions

Knit from the bottom row up, and each row from right to left.
  . main color       - main color, with a long strand behind it
  # contrast color   @ contrast color, with a long strand behind it

  10       1
  |        |
@----@@@@@@@ 6
@----@@@@@@@ 5
-----@@@@@@@ 4
------@@@@@- 3
------------ 2
------------ 1
  |        |
  10       1

10 strands are longer than 1 stitch. Catch the yarn that's named as you knit these stitches.
Row 1: contrast 1-12 (12, all the way around)
Row 2: contrast 1-12 (12, all the way around)
Row 3: main 2-6 (5); contrast 7-1 (7, across the join)
Row 4: main 1-7 (7); contrast 8-12 (5)
Row 5: contrast 8-11 (4); main 12-7 (8, across the join)
Row 6: contrast 8-11 (4); main 12-7 (8, across the join)

From one row into the next, 2 strands are longer than 1 stitch. Catch the yarn that's named here too.
Row 1 stitch 1 to row 3 stitch 1: contrast (25)
Row 5 stitch 12 to row 6 stitch 7: main (8)

Working chart. At a catch, knit the stitch and catch the other yarn behind it.
  . main color (MC)       o main color, with a catch
  # contrast color (CC)   X contrast color, with a catch

  10       1
  |        |
#o.o.X#X#X#X 6
X.o.o#X#X#X# 5
.o.o.X#X#X#X 4
.oo.o.X#X#X. 3
oo.o.o.o.o.o 2
o.o.o.o.o.o. 1
  |        |
  10       1

Row 1: k1 MC, k1 MC (catch), k1 MC, k1 MC (catch), k1 MC, k1 MC (catch), k1 MC, k1 MC (catch), k1 MC, k1 MC (catch), k1 MC, k1 MC (catch)
Row 2: k1 MC (catch), k1 MC, k1 MC (catch), k1 MC, k1 MC (catch), k1 MC, k1 MC (catch), k1 MC, k1 MC (catch), k1 MC, k1 MC (catch), k1 MC (catch)
Row 3: k1 MC, k1 CC (catch), k1 CC, k1 CC (catch), k1 CC, k1 CC (catch), k1 MC, k1 MC (catch), k1 MC, k1 MC (catch), k1 MC (catch), k1 MC
Row 4: k1 CC (catch), k1 CC, k1 CC (catch), k1 CC, k1 CC (catch), k1 CC, k1 CC (catch), k1 MC, k1 MC (catch), k1 MC, k1 MC (catch), k1 MC
Row 5: k1 CC, k1 CC (catch), k1 CC, k1 CC (catch), k1 CC, k1 CC (catch), k1 CC, k1 MC (catch), k1 MC, k1 MC (catch), k1 MC, k1 CC (catch)
Row 6: k1 CC (catch), k1 CC, k1 CC (catch), k1 CC, k1 CC (catch), k1 CC, k1 CC (catch), k1 MC, k1 MC (catch), k1 MC, k1 MC (catch), k1 CC

Stitches: 44 MC, 28 CC. Catches: 37. Stacked: 3.
exit code: 0
