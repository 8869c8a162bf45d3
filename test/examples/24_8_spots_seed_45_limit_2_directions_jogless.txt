$ hatchart 24 8 spots --seed 45 --limit 2 --directions --jogless
hatchart 24 8 spots --limit 2 --seed 45 --steps 20000 --shift 0 --directions --jogless

Knit from the bottom row up, and each row from right to left.
  . main color       - main color, with a long strand behind it
  # contrast color   @ contrast color, with a long strand behind it

    20        10       1
    |         |        |
---------@@@@@--------## 8
@-------@@@@@@-------@@@ 7
@@------@@@@@@------@@@@ 6
##------##..##------##.. 5
##------##..##------##.. 4
@@------@@@@@@------@@@@ 3
@@-------@@@@-------@@@@ 2
@@--------@@@--------@@@ 1
    |         |        |
    20        10       1

27 strands are longer than 2 stitches. Catch the yarn that's named as you knit these stitches.
Row 1: contrast 4-11 (8); main 12-14 (3); contrast 15-22 (8); main 23-3 (5, across the join)
Row 2: contrast 5-11 (7); main 12-15 (4); contrast 16-22 (7); main 23-4 (6, across the join)
Row 3: contrast 5-10 (6); main 11-16 (6); contrast 17-22 (6); main 23-4 (6, across the join)
Row 4: contrast 5-10 (6); contrast 17-22 (6)
Row 5: contrast 5-10 (6); contrast 17-22 (6)
Row 6: contrast 5-10 (6); main 11-16 (6); contrast 17-22 (6); main 23-4 (6, across the join)
Row 7: contrast 4-10 (7); main 11-16 (6); contrast 17-23 (7); main 24-3 (4, across the join)
Row 8: contrast 3-10 (8); main 11-15 (5); contrast 16-24 (9)

From one row into the next, 5 strands are longer than 2 stitches. Catch the yarn that's named here too.
Row 1 stitch 23 to row 2 stitch 4: main (6)
Row 2 stitch 23 to row 3 stitch 4: main (6)
Row 5 stitch 23 to row 6 stitch 4: main (6)
Row 6 stitch 23 to row 7 stitch 3: main (5)
Row 7 stitch 24 to row 8 stitch 2: main (3)

Working chart. At a catch, knit the stitch and catch the other yarn behind it.
  . main color (MC)       o main color, with a catch
  # contrast color (CC)   X contrast color, with a catch

    20        10       1
    |         |        |
..o.o..o.#X#X#.o..o.o.X# 8
#..o.o..#X#X##..o..o.##X 7
#X..o.o.##X#X#.o.o..##X# 6
X#.o.o..##..##..o.o.##.. 5
##..o.o.##..##.o.o..##.. 4
##o..o..#X##X#..o.o.##X# 3
#X.o..o..#X##.o..o..#X## 2
X#..o..o..#X#..o..o..#X# 1
    |         |        |
    20        10       1

Row 1: k1 CC, k1 CC (catch), k1 CC, k2 MC, k1 MC (catch), k2 MC, k1 MC (catch), k2 MC, k1 CC, k1 CC (catch), k1 CC, k2 MC, k1 MC (catch), k2 MC, k1 MC (catch), k2 MC, k1 CC, k1 CC (catch)
Row 2: k2 CC, k1 CC (catch), k1 CC, k2 MC, k1 MC (catch), k2 MC, k1 MC (catch), k1 MC, k2 CC, k1 CC (catch), k1 CC, k2 MC, k1 MC (catch), k2 MC, k1 MC (catch), k1 MC, k1 CC (catch), k1 CC
Row 3: k1 CC, k1 CC (catch), k2 CC, k1 MC, k1 MC (catch), k1 MC, k1 MC (catch), k2 MC, k1 CC, k1 CC (catch), k2 CC, k1 CC (catch), k1 CC, k2 MC, k1 MC (catch), k2 MC, k1 MC (catch), k2 CC
Row 4: k2 MC, k2 CC, k2 MC, k1 MC (catch), k1 MC, k1 MC (catch), k1 MC, k2 CC, k2 MC, k2 CC, k1 MC, k1 MC (catch), k1 MC, k1 MC (catch), k2 MC, k2 CC
Row 5: k2 MC, k2 CC, k1 MC, k1 MC (catch), k1 MC, k1 MC (catch), k2 MC, k2 CC, k2 MC, k2 CC, k2 MC, k1 MC (catch), k1 MC, k1 MC (catch), k1 MC, k1 CC, k1 CC (catch)
Row 6: k1 CC, k1 CC (catch), k2 CC, k2 MC, k1 MC (catch), k1 MC, k1 MC (catch), k1 MC, k1 CC, k1 CC (catch), k1 CC, k1 CC (catch), k2 CC, k1 MC, k1 MC (catch), k1 MC, k1 MC (catch), k2 MC, k1 CC (catch), k1 CC
Row 7: k1 CC (catch), k2 CC, k1 MC, k1 MC (catch), k2 MC, k1 MC (catch), k2 MC, k2 CC, k1 CC (catch), k1 CC, k1 CC (catch), k1 CC, k2 MC, k1 MC (catch), k1 MC, k1 MC (catch), k2 MC, k1 CC
Row 8: k1 CC, k1 CC (catch), k1 MC, k1 MC (catch), k1 MC, k1 MC (catch), k2 MC, k1 MC (catch), k1 MC, k1 CC, k1 CC (catch), k1 CC, k1 CC (catch), k1 CC, k1 MC, k1 MC (catch), k2 MC, k1 MC (catch), k1 MC, k1 MC (catch), k2 MC

Stitches: 117 MC, 75 CC. Catches: 54.
Still a catch on stitch 1: row 7.
exit code: 0
