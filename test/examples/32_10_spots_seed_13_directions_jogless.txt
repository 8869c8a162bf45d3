$ hatchart 32 10 spots --seed 13 --directions --jogless
hatchart 32 10 spots --limit 7 --seed 13 --steps 20000 --shift 0 --directions --jogless

Knit from the bottom row up, and each row from right to left.
  . main color       - main color, with a long strand behind it
  # contrast color   @ contrast color, with a long strand behind it

  30        20        10       1
  |         |         |        |
-------------------------------- 10
-------------------------------- 9
....####....####....####....#### 8
#..######..######..######..##.## 7
#####..######..#####...#####...# 6
#####..######..#####...#####...# 5
#..######..######..######..##.## 4
....####....####....####....#### 3
-------------------------------- 2
-------------------------------- 1
  |         |         |        |
  30        20        10       1

4 strands are longer than 7 stitches. Catch the yarn that's named as you knit these stitches.
Row 1: contrast 1-32 (32, all the way around)
Row 2: contrast 1-32 (32, all the way around)
Row 9: contrast 1-32 (32, all the way around)
Row 10: contrast 1-32 (32, all the way around)

From one row into the next, 2 strands are longer than 7 stitches. Catch the yarn that's named here too.
Row 1 stitch 1 to row 2 stitch 32: contrast (64)
Row 8 stitch 29 to row 10 stitch 32: contrast (68)

Working chart. At a catch, knit the stitch and catch the other yarn behind it.
  . main color (MC)       o main color, with a catch
  # contrast color (CC)   X contrast color, with a catch

  30        20        10       1
  |         |         |        |
......o......o......o.....o..... 10
o......o.......o......o......o.. 9
....####....####....####....#### 8
#..######..######..######..##.## 7
#####..######..#####...#####...# 6
#####..######..#####...#####...# 5
#..######..######..######..##.## 4
....####....####....####....#### 3
.......o.......o......o......o.. 2
....o......o......o......o...... 1
  |         |         |        |
  30        20        10       1

Row 1: k6 MC, k1 MC (catch), k6 MC, k1 MC (catch), k6 MC, k1 MC (catch), k6 MC, k1 MC (catch), k4 MC
Row 2: k2 MC, k1 MC (catch), k6 MC, k1 MC (catch), k6 MC, k1 MC (catch), k7 MC, k1 MC (catch), k7 MC
Row 3: k4 CC, k4 MC, k4 CC, k4 MC, k4 CC, k4 MC, k4 CC, k4 MC
Row 4: k2 CC, k1 MC, k2 CC, k2 MC, k6 CC, k2 MC, k6 CC, k2 MC, k6 CC, k2 MC, k1 CC
Row 5: k1 CC, k3 MC, k5 CC, k3 MC, k5 CC, k2 MC, k6 CC, k2 MC, k5 CC
Row 6: k1 CC, k3 MC, k5 CC, k3 MC, k5 CC, k2 MC, k6 CC, k2 MC, k5 CC
Row 7: k2 CC, k1 MC, k2 CC, k2 MC, k6 CC, k2 MC, k6 CC, k2 MC, k6 CC, k2 MC, k1 CC
Row 8: k4 CC, k4 MC, k4 CC, k4 MC, k4 CC, k4 MC, k4 CC, k4 MC
Row 9: k2 MC, k1 MC (catch), k6 MC, k1 MC (catch), k6 MC, k1 MC (catch), k7 MC, k1 MC (catch), k6 MC, k1 MC (catch)
Row 10: k5 MC, k1 MC (catch), k5 MC, k1 MC (catch), k6 MC, k1 MC (catch), k6 MC, k1 MC (catch), k6 MC

Stitches: 198 MC, 122 CC. Catches: 17.
exit code: 0
