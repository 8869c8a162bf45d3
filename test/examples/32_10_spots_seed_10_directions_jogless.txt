$ hatchart 32 10 spots --seed 10 --directions --jogless
hatchart 32 10 spots --limit 7 --seed 10 --steps 20000 --shift 0 --directions --jogless

Knit from the bottom row up, and each row from right to left.
  . main color       - main color, with a long strand behind it
  # contrast color   @ contrast color, with a long strand behind it

  30        20        10       1
  |         |         |        |
-------------------------------- 10
------##---------##---------##-- 9
.....#####.....######.....#####. 8
....###.###....##..###...###..## 7
....##...##...##....##...##....# 6
....##...##...##....##...##....# 5
....###.###....##..###...###..## 4
.....#####.....######.....#####. 3
------##---------##---------##-- 2
-------------------------------- 1
  |         |         |        |
  30        20        10       1

8 strands are longer than 7 stitches. Catch the yarn that's named as you knit these stitches.
Row 1: contrast 1-32 (32, all the way around)
Row 2: contrast 5-13 (9); contrast 16-24 (9); contrast 27-2 (8, across the join)
Row 9: contrast 5-13 (9); contrast 16-24 (9); contrast 27-2 (8, across the join)
Row 10: contrast 1-32 (32, all the way around)

From one row into the next, 2 strands are longer than 7 stitches. Catch the yarn that's named here too.
Row 1 stitch 1 to row 2 stitch 2: contrast (34)
Row 9 stitch 27 to row 10 stitch 32: contrast (38)

Working chart. At a catch, knit the stitch and catch the other yarn behind it.
  . main color (MC)       o main color, with a catch
  # contrast color (CC)   X contrast color, with a catch

  30        20        10       1
  |         |         |        |
.......o.......o......o.......o. 10
......##....o....##....o....##.. 9
.....#####.....######.....#####. 8
....###.###....##..###...###..## 7
....##...##...##....##...##....# 6
....##...##...##....##...##....# 5
....###.###....##..###...###..## 4
.....#####.....######.....#####. 3
......##....o....##....o....##.. 2
....o......o......o......o...... 1
  |         |         |        |
  30        20        10       1

Row 1: k6 MC, k1 MC (catch), k6 MC, k1 MC (catch), k6 MC, k1 MC (catch), k6 MC, k1 MC (catch), k4 MC
Row 2: k2 MC, k2 CC, k4 MC, k1 MC (catch), k4 MC, k2 CC, k4 MC, k1 MC (catch), k4 MC, k2 CC, k6 MC
Row 3: k1 MC, k5 CC, k5 MC, k6 CC, k5 MC, k5 CC, k5 MC
Row 4: k2 CC, k2 MC, k3 CC, k3 MC, k3 CC, k2 MC, k2 CC, k4 MC, k3 CC, k1 MC, k3 CC, k4 MC
Row 5: k1 CC, k4 MC, k2 CC, k3 MC, k2 CC, k4 MC, k2 CC, k3 MC, k2 CC, k3 MC, k2 CC, k4 MC
Row 6: k1 CC, k4 MC, k2 CC, k3 MC, k2 CC, k4 MC, k2 CC, k3 MC, k2 CC, k3 MC, k2 CC, k4 MC
Row 7: k2 CC, k2 MC, k3 CC, k3 MC, k3 CC, k2 MC, k2 CC, k4 MC, k3 CC, k1 MC, k3 CC, k4 MC
Row 8: k1 MC, k5 CC, k5 MC, k6 CC, k5 MC, k5 CC, k5 MC
Row 9: k2 MC, k2 CC, k4 MC, k1 MC (catch), k4 MC, k2 CC, k4 MC, k1 MC (catch), k4 MC, k2 CC, k6 MC
Row 10: k1 MC, k1 MC (catch), k7 MC, k1 MC (catch), k6 MC, k1 MC (catch), k7 MC, k1 MC (catch), k7 MC

Stitches: 222 MC, 98 CC. Catches: 12.
exit code: 0
