$ hatchart 80 24 spots --seed 2 --directions
hatchart 80 24 spots --limit 7 --seed 2 --steps 20000 --shift 0 --directions

Knit from the bottom row up, and each row from right to left.
  . main color       - main color, with a long strand behind it
  # contrast color   @ contrast color, with a long strand behind it

80        70        60        50        40        30        20        10       1
|         |         |         |         |         |         |         |        |
##------------------------------#------------------------------------------##... 24
##------------##.......##......####.....###......####......###......####...###.# 23
#...####.....#####....#####...######...#####....######....#####....######...#### 22
---######...##..##...##..##..##...##..##...##...##..##...##...##...##..##------- 21
---##..##...##...##..##...##.##...##..##...##...#....#...##...##...#....#------- 20
---#....#...##...##..##...##..######..##...##...##..##...##...##...##..##------- 19
---##..##...###.##...###.##....####....#####....######....#####....######------- 18
...######....####.....####--------------###.......##.......###.......##.....###. 17
....####-------------------------------------------------------------------##### 16
#-------------------------------#####......####.......####......####......##...# 15
#--------------------#---------######.....######.....######....######.....##...# 14
#--------#####.....#####.......##...##....##...##...##...##....##...#.....##...# 13
--------#######...###.###......##...##....##...##...##...##....##...##....###### 12
--------##...##...##...##......###.###....##..##.....##..##....##..##......####- 11
--------##...##...##...##.......#####......#####.....#####......#####----------- 10
--#.....##...##...###.###-------------------##---------##--------###------------ 9
#####....#####.....#####....###--------##---------#-------------------####...... 8
##.###....###--------#.....#####.....######.....#####......#####.....######....# 7
#...##--------------------##...##....##..##....###.###....##..##.....##...##...# 6
#...##--------------------##...##....#....#....##...##....##...##....#....##...# 5
#..##---------------#.....##...##....#...##....##...##....##...##....##..###...# 4
#####....####.....#####....######....######.....######....######.....######..... 3
--#.....##..##...##..###....####......####......#####......####.......####------ 2
--------#....##..##...##--------------------------#---------##------------------ 1
|         |         |         |         |         |         |         |        |
80        70        60        50        40        30        20        10       1

31 strands are longer than 7 stitches. Catch the yarn that's named as you knit these stitches.
Row 1: contrast 21-29 (9); contrast 31-56 (26); contrast 73-18 (26, across the join)
Row 2: contrast 79-6 (8, across the join)
Row 4: contrast 61-75 (15)
Row 5: contrast 55-74 (20)
Row 6: contrast 55-74 (20)
Row 7: contrast 60-67 (8)
Row 8: contrast 11-29 (19); contrast 31-39 (9); contrast 42-49 (8)
Row 9: contrast 16-23 (8); contrast 26-34 (9); contrast 37-55 (19); contrast 79-12 (14, across the join)
Row 10: contrast 73-11 (19, across the join)
Row 11: contrast 73-1 (9, across the join)
Row 12: contrast 73-80 (8)
Row 13: contrast 72-79 (8)
Row 14: contrast 50-58 (9); contrast 60-79 (20)
Row 15: contrast 49-79 (31)
Row 16: contrast 6-72 (67)
Row 17: contrast 41-54 (14)
Row 18: contrast 78-7 (10, across the join)
Row 19: contrast 78-7 (10, across the join)
Row 20: contrast 78-7 (10, across the join)
Row 21: contrast 78-7 (10, across the join)
Row 23: contrast 67-78 (12)
Row 24: contrast 6-47 (42); contrast 49-78 (30)

From one row into the next, 7 strands are longer than 7 stitches. Catch the yarn that's named here too.
Row 1 stitch 73 to row 2 stitch 6: contrast (14)
Row 9 stitch 79 to row 10 stitch 11: contrast (13)
Row 10 stitch 73 to row 11 stitch 1: contrast (9)
Row 17 stitch 78 to row 18 stitch 7: contrast (10)
Row 18 stitch 78 to row 19 stitch 7: contrast (10)
Row 19 stitch 78 to row 20 stitch 7: contrast (10)
Row 20 stitch 78 to row 21 stitch 7: contrast (10)

Working chart. At a catch, knit the stitch and catch the other yarn behind it.
  . main color (MC)       o main color, with a catch
  # contrast color (CC)   X contrast color, with a catch

80        70        60        50        40        30        20        10       1
|         |         |         |         |         |         |         |        |
##.......o.......o.......o......#.......o......o......o......o......o......##... 24
##......o.....##.......##......####.....###......####......###......####...###.# 23
#...####.....#####....#####...######...#####....######....#####....######...#### 22
...######...##..##...##..##..##...##..##...##...##..##...##...##...##..##....o.. 21
...##..##...##...##..##...##.##...##..##...##...#....#...##...##...#....#.....o. 20
...#....#...##...##..##...##..######..##...##...##..##...##...##...##..##....o.. 19
...##..##...###.##...###.##....####....#####....######....#####....######.....o. 18
...######....####.....####.......o......###.......##.......###.......##.....###. 17
....####.......o.......o.......o.......o.......o......o......o......o......##### 16
#.......o.......o.......o.......#####......####.......####......####......##...# 15
#......o......o......#....o....######.....######.....######....######.....##...# 14
#....o...#####.....#####.......##...##....##...##...##...##....##...#.....##...# 13
...o....#######...###.###......##...##....##...##...##...##....##...##....###### 12
....o...##...##...##...##......###.###....##..##.....##..##....##..##......####. 11
...o....##...##...##...##.......#####......#####.....#####......#####......o.... 10
..#.....##...##...###.###......o......o.....##....o....##....o...###......o..... 9
#####....#####.....#####....###....o...##....o....#......o......o.....####...... 8
##.###....###....o...#.....#####.....######.....#####......#####.....######....# 7
#...##......o.....o.......##...##....##..##....###.###....##..##.....##...##...# 6
#...##.....o.......o......##...##....#....#....##...##....##...##....#....##...# 5
#..##.......o.......#.....##...##....#...##....##...##....##...##....##..###...# 4
#####....####.....#####....######....######.....######....######.....######..... 3
..#.....##..##...##..###....####......####......#####......####.......####...... 2
.o......#....##..##...##......o......o......o.....#....o....##......o.....o..... 1
|         |         |         |         |         |         |         |        |
80        70        60        50        40        30        20        10       1

Row 1: k5 MC, k1 MC (catch), k5 MC, k1 MC (catch), k6 MC, k2 CC, k4 MC, k1 MC (catch), k4 MC, k1 CC, k5 MC, k1 MC (catch), k6 MC, k1 MC (catch), k6 MC, k1 MC (catch), k6 MC, k2 CC, k3 MC, k2 CC, k2 MC, k2 CC, k4 MC, k1 CC, k6 MC, k1 MC (catch), k1 MC
Row 2: k6 MC, k4 CC, k7 MC, k4 CC, k6 MC, k5 CC, k6 MC, k4 CC, k6 MC, k4 CC, k4 MC, k3 CC, k2 MC, k2 CC, k3 MC, k2 CC, k2 MC, k2 CC, k5 MC, k1 CC, k2 MC
Row 3: k5 MC, k6 CC, k5 MC, k6 CC, k4 MC, k6 CC, k5 MC, k6 CC, k4 MC, k6 CC, k4 MC, k5 CC, k5 MC, k4 CC, k4 MC, k5 CC
Row 4: k1 CC, k3 MC, k3 CC, k2 MC, k2 CC, k4 MC, k2 CC, k3 MC, k2 CC, k4 MC, k2 CC, k3 MC, k2 CC, k4 MC, k2 CC, k3 MC, k1 CC, k4 MC, k2 CC, k3 MC, k2 CC, k5 MC, k1 CC, k7 MC, k1 MC (catch), k7 MC, k2 CC, k2 MC, k1 CC
Row 5: k1 CC, k3 MC, k2 CC, k4 MC, k1 CC, k4 MC, k2 CC, k3 MC, k2 CC, k4 MC, k2 CC, k3 MC, k2 CC, k4 MC, k1 CC, k4 MC, k1 CC, k4 MC, k2 CC, k3 MC, k2 CC, k6 MC, k1 MC (catch), k7 MC, k1 MC (catch), k5 MC, k2 CC, k3 MC, k1 CC
Row 6: k1 CC, k3 MC, k2 CC, k3 MC, k2 CC, k5 MC, k2 CC, k2 MC, k2 CC, k4 MC, k3 CC, k1 MC, k3 CC, k4 MC, k2 CC, k2 MC, k2 CC, k4 MC, k2 CC, k3 MC, k2 CC, k7 MC, k1 MC (catch), k5 MC, k1 MC (catch), k6 MC, k2 CC, k3 MC, k1 CC
Row 7: k1 CC, k4 MC, k6 CC, k5 MC, k5 CC, k6 MC, k5 CC, k5 MC, k6 CC, k5 MC, k5 CC, k5 MC, k1 CC, k3 MC, k1 MC (catch), k4 MC, k3 CC, k4 MC, k3 CC, k1 MC, k2 CC
Row 8: k6 MC, k4 CC, k5 MC, k1 MC (catch), k6 MC, k1 MC (catch), k6 MC, k1 CC, k4 MC, k1 MC (catch), k4 MC, k2 CC, k3 MC, k1 MC (catch), k4 MC, k3 CC, k4 MC, k5 CC, k5 MC, k5 CC, k4 MC, k5 CC
Row 9: k5 MC, k1 MC (catch), k6 MC, k3 CC, k3 MC, k1 MC (catch), k4 MC, k2 CC, k4 MC, k1 MC (catch), k4 MC, k2 CC, k5 MC, k1 MC (catch), k6 MC, k1 MC (catch), k6 MC, k3 CC, k1 MC, k3 CC, k3 MC, k2 CC, k3 MC, k2 CC, k5 MC, k1 CC, k2 MC
Row 10: k4 MC, k1 MC (catch), k6 MC, k5 CC, k6 MC, k5 CC, k5 MC, k5 CC, k6 MC, k5 CC, k7 MC, k2 CC, k3 MC, k2 CC, k3 MC, k2 CC, k3 MC, k2 CC, k4 MC, k1 MC (catch), k3 MC
Row 11: k1 MC, k4 CC, k6 MC, k2 CC, k2 MC, k2 CC, k4 MC, k2 CC, k2 MC, k2 CC, k5 MC, k2 CC, k2 MC, k2 CC, k4 MC, k3 CC, k1 MC, k3 CC, k6 MC, k2 CC, k3 MC, k2 CC, k3 MC, k2 CC, k3 MC, k2 CC, k3 MC, k1 MC (catch), k4 MC
Row 12: k6 CC, k4 MC, k2 CC, k3 MC, k2 CC, k4 MC, k2 CC, k3 MC, k2 CC, k3 MC, k2 CC, k3 MC, k2 CC, k4 MC, k2 CC, k3 MC, k2 CC, k6 MC, k3 CC, k1 MC, k3 CC, k3 MC, k7 CC, k4 MC, k1 MC (catch), k3 MC
Row 13: k1 CC, k3 MC, k2 CC, k5 MC, k1 CC, k3 MC, k2 CC, k4 MC, k2 CC, k3 MC, k2 CC, k3 MC, k2 CC, k3 MC, k2 CC, k4 MC, k2 CC, k3 MC, k2 CC, k7 MC, k5 CC, k5 MC, k5 CC, k3 MC, k1 MC (catch), k4 MC, k1 CC
Row 14: k1 CC, k3 MC, k2 CC, k5 MC, k6 CC, k4 MC, k6 CC, k5 MC, k6 CC, k5 MC, k6 CC, k4 MC, k1 MC (catch), k4 MC, k1 CC, k6 MC, k1 MC (catch), k6 MC, k1 MC (catch), k6 MC, k1 CC
Row 15: k1 CC, k3 MC, k2 CC, k6 MC, k4 CC, k6 MC, k4 CC, k7 MC, k4 CC, k6 MC, k5 CC, k7 MC, k1 MC (catch), k7 MC, k1 MC (catch), k7 MC, k1 MC (catch), k7 MC, k1 CC
Row 16: k5 CC, k6 MC, k1 MC (catch), k6 MC, k1 MC (catch), k6 MC, k1 MC (catch), k6 MC, k1 MC (catch), k7 MC, k1 MC (catch), k7 MC, k1 MC (catch), k7 MC, k1 MC (catch), k7 MC, k1 MC (catch), k7 MC, k4 CC, k4 MC
Row 17: k1 MC, k3 CC, k5 MC, k2 CC, k7 MC, k3 CC, k7 MC, k2 CC, k7 MC, k3 CC, k6 MC, k1 MC (catch), k7 MC, k4 CC, k5 MC, k4 CC, k4 MC, k6 CC, k3 MC
Row 18: k1 MC, k1 MC (catch), k5 MC, k6 CC, k4 MC, k5 CC, k4 MC, k6 CC, k4 MC, k5 CC, k4 MC, k4 CC, k4 MC, k2 CC, k1 MC, k3 CC, k3 MC, k2 CC, k1 MC, k3 CC, k3 MC, k2 CC, k2 MC, k2 CC, k3 MC
Row 19: k2 MC, k1 MC (catch), k4 MC, k2 CC, k2 MC, k2 CC, k3 MC, k2 CC, k3 MC, k2 CC, k3 MC, k2 CC, k2 MC, k2 CC, k3 MC, k2 CC, k3 MC, k2 CC, k2 MC, k6 CC, k2 MC, k2 CC, k3 MC, k2 CC, k2 MC, k2 CC, k3 MC, k2 CC, k3 MC, k1 CC, k4 MC, k1 CC, k3 MC
Row 20: k1 MC, k1 MC (catch), k5 MC, k1 CC, k4 MC, k1 CC, k3 MC, k2 CC, k3 MC, k2 CC, k3 MC, k1 CC, k4 MC, k1 CC, k3 MC, k2 CC, k3 MC, k2 CC, k2 MC, k2 CC, k3 MC, k2 CC, k1 MC, k2 CC, k3 MC, k2 CC, k2 MC, k2 CC, k3 MC, k2 CC, k3 MC, k2 CC, k2 MC, k2 CC, k3 MC
Row 21: k2 MC, k1 MC (catch), k4 MC, k2 CC, k2 MC, k2 CC, k3 MC, k2 CC, k3 MC, k2 CC, k3 MC, k2 CC, k2 MC, k2 CC, k3 MC, k2 CC, k3 MC, k2 CC, k2 MC, k2 CC, k3 MC, k2 CC, k2 MC, k2 CC, k2 MC, k2 CC, k3 MC, k2 CC, k2 MC, k2 CC, k3 MC, k6 CC, k3 MC
Row 22: k4 CC, k3 MC, k6 CC, k4 MC, k5 CC, k4 MC, k6 CC, k4 MC, k5 CC, k3 MC, k6 CC, k3 MC, k5 CC, k4 MC, k5 CC, k5 MC, k4 CC, k3 MC, k1 CC
Row 23: k1 CC, k1 MC, k3 CC, k3 MC, k4 CC, k6 MC, k3 CC, k6 MC, k4 CC, k6 MC, k3 CC, k5 MC, k4 CC, k6 MC, k2 CC, k7 MC, k2 CC, k5 MC, k1 MC (catch), k6 MC, k2 CC
Row 24: k3 MC, k2 CC, k6 MC, k1 MC (catch), k6 MC, k1 MC (catch), k6 MC, k1 MC (catch), k6 MC, k1 MC (catch), k6 MC, k1 MC (catch), k7 MC, k1 CC, k6 MC, k1 MC (catch), k7 MC, k1 MC (catch), k7 MC, k1 MC (catch), k7 MC, k2 CC

Stitches: 1,261 MC, 659 CC. Catches: 55.
exit code: 0
