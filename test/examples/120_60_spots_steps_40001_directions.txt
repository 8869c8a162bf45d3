$ hatchart 120 60 spots --steps 40001 --directions
hatchart 120 60 spots --limit 7 --seed 1 --steps 40001 --shift 0 --directions

Knit from the bottom row up, and each row from right to left.
  . main color       - main color, with a long strand behind it
  # contrast color   @ contrast color, with a long strand behind it

120       110       100       90        80        70        60        50        40        30        20        10       1
|         |         |         |         |         |         |         |         |         |         |         |        |
------------------------------------------------------------------------------------------------------------------------ 60
###--------###.......###.......###.......###.......####......###----------------###.......###.......###.......###....... 59
#####....######.....#####.....#####.....######....######....######......#......#####....######....######.....#####.....# 58
#..##....##..###...##...##...##...##...###..##...###..##....##..##....####....##..##....##..##....##..###...##...##...## 57
....#....#....##...##...##...##...##...##....#...##....#...##....#...##..##...##...##...#....##...#....##...##...##...## 56
...##....##...##...##...##...##...##...##...##...##...##....#...##...##..##...##...##...##...##...##...##...##...##...## 55
#####....######....######.....######....######....######....######..###..##...###.##....######....######....#######....# 54
####......####......#####......####......####......####......####....##..##....####......####......####......#####...... 53
---------------------------------------------------------------------######--------------------------------------------- 52
---------------------------------------------------------##-----------####---------------------------------------------- 51
.....####......####.......####......####......####......#####-----------------------###.......####......####.......###.. 50
....######....######.....######....######....######....##..##----------------------#####.....######....######.....#####. 49
...###..##....##...##...##...##....#...##....#....#....#....##--------------------##...##...##...##....##...#....##...## 48
...##....#....##...##...##...##...##....#....#....##...##...#-------------####....##...##...##...##....#....##...##...## 47
...##...##....##...##...##...##....##..##....##..##....######...#####....######...##...##...##...##....##..##....##...## 46
....######....######.....#####.....######....######.....####...###.##....##..##...######.....######....######.....#####. 45
.....####......####.......###.......####.......##--------------##...##...##...##...####.......###.......####.......###.. 44
---------------------------------------------------------------##...##...##...##---------------------------------------- 43
-------------------------------------------##.......####.......##..###...###.##---------------------#------------------- 42
####......####......#####......#####.....#####.....######......######.....#####---------####......#####.....#####......# 41
#.###....######....###.###....##..##....###..##....##...##......####-------------------##..##....###.###....##..##....## 40
...##....#....#....##...##....#....##...##...##....#....##-----------------------------#....#....##...##...##....#....## 39
...##...##....##...##...##....#....##...##...##....##..###-----------------------------#....#....##...##...##....#....## 38
..###....##..##....###.###....##..##....###.###....######-------------###.......###....##..##....###.###....##..##....## 37
####.....######.....#####......#####.....#####.......###....##.......#####.....#####....####......#####.....#####......# 36
##---------##---------#-----------------------------------######....##...##...##...##-------------------------##-------- 35
-------------------------------------------------#--------##..##....##...##...##...##----------------------------------- 34
-----###--------###.......####.......####......#####......#....##...##...##...##...##.......#####......####.......###--- 33
....#####.....######.....######.....######....###..##....##....##...###.##.....##.###......#######....######.....######. 32
...##...##....##..###....##..##....##...##....##...##.....##..##.....#####.....#####.......##...##....##...##...###..##. 31
...##...##....##...##...##....##...##...##....##...##.....######---------------------------##...##....#....##...##....#. 30
...##...##....##...##....##..##....##...##....###.###.......##-----------------------------##..###....##...##...##...##. 29
...#######....######.....######.....######.....#####----------------------------------------#####.....######.....######. 28
....#####......####.......####.......###-------------------------###......#####......####....###.......####.......####.. 27
------------------------------------------------------####......#####....###.###....######------------------------------ 26
---------------------------------##--------###.......######....##...##...##...##....##..##.......###-------------------- 25
###......#####......#####......#####......######....###..##....##...##...##...##...##....##.....######......####......## 24
..##.....##.###....###.###....###..##....##...##....##....#....##...##...##...##....##...##.....##..##.....##..##.....## 23
...#....##...##....##...##....##...##....##...##....##...##....######.....#####.....######.....##....#....##....#....##. 22
...#....##...##....##...##....##...##....##...##.....######.....#####......###.......####......##...##....##....#....##. 21
..##....###..##....###.###....###.###.....######......####--------------------------------------######.....##..##.....## 20
###......#####......#####......#####.......####--------------------------------------------------####......#####......## 19
#----------#----------#-----------------------------------------------###.......####-------------------------##--------- 18
-------------------------------------------------###.......####......#####.....######.....#####------------------------- 17
....####.......####.......####.......#####......#####.....######....##...##....##..##....###.###.....#####.......####... 16
...######.....######.....######.....###.###....##...##....##...##...##...##...##....##...##...##.....######.....######.. 15
...##...##....##...##....##...##....##...##....##...##....#....##...##...##...##...##....##...##....##...##.....##...##. 14
...#....##....#....##....#....##....##...##....##...##....##..##....###.###....######....##...##....##....#....##....##. 13
...##..##.....##..###....##..###....##..###....######.....######.....#####......####......#####......##..##.....##..##.. 12
...######.....######......#####......#####......####--------###----------------------------###.......#####......######.. 11
-----##---------###--------##----------#---------------------------------------------------------------##---------###--- 10
----------------------------------------------------------------------------#------------------------------------------- 9
##--------###--------####.......####.......####......#####......#####.....#####......#####......####.......####--------# 8
###......######.....######.....######.....######.....######....###.###....##..##....###.###....######.....######.....### 7
..##....##...##....##...##....##...##....##...##....##...##....##...##...##....#....##...##...##....##....##...##....##. 6
..##....##...##....##....#....##....#....##....#....##....#....##...##...##....#....##...##...##....##....#....##....##. 5
..##....##...##....##...##....##...##....##...##....##...##....##..###....##..##....##..###....##..##.....##...##....##. 4
###......######.....######.....######.....######.....#####......#####.....######.....#####.....######.....######.....### 3
##--------###--------####.......####.......###--------###--------###--------##--------###--------###.......####--------# 2
------------------------------------------------------------------------------------------------------------------------ 1
|         |         |         |         |         |         |         |         |         |         |         |        |
120       110       100       90        80        70        60        50        40        30        20        10       1

64 strands are longer than 7 stitches. Catch the yarn that's named as you knit these stitches.
Row 1: contrast 1-120 (120, all the way around)
Row 2: contrast 2-9 (8); contrast 24-31 (8); contrast 35-42 (8); contrast 45-52 (8); contrast 56-63 (8); contrast 67-74 (8); contrast 100-107 (8); contrast 111-118 (8)
Row 8: contrast 2-9 (8); contrast 100-107 (8); contrast 111-118 (8)
Row 9: contrast 45-43 (119, across the join)
Row 10: contrast 7-15 (9); contrast 18-80 (63); contrast 82-91 (10); contrast 94-101 (8); contrast 105-113 (9); contrast 116-3 (8, across the join)
Row 11: contrast 30-57 (28); contrast 61-68 (8)
Row 17: contrast 72-25 (74, across the join)
Row 18: contrast 1-9 (9); contrast 12-36 (25); contrast 51-97 (47); contrast 99-108 (10); contrast 110-119 (10)
Row 19: contrast 24-73 (50)
Row 20: contrast 25-62 (38)
Row 25: contrast 78-85 (8); contrast 88-20 (53, across the join)
Row 26: contrast 67-30 (84, across the join)
Row 27: contrast 56-80 (25)
Row 28: contrast 29-68 (40)
Row 29: contrast 30-58 (29)
Row 30: contrast 30-56 (27)
Row 33: contrast 105-112 (8); contrast 116-3 (8, across the join)
Row 34: contrast 63-70 (8); contrast 72-35 (84, across the join)
Row 35: contrast 1-8 (8); contrast 11-35 (25); contrast 63-97 (35); contrast 99-107 (9); contrast 110-118 (9)
Row 37: contrast 51-63 (13)
Row 38: contrast 34-62 (29)
Row 39: contrast 34-62 (29)
Row 40: contrast 34-52 (19)
Row 41: contrast 33-41 (9)
Row 42: contrast 21-41 (21); contrast 78-19 (62, across the join)
Row 43: contrast 58-40 (103, across the join)
Row 44: contrast 58-71 (14)
Row 47: contrast 47-59 (13)
Row 48: contrast 39-58 (20)
Row 49: contrast 38-59 (22)
Row 50: contrast 37-59 (23)
Row 51: contrast 51-61 (11); contrast 64-46 (103, across the join)
Row 52: contrast 52-45 (114, across the join)
Row 59: contrast 41-56 (16); contrast 110-117 (8)
Row 60: contrast 1-120 (120, all the way around)

From one row into the next, 12 strands are longer than 7 stitches. Catch the yarn that's named here too.
Row 9 stitch 45 to row 10 stitch 3: contrast (79)
Row 16 stitch 117 to row 17 stitch 25: contrast (29)
Row 17 stitch 72 to row 18 stitch 9: contrast (58)
Row 25 stitch 88 to row 26 stitch 30: contrast (63)
Row 26 stitch 67 to row 27 stitch 2: contrast (56)
Row 33 stitch 116 to row 34 stitch 35: contrast (40)
Row 34 stitch 72 to row 35 stitch 8: contrast (57)
Row 42 stitch 78 to row 43 stitch 40: contrast (83)
Row 43 stitch 58 to row 44 stitch 2: contrast (65)
Row 50 stitch 116 to row 51 stitch 46: contrast (51)
Row 51 stitch 64 to row 52 stitch 45: contrast (102)
Row 52 stitch 52 to row 53 stitch 6: contrast (75)

Working chart. At a catch, knit the stitch and catch the other yarn behind it.
  . main color (MC)       o main color, with a catch
  # contrast color (CC)   X contrast color, with a catch

120       110       100       90        80        70        60        50        40        30        20        10       1
|         |         |         |         |         |         |         |         |         |         |         |        |
....o...o......o.......o.......o.......o.......o.......o.......o.......o......o......o......o......o......o......o...... 60
###....o...###.......###.......###.......###.......####......###.....o.....o....###.......###.......###.......###....... 59
#####....######.....#####.....#####.....######....######....######......#......#####....######....######.....#####.....# 58
#..##....##..###...##...##...##...##...###..##...###..##....##..##....####....##..##....##..##....##..###...##...##...## 57
....#....#....##...##...##...##...##...##....#...##....#...##....#...##..##...##...##...#....##...#....##...##...##...## 56
...##....##...##...##...##...##...##...##...##...##...##....#...##...##..##...##...##...##...##...##...##...##...##...## 55
#####....######....######.....######....######....######....######..###..##...###.##....######....######....#######....# 54
####......####......#####......####......####......####......####....##..##....####......####......####......#####...... 53
.o.......o.......o.......o.......o.......o......o......o......o......######.......o.......o.......o.......o.......o..... 52
..o.......o.......o.......o.......o.......o.......o......##.....o.....####.......o.......o.......o......o......o......o. 51
.....####......####.......####......####......####......#####.....o.....o....o......###.......####......####.......###.. 50
....######....######.....######....######....######....##..##....o...o......o......#####.....######....######.....#####. 49
...###..##....##...##...##...##....#...##....#....#....#....##......o......o......##...##...##...##....##...#....##...## 48
...##....#....##...##...##...##...##....#....#....##...##...#......o......####....##...##...##...##....#....##...##...## 47
...##...##....##...##...##...##....##..##....##..##....######...#####....######...##...##...##...##....##..##....##...## 46
....######....######.....#####.....######....######.....####...###.##....##..##...######.....######....######.....#####. 45
.....####......####.......###.......####.......##......o.......##...##...##...##...####.......###.......####.......###.. 44
.....o.......o.......o......o......o......o......o......o......##...##...##...##.......o.......o.......o.......o.......o 43
.......o.......o......o......o......o......##.......####.......##..###...###.##.......o......o......#......o......o..... 42
####......####......#####......#####.....#####.....######......######.....#####....o....####......#####.....#####......# 41
#.###....######....###.###....##..##....###..##....##...##......####......o......o.....##..##....###.###....##..##....## 40
...##....#....#....##...##....#....##...##...##....#....##......o.......o......o.......#....#....##...##...##....#....## 39
...##...##....##...##...##....#....##...##...##....##..###.......o.......o......o......#....#....##...##...##....#....## 38
..###....##..##....###.###....##..##....###.###....######......o......###.......###....##..##....###.###....##..##....## 37
####.....######.....#####......#####.....#####.......###....##.......#####.....#####....####......#####.....#####......# 36
##....o....##....o....#.......o......o......o......o......######....##...##...##...##.....o......o......o.....##....o... 35
o......o......o......o......o......o......o......#....o...##..##....##...##...##...##......o......o......o......o......o 34
.....###....o...###.......####.......####......#####......#....##...##...##...##...##.......#####......####.......###... 33
....#####.....######.....######.....######....###..##....##....##...###.##.....##.###......#######....######.....######. 32
...##...##....##..###....##..##....##...##....##...##.....##..##.....#####.....#####.......##...##....##...##...###..##. 31
...##...##....##...##...##....##...##...##....##...##.....######......o.....o......o.......##...##....#....##...##....#. 30
...##...##....##...##....##..##....##...##....###.###.......##.......o.......o......o......##..###....##...##...##...##. 29
...#######....######.....######.....######.....#####......o......o......o......o......o.....#####.....######.....######. 28
....#####......####.......####.......###......o......o.....o.....###......#####......####....###.......####.......####.. 27
.....o......o......o......o......o......o......o......####......#####....###.###....######......o.....o.....o.....o..... 26
.o.......o.......o.......o.......##....o...###.......######....##...##...##...##....##..##.......###......o......o...... 25
###......#####......#####......#####......######....###..##....##...##...##...##...##....##.....######......####......## 24
..##.....##.###....###.###....###..##....##...##....##....#....##...##...##...##....##...##.....##..##.....##..##.....## 23
...#....##...##....##...##....##...##....##...##....##...##....######.....#####.....######.....##....#....##....#....##. 22
...#....##...##....##...##....##...##....##...##.....######.....#####......###.......####......##...##....##....#....##. 21
..##....###..##....###.###....###.###.....######......####.......o.......o.......o......o.......######.....##..##.....## 20
###......#####......#####......#####.......####......o.......o......o......o......o......o.......####......#####......## 19
#....o.....#.....o....#.......o.......o.......o.......o.......o.......###.......####......o......o.....o.....##.......o. 18
......o.......o......o......o......o......o......###.......####......#####.....######.....#####.......o.......o......o.. 17
....####.......####.......####.......#####......#####.....######....##...##....##..##....###.###.....#####.......####... 16
...######.....######.....######.....###.###....##...##....##...##...##...##...##....##...##...##.....######.....######.. 15
...##...##....##...##....##...##....##...##....##...##....#....##...##...##...##...##....##...##....##...##.....##...##. 14
...#....##....#....##....#....##....##...##....##...##....##..##....###.###....######....##...##....##....#....##....##. 13
...##..##.....##..###....##..###....##..###....######.....######.....#####......####......#####......##..##.....##..##.. 12
...######.....######......#####......#####......####....o...###.......o......o......o......###.......#####......######.. 11
.....##....o....###....o...##.....o....#.......o.......o.......o.......o.......o.......o.......o.......##....o....###... 10
....o.......o.......o.......o.......o.......o.......o.......o.......o.......#.......o.......o......o......o......o...... 9
##....o...###....o...####.......####.......####......#####......#####.....#####......#####......####.......####....o...# 8
###......######.....######.....######.....######.....######....###.###....##..##....###.###....######.....######.....### 7
..##....##...##....##...##....##...##....##...##....##...##....##...##...##....#....##...##...##....##....##...##....##. 6
..##....##...##....##....#....##....#....##....#....##....#....##...##...##....#....##...##...##....##....#....##....##. 5
..##....##...##....##...##....##...##....##...##....##...##....##..###....##..##....##..###....##..##.....##...##....##. 4
###......######.....######.....######.....######.....#####......#####.....######.....#####.....######.....######.....### 3
##....o...###....o...####.......####.......###....o...###....o...###....o...##....o...###....o...###.......####....o...# 2
.......o.......o.......o.......o.......o.......o.......o.......o.......o......o......o......o......o......o......o...... 1
|         |         |         |         |         |         |         |         |         |         |         |        |
120       110       100       90        80        70        60        50        40        30        20        10       1

Row 1: k6 MC, k1 MC (catch), k6 MC, k1 MC (catch), k6 MC, k1 MC (catch), k6 MC, k1 MC (catch), k6 MC, k1 MC (catch), k6 MC, k1 MC (catch), k6 MC, k1 MC (catch), k7 MC, k1 MC (catch), k7 MC, k1 MC (catch), k7 MC, k1 MC (catch), k7 MC, k1 MC (catch), k7 MC, k1 MC (catch), k7 MC, k1 MC (catch), k7 MC, k1 MC (catch), k7 MC, k1 MC (catch), k7 MC
Row 2: k1 CC, k3 MC, k1 MC (catch), k4 MC, k4 CC, k7 MC, k3 CC, k3 MC, k1 MC (catch), k4 MC, k3 CC, k3 MC, k1 MC (catch), k4 MC, k2 CC, k3 MC, k1 MC (catch), k4 MC, k3 CC, k3 MC, k1 MC (catch), k4 MC, k3 CC, k3 MC, k1 MC (catch), k4 MC, k3 CC, k7 MC, k4 CC, k7 MC, k4 CC, k3 MC, k1 MC (catch), k4 MC, k3 CC, k3 MC, k1 MC (catch), k4 MC, k2 CC
Row 3: k3 CC, k5 MC, k6 CC, k5 MC, k6 CC, k5 MC, k5 CC, k5 MC, k6 CC, k5 MC, k5 CC, k6 MC, k5 CC, k5 MC, k6 CC, k5 MC, k6 CC, k5 MC, k6 CC, k5 MC, k6 CC, k6 MC, k3 CC
Row 4: k1 MC, k2 CC, k4 MC, k2 CC, k3 MC, k2 CC, k5 MC, k2 CC, k2 MC, k2 CC, k4 MC, k3 CC, k2 MC, k2 CC, k4 MC, k2 CC, k2 MC, k2 CC, k4 MC, k3 CC, k2 MC, k2 CC, k4 MC, k2 CC, k3 MC, k2 CC, k4 MC, k2 CC, k3 MC, k2 CC, k4 MC, k2 CC, k3 MC, k2 CC, k4 MC, k2 CC, k3 MC, k2 CC, k4 MC, k2 CC, k3 MC, k2 CC, k4 MC, k2 CC, k2 MC
Row 5: k1 MC, k2 CC, k4 MC, k2 CC, k4 MC, k1 CC, k4 MC, k2 CC, k4 MC, k2 CC, k3 MC, k2 CC, k3 MC, k2 CC, k4 MC, k1 CC, k4 MC, k2 CC, k3 MC, k2 CC, k3 MC, k2 CC, k4 MC, k1 CC, k4 MC, k2 CC, k4 MC, k1 CC, k4 MC, k2 CC, k4 MC, k1 CC, k4 MC, k2 CC, k4 MC, k1 CC, k4 MC, k2 CC, k4 MC, k2 CC, k3 MC, k2 CC, k4 MC, k2 CC, k2 MC
Row 6: k1 MC, k2 CC, k4 MC, k2 CC, k3 MC, k2 CC, k4 MC, k2 CC, k4 MC, k2 CC, k3 MC, k2 CC, k3 MC, k2 CC, k4 MC, k1 CC, k4 MC, k2 CC, k3 MC, k2 CC, k3 MC, k2 CC, k4 MC, k2 CC, k3 MC, k2 CC, k4 MC, k2 CC, k3 MC, k2 CC, k4 MC, k2 CC, k3 MC, k2 CC, k4 MC, k2 CC, k3 MC, k2 CC, k4 MC, k2 CC, k3 MC, k2 CC, k4 MC, k2 CC, k2 MC
Row 7: k3 CC, k5 MC, k6 CC, k5 MC, k6 CC, k4 MC, k3 CC, k1 MC, k3 CC, k4 MC, k2 CC, k2 MC, k2 CC, k4 MC, k3 CC, k1 MC, k3 CC, k4 MC, k6 CC, k5 MC, k6 CC, k5 MC, k6 CC, k5 MC, k6 CC, k5 MC, k6 CC, k6 MC, k3 CC
Row 8: k1 CC, k3 MC, k1 MC (catch), k4 MC, k4 CC, k7 MC, k4 CC, k6 MC, k5 CC, k6 MC, k5 CC, k5 MC, k5 CC, k6 MC, k5 CC, k6 MC, k4 CC, k7 MC, k4 CC, k7 MC, k4 CC, k3 MC, k1 MC (catch), k4 MC, k3 CC, k3 MC, k1 MC (catch), k4 MC, k2 CC
Row 9: k6 MC, k1 MC (catch), k6 MC, k1 MC (catch), k6 MC, k1 MC (catch), k6 MC, k1 MC (catch), k7 MC, k1 MC (catch), k7 MC, k1 CC, k7 MC, k1 MC (catch), k7 MC, k1 MC (catch), k7 MC, k1 MC (catch), k7 MC, k1 MC (catch), k7 MC, k1 MC (catch), k7 MC, k1 MC (catch), k7 MC, k1 MC (catch), k7 MC, k1 MC (catch), k7 MC, k1 MC (catch), k4 MC
Row 10: k3 MC, k3 CC, k4 MC, k1 MC (catch), k4 MC, k2 CC, k7 MC, k1 MC (catch), k7 MC, k1 MC (catch), k7 MC, k1 MC (catch), k7 MC, k1 MC (catch), k7 MC, k1 MC (catch), k7 MC, k1 MC (catch), k7 MC, k1 MC (catch), k7 MC, k1 CC, k4 MC, k1 MC (catch), k5 MC, k2 CC, k3 MC, k1 MC (catch), k4 MC, k3 CC, k4 MC, k1 MC (catch), k4 MC, k2 CC, k5 MC
Row 11: k2 MC, k6 CC, k6 MC, k5 CC, k7 MC, k3 CC, k6 MC, k1 MC (catch), k6 MC, k1 MC (catch), k6 MC, k1 MC (catch), k7 MC, k3 CC, k3 MC, k1 MC (catch), k4 MC, k4 CC, k6 MC, k5 CC, k6 MC, k5 CC, k6 MC, k6 CC, k5 MC, k6 CC, k3 MC
Row 12: k2 MC, k2 CC, k2 MC, k2 CC, k5 MC, k2 CC, k2 MC, k2 CC, k6 MC, k5 CC, k6 MC, k4 CC, k6 MC, k5 CC, k5 MC, k6 CC, k5 MC, k6 CC, k4 MC, k3 CC, k2 MC, k2 CC, k4 MC, k3 CC, k2 MC, k2 CC, k4 MC, k3 CC, k2 MC, k2 CC, k5 MC, k2 CC, k2 MC, k2 CC, k3 MC
Row 13: k1 MC, k2 CC, k4 MC, k2 CC, k4 MC, k1 CC, k4 MC, k2 CC, k4 MC, k2 CC, k3 MC, k2 CC, k4 MC, k6 CC, k4 MC, k3 CC, k1 MC, k3 CC, k4 MC, k2 CC, k2 MC, k2 CC, k4 MC, k2 CC, k3 MC, k2 CC, k4 MC, k2 CC, k3 MC, k2 CC, k4 MC, k2 CC, k4 MC, k1 CC, k4 MC, k2 CC, k4 MC, k1 CC, k4 MC, k2 CC, k4 MC, k1 CC, k3 MC
Row 14: k1 MC, k2 CC, k3 MC, k2 CC, k5 MC, k2 CC, k3 MC, k2 CC, k4 MC, k2 CC, k3 MC, k2 CC, k4 MC, k2 CC, k3 MC, k2 CC, k3 MC, k2 CC, k3 MC, k2 CC, k3 MC, k2 CC, k4 MC, k1 CC, k4 MC, k2 CC, k3 MC, k2 CC, k4 MC, k2 CC, k3 MC, k2 CC, k4 MC, k2 CC, k3 MC, k2 CC, k4 MC, k2 CC, k3 MC, k2 CC, k4 MC, k2 CC, k3 MC, k2 CC, k3 MC
Row 15: k2 MC, k6 CC, k5 MC, k6 CC, k5 MC, k2 CC, k3 MC, k2 CC, k3 MC, k2 CC, k4 MC, k2 CC, k3 MC, k2 CC, k3 MC, k2 CC, k3 MC, k2 CC, k3 MC, k2 CC, k4 MC, k2 CC, k3 MC, k2 CC, k4 MC, k3 CC, k1 MC, k3 CC, k5 MC, k6 CC, k5 MC, k6 CC, k5 MC, k6 CC, k3 MC
Row 16: k3 MC, k4 CC, k7 MC, k5 CC, k5 MC, k3 CC, k1 MC, k3 CC, k4 MC, k2 CC, k2 MC, k2 CC, k4 MC, k2 CC, k3 MC, k2 CC, k4 MC, k6 CC, k5 MC, k5 CC, k6 MC, k5 CC, k7 MC, k4 CC, k7 MC, k4 CC, k7 MC, k4 CC, k4 MC
Row 17: k2 MC, k1 MC (catch), k6 MC, k1 MC (catch), k7 MC, k1 MC (catch), k7 MC, k5 CC, k5 MC, k6 CC, k5 MC, k5 CC, k6 MC, k4 CC, k7 MC, k3 CC, k6 MC, k1 MC (catch), k6 MC, k1 MC (catch), k6 MC, k1 MC (catch), k6 MC, k1 MC (catch), k6 MC, k1 MC (catch), k7 MC, k1 MC (catch), k6 MC
Row 18: k1 MC, k1 MC (catch), k7 MC, k2 CC, k5 MC, k1 MC (catch), k5 MC, k1 MC (catch), k6 MC, k1 MC (catch), k6 MC, k4 CC, k7 MC, k3 CC, k7 MC, k1 MC (catch), k7 MC, k1 MC (catch), k7 MC, k1 MC (catch), k7 MC, k1 MC (catch), k7 MC, k1 MC (catch), k7 MC, k1 CC, k4 MC, k1 MC (catch), k5 MC, k1 CC, k5 MC, k1 MC (catch), k4 MC, k1 CC
Row 19: k2 CC, k6 MC, k5 CC, k6 MC, k4 CC, k7 MC, k1 MC (catch), k6 MC, k1 MC (catch), k6 MC, k1 MC (catch), k6 MC, k1 MC (catch), k6 MC, k1 MC (catch), k7 MC, k1 MC (catch), k6 MC, k4 CC, k7 MC, k5 CC, k6 MC, k5 CC, k6 MC, k5 CC, k6 MC, k3 CC
Row 20: k2 CC, k5 MC, k2 CC, k2 MC, k2 CC, k5 MC, k6 CC, k7 MC, k1 MC (catch), k6 MC, k1 MC (catch), k7 MC, k1 MC (catch), k7 MC, k1 MC (catch), k7 MC, k4 CC, k6 MC, k6 CC, k5 MC, k3 CC, k1 MC, k3 CC, k4 MC, k3 CC, k1 MC, k3 CC, k4 MC, k2 CC, k2 MC, k3 CC, k4 MC, k2 CC, k2 MC
Row 21: k1 MC, k2 CC, k4 MC, k1 CC, k4 MC, k2 CC, k4 MC, k2 CC, k3 MC, k2 CC, k6 MC, k4 CC, k7 MC, k3 CC, k6 MC, k5 CC, k5 MC, k6 CC, k5 MC, k2 CC, k3 MC, k2 CC, k4 MC, k2 CC, k3 MC, k2 CC, k4 MC, k2 CC, k3 MC, k2 CC, k4 MC, k2 CC, k3 MC, k2 CC, k4 MC, k1 CC, k3 MC
Row 22: k1 MC, k2 CC, k4 MC, k1 CC, k4 MC, k2 CC, k4 MC, k1 CC, k4 MC, k2 CC, k5 MC, k6 CC, k5 MC, k5 CC, k5 MC, k6 CC, k4 MC, k2 CC, k3 MC, k2 CC, k4 MC, k2 CC, k3 MC, k2 CC, k4 MC, k2 CC, k3 MC, k2 CC, k4 MC, k2 CC, k3 MC, k2 CC, k4 MC, k2 CC, k3 MC, k2 CC, k4 MC, k1 CC, k3 MC
Row 23: k2 CC, k5 MC, k2 CC, k2 MC, k2 CC, k5 MC, k2 CC, k2 MC, k2 CC, k5 MC, k2 CC, k3 MC, k2 CC, k4 MC, k2 CC, k3 MC, k2 CC, k3 MC, k2 CC, k3 MC, k2 CC, k4 MC, k1 CC, k4 MC, k2 CC, k4 MC, k2 CC, k3 MC, k2 CC, k4 MC, k2 CC, k2 MC, k3 CC, k4 MC, k3 CC, k1 MC, k3 CC, k4 MC, k3 CC, k1 MC, k2 CC, k5 MC, k2 CC, k2 MC
Row 24: k2 CC, k6 MC, k4 CC, k6 MC, k6 CC, k5 MC, k2 CC, k4 MC, k2 CC, k3 MC, k2 CC, k3 MC, k2 CC, k3 MC, k2 CC, k3 MC, k2 CC, k4 MC, k2 CC, k2 MC, k3 CC, k4 MC, k6 CC, k6 MC, k5 CC, k6 MC, k5 CC, k6 MC, k5 CC, k6 MC, k3 CC
Row 25: k6 MC, k1 MC (catch), k6 MC, k1 MC (catch), k6 MC, k3 CC, k7 MC, k2 CC, k2 MC, k2 CC, k4 MC, k2 CC, k3 MC, k2 CC, k3 MC, k2 CC, k3 MC, k2 CC, k4 MC, k6 CC, k7 MC, k3 CC, k3 MC, k1 MC (catch), k4 MC, k2 CC, k7 MC, k1 MC (catch), k7 MC, k1 MC (catch), k7 MC, k1 MC (catch), k7 MC, k1 MC (catch), k1 MC
Row 26: k5 MC, k1 MC (catch), k5 MC, k1 MC (catch), k5 MC, k1 MC (catch), k5 MC, k1 MC (catch), k6 MC, k6 CC, k4 MC, k3 CC, k1 MC, k3 CC, k4 MC, k5 CC, k6 MC, k4 CC, k6 MC, k1 MC (catch), k6 MC, k1 MC (catch), k6 MC, k1 MC (catch), k6 MC, k1 MC (catch), k6 MC, k1 MC (catch), k6 MC, k1 MC (catch), k6 MC, k1 MC (catch), k5 MC
Row 27: k2 MC, k4 CC, k7 MC, k4 CC, k7 MC, k3 CC, k4 MC, k4 CC, k6 MC, k5 CC, k6 MC, k3 CC, k5 MC, k1 MC (catch), k5 MC, k1 MC (catch), k6 MC, k1 MC (catch), k6 MC, k3 CC, k7 MC, k4 CC, k7 MC, k4 CC, k6 MC, k5 CC, k4 MC
Row 28: k1 MC, k6 CC, k5 MC, k6 CC, k5 MC, k5 CC, k5 MC, k1 MC (catch), k6 MC, k1 MC (catch), k6 MC, k1 MC (catch), k6 MC, k1 MC (catch), k6 MC, k1 MC (catch), k6 MC, k5 CC, k5 MC, k6 CC, k5 MC, k6 CC, k5 MC, k6 CC, k4 MC, k7 CC, k3 MC
Row 29: k1 MC, k2 CC, k3 MC, k2 CC, k3 MC, k2 CC, k3 MC, k2 CC, k4 MC, k3 CC, k2 MC, k2 CC, k6 MC, k1 MC (catch), k6 MC, k1 MC (catch), k7 MC, k1 MC (catch), k7 MC, k2 CC, k7 MC, k3 CC, k1 MC, k3 CC, k4 MC, k2 CC, k3 MC, k2 CC, k4 MC, k2 CC, k2 MC, k2 CC, k4 MC, k2 CC, k3 MC, k2 CC, k4 MC, k2 CC, k3 MC, k2 CC, k3 MC
Row 30: k1 MC, k1 CC, k4 MC, k2 CC, k3 MC, k2 CC, k4 MC, k1 CC, k4 MC, k2 CC, k3 MC, k2 CC, k7 MC, k1 MC (catch), k6 MC, k1 MC (catch), k5 MC, k1 MC (catch), k6 MC, k6 CC, k5 MC, k2 CC, k3 MC, k2 CC, k4 MC, k2 CC, k3 MC, k2 CC, k3 MC, k2 CC, k4 MC, k2 CC, k3 MC, k2 CC, k3 MC, k2 CC, k4 MC, k2 CC, k3 MC, k2 CC, k3 MC
Row 31: k1 MC, k2 CC, k2 MC, k3 CC, k3 MC, k2 CC, k3 MC, k2 CC, k4 MC, k2 CC, k3 MC, k2 CC, k7 MC, k5 CC, k5 MC, k5 CC, k5 MC, k2 CC, k2 MC, k2 CC, k5 MC, k2 CC, k3 MC, k2 CC, k4 MC, k2 CC, k3 MC, k2 CC, k4 MC, k2 CC, k2 MC, k2 CC, k4 MC, k3 CC, k2 MC, k2 CC, k4 MC, k2 CC, k3 MC, k2 CC, k3 MC
Row 32: k1 MC, k6 CC, k5 MC, k6 CC, k4 MC, k7 CC, k6 MC, k3 CC, k1 MC, k2 CC, k5 MC, k2 CC, k1 MC, k3 CC, k3 MC, k2 CC, k4 MC, k2 CC, k4 MC, k2 CC, k2 MC, k3 CC, k4 MC, k6 CC, k5 MC, k6 CC, k5 MC, k6 CC, k5 MC, k5 CC, k4 MC
Row 33: k3 MC, k3 CC, k7 MC, k4 CC, k6 MC, k5 CC, k7 MC, k2 CC, k3 MC, k2 CC, k3 MC, k2 CC, k3 MC, k2 CC, k3 MC, k2 CC, k4 MC, k1 CC, k6 MC, k5 CC, k6 MC, k4 CC, k7 MC, k4 CC, k7 MC, k3 CC, k3 MC, k1 MC (catch), k4 MC, k3 CC, k5 MC
Row 34: k1 MC (catch), k6 MC, k1 MC (catch), k6 MC, k1 MC (catch), k6 MC, k1 MC (catch), k6 MC, k1 MC (catch), k6 MC, k2 CC, k3 MC, k2 CC, k3 MC, k2 CC, k3 MC, k2 CC, k4 MC, k2 CC, k2 MC, k2 CC, k3 MC, k1 MC (catch), k4 MC, k1 CC, k6 MC, k1 MC (catch), k6 MC, k1 MC (catch), k6 MC, k1 MC (catch), k6 MC, k1 MC (catch), k6 MC, k1 MC (catch), k6 MC, k1 MC (catch), k6 MC, k1 MC (catch)
Row 35: k3 MC, k1 MC (catch), k4 MC, k2 CC, k5 MC, k1 MC (catch), k6 MC, k1 MC (catch), k6 MC, k1 MC (catch), k5 MC, k2 CC, k3 MC, k2 CC, k3 MC, k2 CC, k3 MC, k2 CC, k4 MC, k6 CC, k6 MC, k1 MC (catch), k6 MC, k1 MC (catch), k6 MC, k1 MC (catch), k6 MC, k1 MC (catch), k7 MC, k1 CC, k4 MC, k1 MC (catch), k4 MC, k2 CC, k4 MC, k1 MC (catch), k4 MC, k2 CC
Row 36: k1 CC, k6 MC, k5 CC, k5 MC, k5 CC, k6 MC, k4 CC, k4 MC, k5 CC, k5 MC, k5 CC, k7 MC, k2 CC, k4 MC, k3 CC, k7 MC, k5 CC, k5 MC, k5 CC, k6 MC, k5 CC, k5 MC, k6 CC, k5 MC, k4 CC
Row 37: k2 CC, k4 MC, k2 CC, k2 MC, k2 CC, k4 MC, k3 CC, k1 MC, k3 CC, k4 MC, k2 CC, k2 MC, k2 CC, k4 MC, k3 CC, k7 MC, k3 CC, k6 MC, k1 MC (catch), k6 MC, k6 CC, k4 MC, k3 CC, k1 MC, k3 CC, k4 MC, k2 CC, k2 MC, k2 CC, k4 MC, k3 CC, k1 MC, k3 CC, k4 MC, k2 CC, k2 MC, k2 CC, k4 MC, k3 CC, k2 MC
Row 38: k2 CC, k4 MC, k1 CC, k4 MC, k2 CC, k3 MC, k2 CC, k3 MC, k2 CC, k4 MC, k1 CC, k4 MC, k1 CC, k6 MC, k1 MC (catch), k6 MC, k1 MC (catch), k7 MC, k1 MC (catch), k7 MC, k3 CC, k2 MC, k2 CC, k4 MC, k2 CC, k3 MC, k2 CC, k3 MC, k2 CC, k4 MC, k1 CC, k4 MC, k2 CC, k3 MC, k2 CC, k3 MC, k2 CC, k4 MC, k2 CC, k3 MC, k2 CC, k3 MC
Row 39: k2 CC, k4 MC, k1 CC, k4 MC, k2 CC, k3 MC, k2 CC, k3 MC, k2 CC, k4 MC, k1 CC, k4 MC, k1 CC, k7 MC, k1 MC (catch), k6 MC, k1 MC (catch), k7 MC, k1 MC (catch), k6 MC, k2 CC, k4 MC, k1 CC, k4 MC, k2 CC, k3 MC, k2 CC, k3 MC, k2 CC, k4 MC, k1 CC, k4 MC, k2 CC, k3 MC, k2 CC, k4 MC, k1 CC, k4 MC, k1 CC, k4 MC, k2 CC, k3 MC
Row 40: k2 CC, k4 MC, k2 CC, k2 MC, k2 CC, k4 MC, k3 CC, k1 MC, k3 CC, k4 MC, k2 CC, k2 MC, k2 CC, k5 MC, k1 MC (catch), k6 MC, k1 MC (catch), k6 MC, k4 CC, k6 MC, k2 CC, k3 MC, k2 CC, k4 MC, k2 CC, k2 MC, k3 CC, k4 MC, k2 CC, k2 MC, k2 CC, k4 MC, k3 CC, k1 MC, k3 CC, k4 MC, k6 CC, k4 MC, k3 CC, k1 MC, k1 CC
Row 41: k1 CC, k6 MC, k5 CC, k5 MC, k5 CC, k6 MC, k4 CC, k4 MC, k1 MC (catch), k4 MC, k5 CC, k5 MC, k6 CC, k6 MC, k6 CC, k5 MC, k5 CC, k5 MC, k5 CC, k6 MC, k5 CC, k6 MC, k4 CC, k6 MC, k4 CC
Row 42: k5 MC, k1 MC (catch), k6 MC, k1 MC (catch), k6 MC, k1 CC, k6 MC, k1 MC (catch), k6 MC, k1 MC (catch), k7 MC, k2 CC, k1 MC, k3 CC, k3 MC, k3 CC, k2 MC, k2 CC, k7 MC, k4 CC, k7 MC, k2 CC, k6 MC, k1 MC (catch), k6 MC, k1 MC (catch), k6 MC, k1 MC (catch), k6 MC, k1 MC (catch), k7 MC, k1 MC (catch), k7 MC
Row 43: k1 MC (catch), k7 MC, k1 MC (catch), k7 MC, k1 MC (catch), k7 MC, k1 MC (catch), k7 MC, k1 MC (catch), k7 MC, k2 CC, k3 MC, k2 CC, k3 MC, k2 CC, k3 MC, k2 CC, k6 MC, k1 MC (catch), k6 MC, k1 MC (catch), k6 MC, k1 MC (catch), k6 MC, k1 MC (catch), k6 MC, k1 MC (catch), k6 MC, k1 MC (catch), k7 MC, k1 MC (catch), k7 MC, k1 MC (catch), k5 MC
Row 44: k2 MC, k3 CC, k7 MC, k4 CC, k7 MC, k3 CC, k7 MC, k4 CC, k3 MC, k2 CC, k3 MC, k2 CC, k3 MC, k2 CC, k3 MC, k2 CC, k7 MC, k1 MC (catch), k6 MC, k2 CC, k7 MC, k4 CC, k7 MC, k3 CC, k7 MC, k4 CC, k6 MC, k4 CC, k5 MC
Row 45: k1 MC, k5 CC, k5 MC, k6 CC, k4 MC, k6 CC, k5 MC, k6 CC, k3 MC, k2 CC, k2 MC, k2 CC, k4 MC, k2 CC, k1 MC, k3 CC, k3 MC, k4 CC, k5 MC, k6 CC, k4 MC, k6 CC, k5 MC, k5 CC, k5 MC, k6 CC, k4 MC, k6 CC, k4 MC
Row 46: k2 CC, k3 MC, k2 CC, k4 MC, k2 CC, k2 MC, k2 CC, k4 MC, k2 CC, k3 MC, k2 CC, k3 MC, k2 CC, k3 MC, k2 CC, k3 MC, k6 CC, k4 MC, k5 CC, k3 MC, k6 CC, k4 MC, k2 CC, k2 MC, k2 CC, k4 MC, k2 CC, k2 MC, k2 CC, k4 MC, k2 CC, k3 MC, k2 CC, k3 MC, k2 CC, k3 MC, k2 CC, k4 MC, k2 CC, k3 MC, k2 CC, k3 MC
Row 47: k2 CC, k3 MC, k2 CC, k3 MC, k2 CC, k4 MC, k1 CC, k4 MC, k2 CC, k3 MC, k2 CC, k3 MC, k2 CC, k3 MC, k2 CC, k4 MC, k4 CC, k6 MC, k1 MC (catch), k6 MC, k1 CC, k3 MC, k2 CC, k3 MC, k2 CC, k4 MC, k1 CC, k4 MC, k1 CC, k4 MC, k2 CC, k3 MC, k2 CC, k3 MC, k2 CC, k3 MC, k2 CC, k3 MC, k2 CC, k4 MC, k1 CC, k4 MC, k2 CC, k3 MC
Row 48: k2 CC, k3 MC, k2 CC, k4 MC, k1 CC, k3 MC, k2 CC, k4 MC, k2 CC, k3 MC, k2 CC, k3 MC, k2 CC, k3 MC, k2 CC, k6 MC, k1 MC (catch), k6 MC, k1 MC (catch), k6 MC, k2 CC, k4 MC, k1 CC, k4 MC, k1 CC, k4 MC, k1 CC, k4 MC, k2 CC, k3 MC, k1 CC, k4 MC, k2 CC, k3 MC, k2 CC, k3 MC, k2 CC, k3 MC, k2 CC, k4 MC, k2 CC, k2 MC, k3 CC, k3 MC
Row 49: k1 MC, k5 CC, k5 MC, k6 CC, k4 MC, k6 CC, k5 MC, k5 CC, k6 MC, k1 MC (catch), k6 MC, k1 MC (catch), k3 MC, k1 MC (catch), k4 MC, k2 CC, k2 MC, k2 CC, k4 MC, k6 CC, k4 MC, k6 CC, k4 MC, k6 CC, k5 MC, k6 CC, k4 MC, k6 CC, k4 MC
Row 50: k2 MC, k3 CC, k7 MC, k4 CC, k6 MC, k4 CC, k7 MC, k3 CC, k6 MC, k1 MC (catch), k4 MC, k1 MC (catch), k5 MC, k1 MC (catch), k5 MC, k5 CC, k6 MC, k4 CC, k6 MC, k4 CC, k6 MC, k4 CC, k7 MC, k4 CC, k6 MC, k4 CC, k5 MC
Row 51: k1 MC, k1 MC (catch), k6 MC, k1 MC (catch), k6 MC, k1 MC (catch), k6 MC, k1 MC (catch), k7 MC, k1 MC (catch), k7 MC, k1 MC (catch), k7 MC, k4 CC, k5 MC, k1 MC (catch), k5 MC, k2 CC, k6 MC, k1 MC (catch), k7 MC, k1 MC (catch), k7 MC, k1 MC (catch), k7 MC, k1 MC (catch), k7 MC, k1 MC (catch), k7 MC, k1 MC (catch), k7 MC, k1 MC (catch), k2 MC
Row 52: k5 MC, k1 MC (catch), k7 MC, k1 MC (catch), k7 MC, k1 MC (catch), k7 MC, k1 MC (catch), k7 MC, k1 MC (catch), k7 MC, k6 CC, k6 MC, k1 MC (catch), k6 MC, k1 MC (catch), k6 MC, k1 MC (catch), k6 MC, k1 MC (catch), k7 MC, k1 MC (catch), k7 MC, k1 MC (catch), k7 MC, k1 MC (catch), k7 MC, k1 MC (catch), k7 MC, k1 MC (catch), k1 MC
Row 53: k6 MC, k5 CC, k6 MC, k4 CC, k6 MC, k4 CC, k6 MC, k4 CC, k4 MC, k2 CC, k2 MC, k2 CC, k4 MC, k4 CC, k6 MC, k4 CC, k6 MC, k4 CC, k6 MC, k4 CC, k6 MC, k5 CC, k6 MC, k4 CC, k6 MC, k4 CC
Row 54: k1 CC, k4 MC, k7 CC, k4 MC, k6 CC, k4 MC, k6 CC, k4 MC, k2 CC, k1 MC, k3 CC, k3 MC, k2 CC, k2 MC, k3 CC, k2 MC, k6 CC, k4 MC, k6 CC, k4 MC, k6 CC, k4 MC, k6 CC, k5 MC, k6 CC, k4 MC, k6 CC, k4 MC, k5 CC
Row 55: k2 CC, k3 MC, k2 CC, k3 MC, k2 CC, k3 MC, k2 CC, k3 MC, k2 CC, k3 MC, k2 CC, k3 MC, k2 CC, k3 MC, k2 CC, k3 MC, k2 CC, k3 MC, k2 CC, k2 MC, k2 CC, k3 MC, k2 CC, k3 MC, k1 CC, k4 MC, k2 CC, k3 MC, k2 CC, k3 MC, k2 CC, k3 MC, k2 CC, k3 MC, k2 CC, k3 MC, k2 CC, k3 MC, k2 CC, k3 MC, k2 CC, k3 MC, k2 CC, k3 MC, k2 CC, k4 MC, k2 CC, k3 MC
Row 56: k2 CC, k3 MC, k2 CC, k3 MC, k2 CC, k3 MC, k2 CC, k4 MC, k1 CC, k3 MC, k2 CC, k4 MC, k1 CC, k3 MC, k2 CC, k3 MC, k2 CC, k3 MC, k2 CC, k2 MC, k2 CC, k3 MC, k1 CC, k4 MC, k2 CC, k3 MC, k1 CC, k4 MC, k2 CC, k3 MC, k1 CC, k4 MC, k2 CC, k3 MC, k2 CC, k3 MC, k2 CC, k3 MC, k2 CC, k3 MC, k2 CC, k3 MC, k2 CC, k4 MC, k1 CC, k4 MC, k1 CC, k4 MC
Row 57: k2 CC, k3 MC, k2 CC, k3 MC, k2 CC, k3 MC, k3 CC, k2 MC, k2 CC, k4 MC, k2 CC, k2 MC, k2 CC, k4 MC, k2 CC, k2 MC, k2 CC, k4 MC, k4 CC, k4 MC, k2 CC, k2 MC, k2 CC, k4 MC, k2 CC, k2 MC, k3 CC, k3 MC, k2 CC, k2 MC, k3 CC, k3 MC, k2 CC, k3 MC, k2 CC, k3 MC, k2 CC, k3 MC, k2 CC, k3 MC, k3 CC, k2 MC, k2 CC, k4 MC, k2 CC, k2 MC, k1 CC
Row 58: k1 CC, k5 MC, k5 CC, k5 MC, k6 CC, k4 MC, k6 CC, k4 MC, k5 CC, k6 MC, k1 CC, k6 MC, k6 CC, k4 MC, k6 CC, k4 MC, k6 CC, k5 MC, k5 CC, k5 MC, k5 CC, k5 MC, k6 CC, k4 MC, k5 CC
Row 59: k7 MC, k3 CC, k7 MC, k3 CC, k7 MC, k3 CC, k7 MC, k3 CC, k4 MC, k1 MC (catch), k5 MC, k1 MC (catch), k5 MC, k3 CC, k6 MC, k4 CC, k7 MC, k3 CC, k7 MC, k3 CC, k7 MC, k3 CC, k7 MC, k3 CC, k3 MC, k1 MC (catch), k4 MC, k3 CC
Row 60: k6 MC, k1 MC (catch), k6 MC, k1 MC (catch), k6 MC, k1 MC (catch), k6 MC, k1 MC (catch), k6 MC, k1 MC (catch), k6 MC, k1 MC (catch), k6 MC, k1 MC (catch), k7 MC, k1 MC (catch), k7 MC, k1 MC (catch), k7 MC, k1 MC (catch), k7 MC, k1 MC (catch), k7 MC, k1 MC (catch), k7 MC, k1 MC (catch), k7 MC, k1 MC (catch), k6 MC, k1 MC (catch), k3 MC, k1 MC (catch), k4 MC

Stitches: 4,876 MC, 2,324 CC. Catches: 230.
exit code: 0
