$ hatchart 24 8 mazes --jogless --seed 39 --shift 1 --directions
hatchart 24 8 mazes --limit 7 --seed 39 --steps 20000 --shift 1 --directions --jogless

Knit from the bottom row up, and each row from right to left.
  . main color       - main color, with a long strand behind it
  # contrast color   @ contrast color, with a long strand behind it

    20        10       1
    |         |        |
.......#####.......##### 8
#......######......##### 7
##.....#######......#### 6
###.....#######.....#### 5
####.....#######.....### 4
####......#######.....## 3
#####......######......# 2
#####.......#####....... 1
    |         |        |
    20        10       1

No strand within a row is longer than 7 stitches.

From one row into the next, 1 strand is longer than 7 stitches. Catch the yarn that's named here too.
Row 4 stitch 21 to row 5 stitch 4: main (8)

Working chart. At a catch, knit the stitch and catch the other yarn behind it.
  . main color (MC)       o main color, with a catch
  # contrast color (CC)   X contrast color, with a catch

    20        10       1
    |         |        |
.......#####.......##### 8
#......######......##### 7
##.....#######......#### 6
###.....#######.....#### 5
X###.....#######.....### 4
####......#######.....## 3
#####......######......# 2
#####.......#####....... 1
    |         |        |
    20        10       1

Row 1: k7 MC, k5 CC, k7 MC, k5 CC
Row 2: k1 CC, k6 MC, k6 CC, k6 MC, k5 CC
Row 3: k2 CC, k5 MC, k7 CC, k6 MC, k4 CC
Row 4: k3 CC, k5 MC, k7 CC, k5 MC, k3 CC, k1 CC (catch)
Row 5: k4 CC, k5 MC, k7 CC, k5 MC, k3 CC
Row 6: k4 CC, k6 MC, k7 CC, k5 MC, k2 CC
Row 7: k5 CC, k6 MC, k6 CC, k6 MC, k1 CC
Row 8: k5 CC, k7 MC, k5 CC, k7 MC

Stitches: 94 MC, 98 CC. Catches: 1.
exit code: 0
