$ hatchart 24 8 mazes --seed 39
hatchart 24 8 mazes --limit 7 --seed 39 --steps 20000 --shift 0

Knit from the bottom row up, and each row from right to left.
  . main color       - main color, with a long strand behind it
  # contrast color   @ contrast color, with a long strand behind it

    20        10       1
    |         |        |
#.......#####.......#### 8
##......######......#### 7
###.....#######......### 6
####.....#######.....### 5
#####.....#######.....## 4
#####......#######.....# 3
######......######...... 2
.#####.......#####...... 1
    |         |        |
    20        10       1

No strand within a row is longer than 7 stitches.

From one row into the next, 1 strand is longer than 7 stitches. Catch the yarn that's named here too.
Row 4 stitch 20 to row 5 stitch 3: main (8)
exit code: 0
