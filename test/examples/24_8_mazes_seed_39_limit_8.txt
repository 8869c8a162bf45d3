$ hatchart 24 8 mazes --seed 39 --limit 8
hatchart 24 8 mazes --limit 8 --seed 39 --steps 20000 --shift 0

Knit from the bottom row up, and each row from right to left.
  . main color       - main color, with a long strand behind it
  # contrast color   @ contrast color, with a long strand behind it

    20        10       1
    |         |        |
#.......#####.......#### 8
##......######......#### 7
###.....#######......### 6
####.....#######.....### 5
#####.....#######.....## 4
#####......#######.....# 3
######......######...... 2
.#####.......#####...... 1
    |         |        |
    20        10       1

No strand is longer than 8 stitches.
exit code: 0
