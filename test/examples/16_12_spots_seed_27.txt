$ hatchart 16 12 spots --seed 27
hatchart 16 12 spots --limit 7 --seed 27 --steps 20000 --shift 0

Knit from the bottom row up, and each row from right to left.
  . main color       - main color, with a long strand behind it
  # contrast color   @ contrast color, with a long strand behind it

      10       1
      |        |
------##...##--- 12
------#######--- 11
-------#####---- 10
---------------- 9
....##.......##. 8
@@@@@@@@...@@@@@ 7
#####.##...##.## 6
####...#...#...# 5
#####.##...##.## 4
@@@@@@@@...@@@@@ 3
....##.......##. 2
---------------- 1
      |        |
      10       1

7 strands are longer than 7 stitches. Catch the yarn that's named as you knit these stitches.
Row 1: contrast 1-16 (16, all the way around)
Row 3: main 9-5 (13, across the join)
Row 7: main 9-5 (13, across the join)
Row 9: contrast 1-16 (16, all the way around)
Row 10: contrast 10-4 (11, across the join)
Row 11: contrast 11-3 (9, across the join)
Row 12: contrast 11-3 (9, across the join)

From one row into the next, 6 strands are longer than 7 stitches. Catch the yarn that's named here too.
Row 1 stitch 1 to row 2 stitch 1: contrast (17)
Row 3 stitch 9 to row 4 stitch 2: main (10)
Row 6 stitch 12 to row 7 stitch 5: main (10)
Row 8 stitch 13 to row 10 stitch 4: contrast (24)
Row 10 stitch 10 to row 11 stitch 3: contrast (10)
Row 11 stitch 11 to row 12 stitch 3: contrast (9)
exit code: 0
