$ hatchart 33 12 mazes --seed 18446744073709551615 --shift 100 --steps 3001
hatchart 33 12 mazes --limit 7 --seed 18446744073709551615 --steps 3001 --shift 100

Knit from the bottom row up, and each row from right to left.
  . main color       - main color, with a long strand behind it
  # contrast color   @ contrast color, with a long strand behind it

   30        20        10       1
   |         |         |        |
@@@@@@@@@@@....#####......@@@@@@@ 12
@@@@@@@@@@@....#####.....@@@@@@@@ 11
--------#......#####.....#####--- 10
---------------####.....#####---- 9
--------------#####....#####----- 8
------------######.....#####----- 7
--@@@@@@@@@@@@@@@@....#####------ 6
@@@@@@@@@@@@@@@@@.....#####...... 5
@@@@@@@@@@@@@@@@.....#####......@ 4
@@@@@@@@@@@@@@@......#####.....@@ 3
###------------------####.....### 2
##------------------#####.....### 1
   |         |         |        |
   30        20        10       1

13 strands are longer than 7 stitches. Catch the yarn that's named as you knit these stitches.
Row 1: contrast 14-31 (18)
Row 2: contrast 13-30 (18)
Row 3: main 19-2 (17, across the join)
Row 4: main 18-1 (17, across the join)
Row 5: main 17-33 (17)
Row 6: main 16-31 (16); contrast 32-6 (8, across the join)
Row 7: contrast 22-5 (17, across the join)
Row 8: contrast 20-5 (19, across the join)
Row 9: contrast 19-4 (19, across the join)
Row 10: contrast 26-3 (11, across the join)
Row 11: main 23-8 (19, across the join)
Row 12: main 23-7 (18, across the join)

From one row into the next, 5 strands are longer than 7 stitches. Catch the yarn that's named here too.
Row 3 stitch 19 to row 4 stitch 1: main (16)
Row 7 stitch 22 to row 8 stitch 5: contrast (17)
Row 8 stitch 20 to row 9 stitch 4: contrast (18)
Row 9 stitch 19 to row 10 stitch 3: contrast (18)
Row 11 stitch 23 to row 12 stitch 7: main (18)
exit code: 0
