$ hatchart 40 12 spots --seed 5 --limit 5 --shift -4
hatchart 40 12 spots --limit 5 --seed 5 --steps 20000 --shift -4

Knit from the bottom row up, and each row from right to left.
  . main color       - main color, with a long strand behind it
  # contrast color   @ contrast color, with a long strand behind it

40        30        20        10       1
|         |         |         |        |
---------------------------------------- 12
---------------------------------------- 11
##------####------####------####------## 10
.##....##..##....##..##....##..##....##. 9
.##....##..##....##..##....##..##....##. 8
@@@....@@@@@@....@@@@@@....@@@@@@....@@@ 7
@@@....@@@@@@....@@@@@@....@@@@@@....@@@ 6
.##....##..##....##..##....##..##....##. 5
.##....##..##....##..##....##..##....##. 4
##------####------####------####------## 3
---------------------------------------- 2
---------------------------------------- 1
|         |         |         |        |
40        30        20        10       1

20 strands are longer than 5 stitches. Catch the yarn that's named as you knit these stitches.
Row 1: contrast 1-40 (40, all the way around)
Row 2: contrast 1-40 (40, all the way around)
Row 3: contrast 3-8 (6); contrast 13-18 (6); contrast 23-28 (6); contrast 33-38 (6)
Row 6: main 8-13 (6); main 18-23 (6); main 28-33 (6); main 38-3 (6, across the join)
Row 7: main 8-13 (6); main 18-23 (6); main 28-33 (6); main 38-3 (6, across the join)
Row 10: contrast 3-8 (6); contrast 13-18 (6); contrast 23-28 (6); contrast 33-38 (6)
Row 11: contrast 1-40 (40, all the way around)
Row 12: contrast 1-40 (40, all the way around)

From one row into the next, 3 strands are longer than 5 stitches. Catch the yarn that's named here too.
Row 1 stitch 1 to row 2 stitch 40: contrast (80)
Row 6 stitch 38 to row 7 stitch 3: main (6)
Row 11 stitch 1 to row 12 stitch 40: contrast (80)
exit code: 0
