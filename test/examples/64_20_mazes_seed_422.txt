$ hatchart 64 20 mazes --seed 422
hatchart 64 20 mazes --limit 7 --seed 422 --steps 20000 --shift 0

Knit from the bottom row up, and each row from right to left.
  . main color       - main color, with a long strand behind it
  # contrast color   @ contrast color, with a long strand behind it

    60        50        40        30        20        10       1
    |         |         |         |         |         |        |
---------------------------------------------------------------- 20
---------------------------------------------------------------- 19
---------------------------------------------------------------- 18
@@@@@@@@@@@@@@@@@@@@@@@@@@@@@@@@@@@@@@@@@@@@@@@@@@@@@@@@@@@@@@@@ 17
@@@@@@@@@@@@@@@@@@@@@@@@@@@@@@@@@@@@@@@@@@@@@@@@@@@@@@@@@@@@@@@@ 16
@@@@@@@@@@@@@@@@@@@@@@@@@@@@@@@@@@@@@@@@@@@@@@@@@@@@@@@@@@@@@@@@ 15
@@@@@@@@@@@@@@@@@@@@@@@@@@@@@@@@@@@@@@@@@@@@@@@@@@@@@@@@@@@@@@@@ 14
---------------------------------------------------------------- 13
---------------------------------------------------------------- 12
---------------------------------------------------------------- 11
---------------------------------------------------------------- 10
---------------------------------------------------------------- 9
---------------------------------------------------------------- 8
@@@@@@@@@@@@@@@@@@@@@@@@@@@@@@@@@@@@@@@@@@@@@@@@@@@@@@@@@@@@@@@@ 7
@@@@@@@@@@@@@@@@@@@@@@@@@@@@@@@@@@@@@@@@@@@@@@@@@@@@@@@@@@@@@@@@ 6
@@@@@@@@@@@@@@@@@@@@@@@@@@@@@@@@@@@@@@@@@@@@@@@@@@@@@@@@@@@@@@@@ 5
@@@@@@@@@@@@@@@@@@@@@@@@@@@@@@@@@@@@@@@@@@@@@@@@@@@@@@@@@@@@@@@@ 4
---------------------------------------------------------------- 3
---------------------------------------------------------------- 2
---------------------------------------------------------------- 1
    |         |         |         |         |         |        |
    60        50        40        30        20        10       1

20 strands are longer than 7 stitches. Catch the yarn that's named as you knit these stitches.
Row 1: contrast 1-64 (64, all the way around)
Row 2: contrast 1-64 (64, all the way around)
Row 3: contrast 1-64 (64, all the way around)
Row 4: main 1-64 (64, all the way around)
Row 5: main 1-64 (64, all the way around)
Row 6: main 1-64 (64, all the way around)
Row 7: main 1-64 (64, all the way around)
Row 8: contrast 1-64 (64, all the way around)
Row 9: contrast 1-64 (64, all the way around)
Row 10: contrast 1-64 (64, all the way around)
Row 11: contrast 1-64 (64, all the way around)
Row 12: contrast 1-64 (64, all the way around)
Row 13: contrast 1-64 (64, all the way around)
Row 14: main 1-64 (64, all the way around)
Row 15: main 1-64 (64, all the way around)
Row 16: main 1-64 (64, all the way around)
Row 17: main 1-64 (64, all the way around)
Row 18: contrast 1-64 (64, all the way around)
Row 19: contrast 1-64 (64, all the way around)
Row 20: contrast 1-64 (64, all the way around)

From one row into the next, 5 strands are longer than 7 stitches. Catch the yarn that's named here too.
Row 1 stitch 1 to row 3 stitch 64: contrast (192)
Row 4 stitch 1 to row 7 stitch 64: main (256)
Row 8 stitch 1 to row 13 stitch 64: contrast (384)
Row 14 stitch 1 to row 17 stitch 64: main (256)
Row 18 stitch 1 to row 20 stitch 64: contrast (192)
standard error: hatchart: the chart came out as plain stripes. Try another --seed or a larger hat.
exit code: 0
