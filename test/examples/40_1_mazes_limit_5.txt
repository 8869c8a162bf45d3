$ hatchart 40 1 mazes --limit 5
hatchart 40 1 mazes --limit 5 --seed 1 --steps 20000 --shift 0

Knit from the bottom row up, and each row from right to left.
  . main color       - main color, with a long strand behind it
  # contrast color   @ contrast color, with a long strand behind it

40        30        20        10       1
|         |         |         |        |
-------@@@@@@--------------------------- 1
|         |         |         |        |
40        30        20        10       1

2 strands are longer than 5 stitches. Catch the yarn that's named as you knit these stitches.
Row 1: main 28-33 (6); contrast 34-27 (34, across the join)
standard error: hatchart: the chart came out as plain stripes. Try another --seed or a larger hat.
exit code: 0
