$ hatchart 1 12 mazes
hatchart 1 12 mazes --limit 7 --seed 1 --steps 20000 --shift 0

Knit from the bottom row up, and each row from right to left.
  . main color       - main color, with a long strand behind it
  # contrast color   @ contrast color, with a long strand behind it

1
|
. 12
. 11
. 10
# 9
# 8
# 7
# 6
# 5
# 4
. 3
. 2
. 1
|
1

No strand is longer than 7 stitches.
standard error: hatchart: the chart came out as plain stripes. Try another --seed or a larger hat.
exit code: 0
