$ hatchart 120 7 spots
hatchart 120 7 spots --limit 7 --seed 1 --steps 20000 --shift 0

Knit from the bottom row up, and each row from right to left.
  . main color       - main color, with a long strand behind it
  # contrast color   @ contrast color, with a long strand behind it

120       110       100       90        80        70        60        50        40        30        20        10       1
|         |         |         |         |         |         |         |         |         |         |         |        |
---------------------------#####----------#####---------#####---------#####---------#####--------######---------#####--- 7
---------------------------#####----------#####---------#####---------#####---------#####--------######---------#####--- 6
---------------------------#####----------#####---------#####---------#####---------#####--------######---------#####--- 5
---------------------------#####----------#####---------#####---------#####---------#####--------######---------#####--- 4
---------------------------#####----------#####---------#####---------#####---------#####--------######---------#####--- 3
---------------------------#####----------#####---------#####---------#####---------#####--------######---------#####--- 2
---------------------------#####----------#####---------#####---------#####---------#####--------######---------#####--- 1
|         |         |         |         |         |         |         |         |         |         |         |        |
120       110       100       90        80        70        60        50        40        30        20        10       1

49 strands are longer than 7 stitches. Catch the yarn that's named as you knit these stitches.
Row 1: contrast 9-17 (9); contrast 24-31 (8); contrast 37-45 (9); contrast 51-59 (9); contrast 65-73 (9); contrast 79-88 (10); contrast 94-3 (30, across the join)
Row 2: contrast 9-17 (9); contrast 24-31 (8); contrast 37-45 (9); contrast 51-59 (9); contrast 65-73 (9); contrast 79-88 (10); contrast 94-3 (30, across the join)
Row 3: contrast 9-17 (9); contrast 24-31 (8); contrast 37-45 (9); contrast 51-59 (9); contrast 65-73 (9); contrast 79-88 (10); contrast 94-3 (30, across the join)
Row 4: contrast 9-17 (9); contrast 24-31 (8); contrast 37-45 (9); contrast 51-59 (9); contrast 65-73 (9); contrast 79-88 (10); contrast 94-3 (30, across the join)
Row 5: contrast 9-17 (9); contrast 24-31 (8); contrast 37-45 (9); contrast 51-59 (9); contrast 65-73 (9); contrast 79-88 (10); contrast 94-3 (30, across the join)
Row 6: contrast 9-17 (9); contrast 24-31 (8); contrast 37-45 (9); contrast 51-59 (9); contrast 65-73 (9); contrast 79-88 (10); contrast 94-3 (30, across the join)
Row 7: contrast 9-17 (9); contrast 24-31 (8); contrast 37-45 (9); contrast 51-59 (9); contrast 65-73 (9); contrast 79-88 (10); contrast 94-3 (30, across the join)

From one row into the next, 6 strands are longer than 7 stitches. Catch the yarn that's named here too.
Row 1 stitch 94 to row 2 stitch 3: contrast (30)
Row 2 stitch 94 to row 3 stitch 3: contrast (30)
Row 3 stitch 94 to row 4 stitch 3: contrast (30)
Row 4 stitch 94 to row 5 stitch 3: contrast (30)
Row 5 stitch 94 to row 6 stitch 3: contrast (30)
Row 6 stitch 94 to row 7 stitch 3: contrast (30)
standard error: hatchart: the chart came out as plain stripes. Try another --seed or a larger hat.
exit code: 0
