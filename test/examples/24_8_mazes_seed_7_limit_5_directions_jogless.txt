$ hatchart 24 8 mazes --seed 7 --limit 5 --directions --jogless
hatchart 24 8 mazes --limit 5 --seed 7 --steps 20000 --shift 0 --directions --jogless

Knit from the bottom row up, and each row from right to left.
  . main color       - main color, with a long strand behind it
  # contrast color   @ contrast color, with a long strand behind it

    20        10       1
    |         |        |
------@@@@@@------@@@@@@ 8
------#####-------@@@@@@ 7
-----@@@@@@------@@@@@@- 6
----@@@@@@------@@@@@@-- 5
---@@@@@@------@@@@@@--- 4
--@@@@@@------@@@@@@---- 3
--#####------@@@@@@----- 2
-@@@@@@------@@@@@@----- 1
    |         |        |
    20        10       1

30 strands are longer than 5 stitches. Catch the yarn that's named as you knit these stitches.
Row 1: main 6-11 (6); contrast 12-17 (6); main 18-23 (6); contrast 24-5 (6, across the join)
Row 2: main 6-11 (6); contrast 12-17 (6); contrast 23-5 (7, across the join)
Row 3: main 5-10 (6); contrast 11-16 (6); main 17-22 (6); contrast 23-4 (6, across the join)
Row 4: main 4-9 (6); contrast 10-15 (6); main 16-21 (6); contrast 22-3 (6, across the join)
Row 5: main 3-8 (6); contrast 9-14 (6); main 15-20 (6); contrast 21-2 (6, across the join)
Row 6: main 2-7 (6); contrast 8-13 (6); main 14-19 (6); contrast 20-1 (6, across the join)
Row 7: main 1-6 (6); contrast 7-13 (7); contrast 19-24 (6)
Row 8: main 1-6 (6); contrast 7-12 (6); main 13-18 (6); contrast 19-24 (6)

From one row into the next, 2 strands are longer than 5 stitches. Catch the yarn that's named here too.
Row 1 stitch 24 to row 2 stitch 5: contrast (6)
Row 2 stitch 23 to row 3 stitch 4: contrast (6)

Working chart. At a catch, knit the stitch and catch the other yarn behind it.
  . main color (MC)       o main color, with a catch
  # contrast color (CC)   X contrast color, with a catch

    20        10       1
    |         |        |
..o...###X##...o..##X### 8
...o..#####..o....###X## 7
.....###X##...o..###X##. 6
....###X##...o..###X##.. 5
...###X##...o..###X##... 4
..###X##...o..###X##.... 3
o.#####..o...##X###...o. 2
.###X##...o..###X##..... 1
    |         |        |
    20        10       1

Row 1: k5 MC, k2 CC, k1 CC (catch), k3 CC, k2 MC, k1 MC (catch), k3 MC, k2 CC, k1 CC (catch), k3 CC, k1 MC
Row 2: k1 MC, k1 MC (catch), k3 MC, k3 CC, k1 CC (catch), k2 CC, k3 MC, k1 MC (catch), k2 MC, k5 CC, k1 MC, k1 MC (catch)
Row 3: k4 MC, k2 CC, k1 CC (catch), k3 CC, k2 MC, k1 MC (catch), k3 MC, k2 CC, k1 CC (catch), k3 CC, k2 MC
Row 4: k3 MC, k2 CC, k1 CC (catch), k3 CC, k2 MC, k1 MC (catch), k3 MC, k2 CC, k1 CC (catch), k3 CC, k3 MC
Row 5: k2 MC, k2 CC, k1 CC (catch), k3 CC, k2 MC, k1 MC (catch), k3 MC, k2 CC, k1 CC (catch), k3 CC, k4 MC
Row 6: k1 MC, k2 CC, k1 CC (catch), k3 CC, k2 MC, k1 MC (catch), k3 MC, k2 CC, k1 CC (catch), k3 CC, k5 MC
Row 7: k2 CC, k1 CC (catch), k3 CC, k4 MC, k1 MC (catch), k2 MC, k5 CC, k2 MC, k1 MC (catch), k3 MC
Row 8: k3 CC, k1 CC (catch), k2 CC, k2 MC, k1 MC (catch), k3 MC, k2 CC, k1 CC (catch), k3 CC, k3 MC, k1 MC (catch), k2 MC

Stitches: 98 MC, 94 CC. Catches: 26.
exit code: 0
