// Takes the rows from the brim up, each from stitch 1 on.
fn chart_of(rows: [Str]) -> Chart {
  Chart {
    stitches: rows[0].size,
    rows: rows.map(row => row.bytes.map(c => if c == '#' { Yarn.contrast } else { Yarn.main })),
  }
}

test "row 1 is at the bottom, stitch 1 is on the right, and flags keep their color" {
  chart = chart_of(["#..#..#.....", "##..#..#..##", "##..##..##.."])
  expect chart.text(3) == """
    Knit from the bottom row up, and each row from right to left.
      . main color       - main color, with a long strand behind it
      # contrast color   @ contrast color, with a long strand behind it

      10       1
      |        |
    ..##..##..## 3
    @@..#..#..@@ 2
    -----#..#..# 1
      |        |
      10       1

    """
}

expect ruler(1) == ("1", "|")
expect ruler(21) == (" 20        10       1", " |         |        |")
expect ruler(100).0.starts_with("100       90 ")

type Stitches = Int where 1 <= it <= 1200

test "the ruler marks stitch 1 and every tenth one, each with its own number" (stitches: Stitches) {
  (numbers, ticks) = ruler(stitches)
  expect ticks.size == stitches and numbers.words().count() == 1 + stitches / 10
  for stitch in 1..=stitches {
    (column, is_marked) = (stitches - stitch, stitch == 1 or stitch % 10 == 0)
    expect ticks[column] == if is_marked { '|' } else { ' ' }
    if is_marked { expect numbers[column..].cut(' ').0 == "{stitch}" }
  }
}

test "each long strand is listed with the yarn that's carried, its stitches and its length" {
  chart = chart_of(["####.....#.#", "##..##..##..", "............", "....#.#.####"])
  expect chart.strand_list(3) == """
    5 strands are longer than 3 stitches. Catch the yarn that's named as you knit these stitches.
    Row 1: contrast 5-9 (5); main 12-4 (5, across the join)
    Row 3: contrast 1-12 (12, all the way around)
    Row 4: contrast 1-4 (4); main 9-12 (4)

    """
  expect chart.strand_list(11).starts_with("1 strand is longer than 11 stitches.")
  expect chart.strand_list(12) == "No strand is longer than 12 stitches.\n"
}

expect chart_of(["..", ".."]).is_one_color() and chart_of(["##"]).is_one_color()
expect not chart_of(["..", "##"]).is_one_color()
