// Takes the rows from the brim up, each from stitch 1 on.
fn chart_of(rows: [Str]) -> Chart {
  Chart {
    stitches: rows[0].size,
    rows: rows.map(row => row.bytes.map(c => if c == '#' { Yarn.contrast } else { Yarn.main })),
  }
}

test "row 1 is at the bottom, stitch 1 is on the right, and flags keep their color" {
  chart = chart_of(["#..#..#.....", "##..#..#..##", "##..##..##.."])
  expect chart.text(3) == """
    Knit from the bottom row up, and each row from right to left.
      . main color       - main color, with a long strand behind it
      # contrast color   @ contrast color, with a long strand behind it

      10       1
      |        |
    ..##..##..## 3
    @@..#..#..@@ 2
    -----#..#..# 1
      |        |
      10       1

    """
}

expect ruler(1) == ("1", "|")
expect ruler(21) == (" 20        10       1", " |         |        |")
expect ruler(100).0.starts_with("100       90 ")
