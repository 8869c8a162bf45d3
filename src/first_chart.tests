import ./samples { chart_of }

test "row 1 is at the bottom, stitch 1 is on the right, and flags keep their color" {
  knitted = chart_of(["#..#..#.....", "##..#..#..##", "##..##..##.."])
  expect text(knitted, 3) == """
    Knit from the bottom row up, and each row from right to left.
      . main color       - main color, with a long strand behind it
      # contrast color   @ contrast color, with a long strand behind it

      10       1
      |        |
    ..##..##..## 3
    @@..#..#..@@ 2
    -----#..#..# 1
      |        |
      10       1

    """
}
