import ./samples { chart_of }

test "the working chart has row 1 at the bottom, stitch 1 on the right, and catches in color" {
  directions = Directions(chart_of(["#..#..#.....", "##..#..#..##", "##..##..##.."]), 3)
  expect directions.working_chart() == """
    Working chart. At a catch, knit the stitch and catch the other yarn behind it.
      . main color (MC)       o main color, with a catch
      # contrast color (CC)   X contrast color, with a catch

      10       1
      |        |
    ..##..##..## 3
    X#..#..#..## 2
    ..o..#..#..# 1
      |        |
      10       1

    """
}
