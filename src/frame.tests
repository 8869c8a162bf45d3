expect ruler(1) == ("1", "|")
expect ruler(21) == (" 20        10       1", " |         |        |")
expect ruler(100).0.starts_with("100       90 ")

type Stitches = Int where 1 <= it <= 1200

test "the ruler marks stitch 1 and every tenth one, each with its own number" (stitches: Stitches) {
  (numbers, ticks) = ruler(stitches)
  expect ticks.size == stitches and numbers.words().count() == 1 + stitches / 10
  for stitch in 1..=stitches {
    (column, is_marked) = (stitches - stitch, stitch == 1 or stitch % 10 == 0)
    expect ticks[column] == if is_marked { '|' } else { ' ' }
    if is_marked { expect numbers[column..].cut(' ').0 == "{stitch}" }
  }
}
