import ./samples { Few, Length, Limit, chart_of, chart_of_runs }

test "row 1 is at the bottom, stitch 1 is on the right, and flags keep their color" {
  chart = chart_of(["#..#..#.....", "##..#..#..##", "##..##..##.."])
  expect chart.text(3) == """
    Knit from the bottom row up, and each row from right to left.
      . main color       - main color, with a long strand behind it
      # contrast color   @ contrast color, with a long strand behind it

      10       1
      |        |
    ..##..##..## 3
    @@..#..#..@@ 2
    -----#..#..# 1
      |        |
      10       1

    """
}

expect ruler(1) == ("1", "|")
expect ruler(21) == (" 20        10       1", " |         |        |")
expect ruler(100).0.starts_with("100       90 ")

type Stitches = Int where 1 <= it <= 1200

test "the ruler marks stitch 1 and every tenth one, each with its own number" (stitches: Stitches) {
  (numbers, ticks) = ruler(stitches)
  expect ticks.size == stitches and numbers.words().count() == 1 + stitches / 10
  for stitch in 1..=stitches {
    (column, is_marked) = (stitches - stitch, stitch == 1 or stitch % 10 == 0)
    expect ticks[column] == if is_marked { '|' } else { ' ' }
    if is_marked { expect numbers[column..].cut(' ').0 == "{stitch}" }
  }
}

test "each long strand is listed with the yarn that's carried, its stitches and its length" {
  chart = chart_of(["####.....#.#", "##..##..##..", "............", "....#.#.####"])
  expect chart.strand_list(3) == """
    5 strands are longer than 3 stitches. Catch the yarn that's named as you knit these stitches.
    Row 1: contrast 5-9 (5); main 12-4 (5, across the join)
    Row 3: contrast 1-12 (12, all the way around)
    Row 4: contrast 1-4 (4); main 9-12 (4)

    From one row into the next, 1 strand is longer than 3 stitches. Catch the yarn that's named here too.
    Row 2 stitch 11 to row 4 stitch 4: contrast (18)

    """
  expect chart.strand_list(11).starts_with("1 strand is longer than 11 stitches.")
  expect chart.strand_list(12).starts_with("No strand within a row is longer than 12 stitches.\n\n")
  expect chart.strand_list(18) == "No strand is longer than 18 stitches.\n"
}

test "the second list has commas in its total, and none in its lines" {
  many = chart_of(List.filled(1201, "#.#"[..])).strand_list(1)
  expect many.contains("\n\nFrom one row into the next, 1,200 strands are longer than 1 stitch. ")
  expect many.ends_with("\nRow 1200 stitch 3 to row 1201 stitch 1: main (2)\n")

  row = ".".repeat(1000)
  expect chart_of([row, row]).strand_list(1999) == """
    No strand within a row is longer than 1,999 stitches.

    From one row into the next, 1 strand is longer than 1,999 stitches. Catch the yarn that's named here too.
    Row 1 stitch 1 to row 2 stitch 1000: contrast (2000)

    """
}

// Returns the first and last stitches of each stitch's run, all counted in knitting order.
fn run_ends(chart: Chart) -> List<(Int, Int)> {
  color = chart.rows.flat_map(row => row)
  List.filled_by(color.size, at => {
    var first = at, last = at
    while color.get(first - 1) == color[at] { first -= 1 }
    while color.get(last + 1) == color[at] { last += 1 }
    (first, last)
  })
}

fn second_list(chart: Chart, limit: Size) -> List<Text> {
  chart.strand_list(limit).lines().filter(line => line.contains(" to row ")).map(line => "{line}")
}

test "as the hat is really knitted, each stitch under a long strand is flagged or listed" (
  stitches: Few,
  rows: Few,
  runs: List<Length>,
  limit: Limit,
) {
  chart = chart_of_runs(stitches, rows, runs)
  var is_told = List<Bool>()
  for line in reverse chart.text(limit).lines() {
    (symbols, _) = line.cut(' ')
    if symbols.bytes.all(c => ".-#@".has(c)) {
      for c in reverse symbols.bytes { is_told.push(c is '-' | '@') }
    }
  }

  for line in second_list(chart, limit) {
    numbers = line.words().filter_map(word => word.trim_suffix(":").to_int())
    [row, stitch, last_row, last_stitch] = numbers else panic("a line has two places")
    for at in (row - 1) * stitches + stitch - 1..(last_row - 1) * stitches + last_stitch {
      is_told[at] = true
    }
  }

  for at, (first, last) in run_ends(chart) {
    if last - first + 1 > limit { expect is_told[at] }
  }
}

test "the second list has each long strand that runs into another row, and nothing else" (
  stitches: Few,
  rows: Few,
  runs: List<Length>,
  limit: Limit,
) {
  chart = chart_of_runs(stitches, rows, runs)
  var expected = List<Text>()
  for (first, last) in run_ends(chart) {
    (row, last_row, length) = (first / stitches, last / stitches, last - first + 1)
    if length <= limit or row == last_row { continue }

    carried = if chart.rows[row][first % stitches] is :main { "contrast" } else { "main" }
    expected.push_unique(
      "Row {row + 1} stitch {first % stitches + 1} to row {last_row + 1}"
        + " stitch {last % stitches + 1}: {carried} ({length})"
    )
  }

  expect second_list(chart, limit) == expected
}
