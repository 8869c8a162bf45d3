import ./first_chart
import ./samples { Few, Length, Limit, chart_of, chart_of_runs, first_chart_rows }

test "each long strand is listed with the yarn that's carried, its stitches and its length" {
  knitted = chart_of(["####.....#.#", "##..##..##..", "............", "....#.#.####"])
  expect text(knitted, 3) == """
    5 strands are longer than 3 stitches. Catch the yarn that's named as you knit these stitches.
    Row 1: contrast 5-9 (5); main 12-4 (5, across the join)
    Row 3: contrast 1-12 (12, all the way around)
    Row 4: contrast 1-4 (4); main 9-12 (4)

    From one row into the next, 1 strand is longer than 3 stitches. Catch the yarn that's named here too.
    Row 2 stitch 11 to row 4 stitch 4: contrast (18)

    """
  expect text(knitted, 11).starts_with("1 strand is longer than 11 stitches.")
  expect text(knitted, 12).starts_with("No strand within a row is longer than 12 stitches.\n\n")
  expect text(knitted, 18) == "No strand is longer than 18 stitches.\n"
}

test "the second list has commas in its total, and none in its lines" {
  many = text(chart_of(List.filled(1201, "#.#"[..])), 1)
  expect many.contains("\n\nFrom one row into the next, 1,200 strands are longer than 1 stitch. ")
  expect many.ends_with("\nRow 1200 stitch 3 to row 1201 stitch 1: main (2)\n")

  row = ".".repeat(1000)
  expect text(chart_of([row, row]), 1999) == """
    No strand within a row is longer than 1,999 stitches.

    From one row into the next, 1 strand is longer than 1,999 stitches. Catch the yarn that's named here too.
    Row 1 stitch 1 to row 2 stitch 1000: contrast (2000)

    """
}

// Returns the first and last stitches of each stitch's run, all counted in knitting order.
fn run_ends(knitted: Chart) -> List<(Int, Int)> {
  color = knitted.rows.flat_map(row => row)
  List.filled_by(color.size, at => {
    var first = at, last = at
    while color.get(first - 1) == color[at] { first -= 1 }
    while color.get(last + 1) == color[at] { last += 1 }
    (first, last)
  })
}

fn second_list_lines(knitted: Chart, limit: Size) -> List<Text> {
  text(knitted, limit).lines().filter(line => line.contains(" to row ")).map(line => "{line}")
}

test "as the hat is really knitted, each stitch under a long strand is flagged or listed" (
  stitches: Few,
  rows: Few,
  runs: List<Length>,
  limit: Limit,
) {
  knitted = chart_of_runs(stitches, rows, runs)
  symbols = first_chart_rows(first_chart.text(knitted, limit)).join("")
  var is_told = symbols.bytes.map(symbol => symbol is '-' | '@')
  for line in second_list_lines(knitted, limit) {
    numbers = line.words().filter_map(word => word.trim_suffix(":").to_int())
    [row, stitch, last_row, last_stitch] = numbers else panic("a line has two places")
    for at in (row - 1) * stitches + stitch - 1..(last_row - 1) * stitches + last_stitch {
      is_told[at] = true
    }
  }

  for at, (first, last) in run_ends(knitted) {
    if last - first + 1 > limit { expect is_told[at] }
  }
}

test "the second list has each long strand that runs into another row, and nothing else" (
  stitches: Few,
  rows: Few,
  runs: List<Length>,
  limit: Limit,
) {
  knitted = chart_of_runs(stitches, rows, runs)
  var expected = List<Text>()
  for (first, last) in run_ends(knitted) {
    (row, last_row, length) = (first / stitches, last / stitches, last - first + 1)
    if length <= limit or row == last_row { continue }

    carried = if knitted.rows[row][first % stitches] is :main { "contrast" } else { "main" }
    expected.push_unique(
      "Row {row + 1} stitch {first % stitches + 1} to row {last_row + 1}"
        + " stitch {last % stitches + 1}: {carried} ({length})"
    )
  }

  expect second_list_lines(knitted, limit) == expected
}
