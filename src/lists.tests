import server/scenarios { CommandResult, run_command }
import ./first_chart
import ./main { printed, with_tool }
import ./samples { Few, Length, Limit, chart_of, chart_of_runs, first_chart_rows }

test "each long strand is listed with the yarn that's carried, its stitches and its length" {
  knitted = chart_of(["####.....#.#", "##..##..##..", "............", "....#.#.####"])
  expect text(knitted, 3) == """
    5 strands are longer than 3 stitches. Catch the yarn that's named as you knit these stitches.
    Row 1: contrast 5-9 (5); main 12-4 (5, across the join)
    Row 3: contrast 1-12 (12, all the way around)
    Row 4: contrast 1-4 (4); main 9-12 (4)

    From one row into the next, 1 strand is longer than 3 stitches. Catch the yarn that's named here too.
    Row 2 stitch 11 to row 4 stitch 4: contrast (18)

    """
  expect text(knitted, 11).starts_with("1 strand is longer than 11 stitches.")
  expect text(knitted, 12).starts_with("No strand within a row is longer than 12 stitches.\n\n")
  expect text(knitted, 18) == "No strand is longer than 18 stitches.\n"
}

test "the second list has commas in its total, and none in its lines" {
  many = text(chart_of(List.filled(1201, "#.#"[..])), 1)
  expect many.contains("\n\nFrom one row into the next, 1,200 strands are longer than 1 stitch. ")
  expect many.ends_with("\nRow 1200 stitch 3 to row 1201 stitch 1: main (2)\n")

  row = ".".repeat(1000)
  expect text(chart_of([row, row]), 1999) == """
    No strand within a row is longer than 1,999 stitches.

    From one row into the next, 1 strand is longer than 1,999 stitches. Catch the yarn that's named here too.
    Row 1 stitch 1 to row 2 stitch 1000: contrast (2000)

    """
}

// Returns the first and last stitches of each stitch's run, all counted in knitting order.
fn run_ends(knitted: Chart) -> List<(Int, Int)> {
  color = knitted.rows.flat_map(row => row)
  List.filled_by(color.size, at => {
    var first = at, last = at
    while color.get(first - 1) == color[at] { first -= 1 }
    while color.get(last + 1) == color[at] { last += 1 }
    (first, last)
  })
}

fn second_list_lines(knitted: Chart, limit: Size) -> List<Text> {
  text(knitted, limit).lines().filter(line => line.contains(" to row ")).map(line => "{line}")
}

test "as the hat is really knitted, each stitch under a long strand is flagged or listed" (
  stitches: Few,
  rows: Few,
  runs: List<Length>,
  limit: Limit,
) {
  knitted = chart_of_runs(stitches, rows, runs)
  symbols = first_chart_rows(first_chart.text(knitted, limit)).join("")
  var is_told = symbols.bytes.map(symbol => symbol is '-' | '@')
  for line in second_list_lines(knitted, limit) {
    numbers = line.words().filter_map(word => word.trim_suffix(":").to_int())
    [row, stitch, last_row, last_stitch] = numbers else panic("a line has two places")
    for at in (row - 1) * stitches + stitch - 1..(last_row - 1) * stitches + last_stitch {
      is_told[at] = true
    }
  }

  for at, (first, last) in run_ends(knitted) {
    if last - first + 1 > limit { expect is_told[at] }
  }
}

test "the second list has each long strand that runs into another row, and nothing else" (
  stitches: Few,
  rows: Few,
  runs: List<Length>,
  limit: Limit,
) {
  knitted = chart_of_runs(stitches, rows, runs)
  var expected = List<Text>()
  for (first, last) in run_ends(knitted) {
    (row, last_row, length) = (first / stitches, last / stitches, last - first + 1)
    if length <= limit or row == last_row { continue }

    carried = if knitted.rows[row][first % stitches] is :main { "contrast" } else { "main" }
    expected.push_unique(
      "Row {row + 1} stitch {first % stitches + 1} to row {last_row + 1}"
        + " stitch {last % stitches + 1}: {carried} ({length})"
    )
  }

  expect second_list_lines(knitted, limit) == expected
}

// The rest run the whole command.

test "a strand that's only too long as it runs into the next row is listed" with scenarios {
  with_tool(() => {
    stdout = """
      hatchart 24 8 mazes --limit 7 --seed 39 --steps 20000 --shift 0

      Knit from the bottom row up, and each row from right to left.
        . main color       - main color, with a long strand behind it
        # contrast color   @ contrast color, with a long strand behind it

          20        10       1
          |         |        |
      #.......#####.......#### 8
      ##......######......#### 7
      ###.....#######......### 6
      ####.....#######.....### 5
      #####.....#######.....## 4
      #####......#######.....# 3
      ######......######...... 2
      .#####.......#####...... 1
          |         |        |
          20        10       1

      No strand within a row is longer than 7 stitches.

      From one row into the next, 1 strand is longer than 7 stitches. Catch the yarn that's named here too.
      Row 4 stitch 20 to row 5 stitch 3: main (8)

      """
    expect run_command("24 8 mazes --seed 39") == CommandResult { exit_code: 0, stdout }
  })
}

// Returns what the command prints below the chart.
fn printed_lists(arguments: Str) -> Text {
  printed(arguments).split_text("\n\n").list()[3..].join("\n\n")
}

test "a higher limit or a shift can take the second list away" with scenarios {
  with_tool(() => {
    expect printed_lists("24 8 mazes --seed 39 --limit 8")
      == "No strand is longer than 8 stitches.\n"
    expect printed_lists("24 8 mazes --seed 39 --shift 6")
      == "No strand is longer than 7 stitches.\n"
  })
}

test "the second list has a strand's length on the needles, even if it's flagged" with scenarios {
  with_tool(() => {
    expect printed_lists("48 12 mazes --seed 9 --limit 20") == """
      10 strands are longer than 20 stitches. Catch the yarn that's named as you knit these stitches.
      Row 1: main 38-14 (25, across the join)
      Row 2: main 38-15 (26, across the join)
      Row 4: contrast 35-10 (24, across the join)
      Row 5: contrast 35-11 (25, across the join)
      Row 6: contrast 36-13 (26, across the join)
      Row 7: contrast 44-21 (26, across the join)
      Row 8: contrast 45-21 (25, across the join)
      Row 9: contrast 46-22 (25, across the join)
      Row 11: main 41-18 (26, across the join)
      Row 12: main 42-19 (26, across the join)

      From one row into the next, 7 strands are longer than 20 stitches. Catch the yarn that's named here too.
      Row 1 stitch 38 to row 2 stitch 15: main (26)
      Row 4 stitch 35 to row 5 stitch 11: contrast (25)
      Row 5 stitch 35 to row 6 stitch 13: contrast (27)
      Row 6 stitch 36 to row 7 stitch 21: contrast (34)
      Row 7 stitch 44 to row 8 stitch 21: contrast (26)
      Row 8 stitch 45 to row 9 stitch 22: contrast (26)
      Row 11 stitch 41 to row 12 stitch 19: main (27)

      """
  })
}

test "a strand goes on through a row of one color" with scenarios {
  with_tool(() => {
    expect printed_lists("16 12 spots --seed 27") == """
      7 strands are longer than 7 stitches. Catch the yarn that's named as you knit these stitches.
      Row 1: contrast 1-16 (16, all the way around)
      Row 3: main 9-5 (13, across the join)
      Row 7: main 9-5 (13, across the join)
      Row 9: contrast 1-16 (16, all the way around)
      Row 10: contrast 10-4 (11, across the join)
      Row 11: contrast 11-3 (9, across the join)
      Row 12: contrast 11-3 (9, across the join)

      From one row into the next, 6 strands are longer than 7 stitches. Catch the yarn that's named here too.
      Row 1 stitch 1 to row 2 stitch 1: contrast (17)
      Row 3 stitch 9 to row 4 stitch 2: main (10)
      Row 6 stitch 12 to row 7 stitch 5: main (10)
      Row 8 stitch 13 to row 10 stitch 4: contrast (24)
      Row 10 stitch 10 to row 11 stitch 3: contrast (10)
      Row 11 stitch 11 to row 12 stitch 3: contrast (9)

      """
  })
}

test "a chart of one color is one strand" with scenarios {
  with_tool(() => {
    expect printed_lists("5 3 spots") == """
      No strand within a row is longer than 7 stitches.

      From one row into the next, 1 strand is longer than 7 stitches. Catch the yarn that's named here too.
      Row 1 stitch 1 to row 3 stitch 5: contrast (15)

      """
  })
}

test "a hat that's one stitch around has a strand that runs up it" with scenarios {
  with_tool(() => {
    expect printed_lists("1 3 spots --limit 1") == """
      No strand within a row is longer than 1 stitch.

      From one row into the next, 1 strand is longer than 1 stitch. Catch the yarn that's named here too.
      Row 1 stitch 1 to row 3 stitch 1: contrast (3)

      """
  })
}

test "nothing follows the top row" with scenarios {
  with_tool(() => {
    expect printed_lists("12 1 spots --limit 3") == """
      1 strand is longer than 3 stitches. Catch the yarn that's named as you knit these stitches.
      Row 1: contrast 1-12 (12, all the way around)

      """
  })
}
