import server/scenarios
import ./first_chart
import ./main { printed, with_tool }
import ./samples {
  Few, Length, Limit, chart_of, chart_of_runs, colors_of, first_chart_rows, working_chart_rows,
}

fn usual_directions(knitted: Chart, limit: Size) -> Directions {
  Directions(knitted, limit, is_jogless: false)
}

test "the working chart has row 1 at the bottom, stitch 1 on the right, and catches in color" {
  directions = usual_directions(chart_of(["#..#..#.....", "##..#..#..##", "##..##..##.."]), 3)
  expect directions.working_chart() == """
    Working chart. At a catch, knit the stitch and catch the other yarn behind it.
      . main color (MC)       o main color, with a catch
      # contrast color (CC)   X contrast color, with a catch

      10       1
      |        |
    ..##..##..## 3
    X#..#..#..## 2
    ..o..#..#..# 1
      |        |
      10       1

    """
}

test "an instruction stops at a change of color, at a catch and at the row's end" {
  expect usual_directions(chart_of(["##.....#", "##..##.."]), 3).written_rows() == """
    Row 1: k2 CC, k2 MC, k1 MC (catch), k2 MC, k1 CC
    Row 2: k2 CC, k2 MC, k2 CC, k2 MC

    """
}

test "each catch is an instruction of its own, even beside another" {
  expect usual_directions(chart_of(["##."]), 0).written_rows()
    == "Row 1: k1 CC (catch), k1 CC (catch), k1 MC (catch)\n"
}

test "written rows have no commas in their numbers" {
  expect usual_directions(chart_of([".".repeat(1200)]), 1200).written_rows() == "Row 1: k1200 MC\n"
  tall = usual_directions(chart_of(List.filled(1200, "#"[..])), 1200)
  expect tall.written_rows().ends_with("\nRow 1200: k1 CC\n")
}

// Returns the working chart's symbols in knitting order.
fn working_symbols(directions: Directions) -> Text {
  working_chart_rows(directions.working_chart()).join("")
}

// Follows one written row, and returns what's knitted in the working chart's symbols.
fn knit(written: Str) -> Text {
  var symbols = ""
  for instruction in written.split_text(", ") {
    (amount, some(kind)) = instruction.cut(' ') else panic("an instruction has a color")
    count = amount.trim_prefix("k").to_int() else panic("an instruction has a count")
    at = ["MC", "MC (catch)", "CC", "CC (catch)"].find(kind) else panic("an unknown instruction")
    symbols.add(".o#X"[at..at + 1].repeat(count))
  }

  symbols
}

test "the written rows knit the working chart, which has the first chart's colors" (
  stitches: Few,
  rows: Few,
  runs: List<Length>,
  limit: Limit,
) {
  knitted = chart_of_runs(stitches, rows, runs)
  directions = Directions(knitted, limit, is_jogless: each(false, true))
  (working, written) = (working_symbols(directions), directions.written_rows())
  expect colors_of(working)
    == colors_of(first_chart_rows(first_chart.text(knitted, limit)).join(""))

  expect written.lines().size == rows
  for index, line in written.lines() {
    row = line.strip_prefix("Row {index + 1}: ") else panic("a row is out of order")
    expect knit(row) == working[index * stitches..(index + 1) * stitches]
  }
}

test "the totals have commas, and only mention stacked catches if there are any" {
  row = ".".repeat(1100) + "#".repeat(600)
  knitted = chart_of([row, row])
  expect usual_directions(knitted, 1100).totals() == "Stitches: 2,200 MC, 1,200 CC. Catches: 0.\n"
  expect usual_directions(knitted, 1099).totals() == "Stitches: 2,200 MC, 1,200 CC. Catches: 2.\n"
  expect usual_directions(knitted, 0).totals()
    == "Stitches: 2,200 MC, 1,200 CC. Catches: 3,400. Stacked: 1,700.\n"
}

test "the notice names any number of rows, with no commas within their numbers" {
  expect Directions(chart_of(["..", ".."]), 4, is_jogless: true).first_stitch_notice() == ""
  expect Directions(chart_of(List.filled(2400, "#"[..])), 2399, is_jogless: true)
      .first_stitch_notice()
    == "Still a catch on stitch 1: row 1200.\n"

  tall =
    Directions(chart_of(List.filled(1200, "#."[..])), 0, is_jogless: true).first_stitch_notice()
  expect tall.starts_with("Still a catch on stitch 1: rows 1, 2, 3, ") and tall.count(",") == 1199
  expect tall.ends_with(", 999, 1000, " + List.filled_by(200, i => "{1001 + i}").join(", ") + ".\n")
}

test "only a jogless hat gets the notice" {
  expect usual_directions(chart_of(["#."]), 0).first_stitch_notice() == ""
}

test "the totals count what the working chart shows" (
  stitches: Few,
  rows: Few,
  runs: List<Length>,
) {
  directions =
    Directions(chart_of_runs(stitches, rows, runs), each(0..4), is_jogless: each(false, true))
  working = working_symbols(directions)
  var stacked = 0
  for at in stitches..working.size {
    if "oX".has(working[at]) and "oX".has(working[at - stitches]) { stacked += 1 }
  }

  counts = [".o", "#X", "oX"].map(symbols => working.bytes.count(c => symbols.has(c)))
  expect directions.totals()
    == "Stitches: {counts[0]} MC, {counts[1]} CC. Catches: {counts[2]}."
      + if stacked == 0 { "\n" } else { " Stacked: {stacked}.\n" }
}

test "as the hat is really knitted, each long strand is caught in time, and no short one is" (
  stitches: Few,
  rows: Few,
  runs: List<Length>,
  limit: Limit,
) {
  directions = Directions(chart_of_runs(stitches, rows, runs), limit, is_jogless: each(false, true))
  working = working_symbols(directions)
  for uncaught in [".", "#"] { expect not working.contains(uncaught.repeat(limit + 1)) }

  for run in working.bytes.chunks_by(c => c is '.' | 'o') {
    if run.size <= limit { expect run.all(c => c is '.' | '#') }
  }
}

// The rest run the whole command.

// Returns what the command prints from the working chart's key on.
fn printed_directions(arguments: Str) -> Text {
  output = printed("{arguments} --directions")
  start = output.find_bytes("Working chart.") else panic("no directions")
  output[start..]
}

test "a strand that's only too long as it runs into the next row is caught" with scenarios {
  with_tool(() => {
    expect printed_directions("24 8 mazes --seed 39") == """
      Working chart. At a catch, knit the stitch and catch the other yarn behind it.
        . main color (MC)       o main color, with a catch
        # contrast color (CC)   X contrast color, with a catch

          20        10       1
          |         |        |
      #.......#####.......#### 8
      ##......######......#### 7
      ###.....#######......### 6
      ####.....#######.....### 5
      #X###.....#######.....## 4
      #####......#######.....# 3
      ######......######...... 2
      .#####.......#####...... 1
          |         |        |
          20        10       1

      Row 1: k6 MC, k5 CC, k7 MC, k5 CC, k1 MC
      Row 2: k6 MC, k6 CC, k6 MC, k6 CC
      Row 3: k1 CC, k5 MC, k7 CC, k6 MC, k5 CC
      Row 4: k2 CC, k5 MC, k7 CC, k5 MC, k3 CC, k1 CC (catch), k1 CC
      Row 5: k3 CC, k5 MC, k7 CC, k5 MC, k4 CC
      Row 6: k3 CC, k6 MC, k7 CC, k5 MC, k3 CC
      Row 7: k4 CC, k6 MC, k6 CC, k6 MC, k2 CC
      Row 8: k4 CC, k7 MC, k5 CC, k7 MC, k1 CC

      Stitches: 94 MC, 98 CC. Catches: 1.

      """
  })
}

test "a chart of one color is caught from its first stitch to its last" with scenarios {
  with_tool(() => {
    expect printed_directions("5 3 spots --limit 4") == """
      Working chart. At a catch, knit the stitch and catch the other yarn behind it.
        . main color (MC)       o main color, with a catch
        # contrast color (CC)   X contrast color, with a catch

          1
          |
      ...o. 3
      ..o.. 2
      .o... 1
          |
          1

      Row 1: k3 MC, k1 MC (catch), k1 MC
      Row 2: k2 MC, k1 MC (catch), k2 MC
      Row 3: k1 MC, k1 MC (catch), k3 MC

      Stitches: 15 MC, 0 CC. Catches: 3.

      """
  })
}

test "with a limit of 0, every stitch is a catch" with scenarios {
  with_tool(() => {
    expect printed_directions("3 2 spots --limit 0") == """
      Working chart. At a catch, knit the stitch and catch the other yarn behind it.
        . main color (MC)       o main color, with a catch
        # contrast color (CC)   X contrast color, with a catch

        1
        |
      ooo 2
      ooo 1
        |
        1

      Row 1: k1 MC (catch), k1 MC (catch), k1 MC (catch)
      Row 2: k1 MC (catch), k1 MC (catch), k1 MC (catch)

      Stitches: 6 MC, 0 CC. Catches: 6. Stacked: 3.

      """
  })
}

test "--jogless moves a catch to stitch 2 in the working chart and the written row" with scenarios {
  with_tool(() => {
    usual = printed_directions("24 8 mazes --seed 39 --shift 2")
    expect usual.contains("\nRow 5: k1 CC (catch), k4 CC, k5 MC, k7 CC, k5 MC, k2 CC\n")
    expect printed_directions("24 8 mazes --seed 39 --shift 2 --jogless")
      == usual
        .replace("####X 5", "###X# 5")
        .replace("Row 5: k1 CC (catch), k4 CC,", "Row 5: k1 CC, k1 CC (catch), k3 CC,")
  })
}

test "--jogless leaves a catch on a row's last stitch, or on a hat of one stitch" with scenarios {
  (arguments, notice) = each(
    ("24 8 mazes --seed 39 --shift 1", ""),
    ("1 9 spots", "Still a catch on stitch 1: row 5.\n"),
  )
  with_tool(() => {
    expect printed_directions("{arguments} --jogless") == printed_directions(arguments) + notice
  })
}

test "--jogless moves a catch back if the yarn can't be carried to stitch 2" with scenarios {
  with_tool(() => {
    expect printed_directions("32 10 spots --seed 13").contains("""
      .....o.....o....o......o.......o 10
      .......o.......o......o......o.. 9
      """)
    expect printed_directions("32 10 spots --seed 13 --jogless").contains("""
      ......o......o......o.....o..... 10
      o......o.......o......o......o.. 9
      """)
  })
}

test "--jogless names the rows that still begin with a catch, after the totals" with scenarios {
  (arguments, ending) = each(
    ("24 8 spots --seed 45 --limit 2", "Catches: 54.\nStill a catch on stitch 1: row 7.\n"),
    ("32 10 mazes --seed 32 --limit 2", " 118.\nStill a catch on stitch 1: rows 3, 5, 7, 9.\n"),
    ("3 2 spots --limit 0", "Stacked: 3.\nStill a catch on stitch 1: rows 1, 2.\n"),
  )
  with_tool(() => {
    expect printed_directions("{arguments} --jogless").ends_with(ending)
    expect not printed_directions(arguments).contains("Still a catch")
  })
}
