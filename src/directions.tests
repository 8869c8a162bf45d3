import ./first_chart
import ./samples {
  Few, Length, Limit, chart_of, chart_of_runs, colors_of, first_chart_rows, working_chart_rows,
}

fn usual_directions(knitted: Chart, limit: Size) -> Directions {
  Directions(knitted, limit, is_jogless: false)
}

test "the working chart has row 1 at the bottom, stitch 1 on the right, and catches in color" {
  directions = usual_directions(chart_of(["#..#..#.....", "##..#..#..##", "##..##..##.."]), 3)
  expect directions.working_chart() == """
    Working chart. At a catch, knit the stitch and catch the other yarn behind it.
      . main color (MC)       o main color, with a catch
      # contrast color (CC)   X contrast color, with a catch

      10       1
      |        |
    ..##..##..## 3
    X#..#..#..## 2
    ..o..#..#..# 1
      |        |
      10       1

    """
}

test "a step stops at a change of color, at a catch and at the row's end" {
  expect usual_directions(chart_of(["##.....#", "##..##.."]), 3).written_rows() == """
    Row 1: k2 CC, k2 MC, k1 MC (catch), k2 MC, k1 CC
    Row 2: k2 CC, k2 MC, k2 CC, k2 MC

    """
}

test "each catch is a step of its own, even beside another" {
  expect usual_directions(chart_of(["##."]), 0).written_rows()
    == "Row 1: k1 CC (catch), k1 CC (catch), k1 MC (catch)\n"
}

test "written rows have no commas in their numbers" {
  expect usual_directions(chart_of([".".repeat(1200)]), 1200).written_rows() == "Row 1: k1200 MC\n"
  tall = usual_directions(chart_of(List.filled(1200, "#"[..])), 1200)
  expect tall.written_rows().ends_with("\nRow 1200: k1 CC\n")
}

// Returns the working chart's symbols in knitting order.
fn working_symbols(directions: Directions) -> Text {
  working_chart_rows(directions.working_chart()).join("")
}

// Follows one written row, and returns what's knitted in the working chart's symbols.
fn knit(written: Str) -> Text {
  var symbols = ""
  for step in written.split_text(", ") {
    (amount, some(kind)) = step.cut(' ') else panic("a step has a color")
    count = amount.trim_prefix("k").to_int() else panic("a step has a count")
    at = ["MC", "MC (catch)", "CC", "CC (catch)"].find(kind) else panic("an unknown step")
    symbols.add(".o#X"[at..at + 1].repeat(count))
  }

  symbols
}

test "the written rows knit the working chart, which has the first chart's colors" (
  stitches: Few,
  rows: Few,
  runs: List<Length>,
  limit: Limit,
) {
  knitted = chart_of_runs(stitches, rows, runs)
  directions = Directions(knitted, limit, is_jogless: each(false, true))
  (working, written) = (working_symbols(directions), directions.written_rows())
  expect colors_of(working)
    == colors_of(first_chart_rows(first_chart.text(knitted, limit)).join(""))

  expect written.lines().size == rows
  for index, line in written.lines() {
    row = line.strip_prefix("Row {index + 1}: ") else panic("a row is out of order")
    expect knit(row) == working[index * stitches..(index + 1) * stitches]
  }
}

test "the totals have commas, and only mention stacked catches if there are any" {
  row = ".".repeat(1100) + "#".repeat(600)
  knitted = chart_of([row, row])
  expect usual_directions(knitted, 1100).totals() == "Stitches: 2,200 MC, 1,200 CC. Catches: 0.\n"
  expect usual_directions(knitted, 1099).totals() == "Stitches: 2,200 MC, 1,200 CC. Catches: 2.\n"
  expect usual_directions(knitted, 0).totals()
    == "Stitches: 2,200 MC, 1,200 CC. Catches: 3,400. Stacked: 1,700.\n"
}

test "the notice names any number of rows, with no commas within their numbers" {
  expect Directions(chart_of(["..", ".."]), 4, is_jogless: true).first_stitch_notice() == ""
  expect Directions(chart_of(List.filled(2400, "#"[..])), 2399, is_jogless: true)
      .first_stitch_notice()
    == "Still a catch on stitch 1: row 1200.\n"

  tall =
    Directions(chart_of(List.filled(1200, "#."[..])), 0, is_jogless: true).first_stitch_notice()
  expect tall.starts_with("Still a catch on stitch 1: rows 1, 2, 3, ") and tall.count(",") == 1199
  expect tall.ends_with(", 999, 1000, " + List.filled_by(200, i => "{1001 + i}").join(", ") + ".\n")
}

test "only a jogless hat gets the notice" {
  expect usual_directions(chart_of(["#."]), 0).first_stitch_notice() == ""
}

test "the totals count what the working chart shows" (
  stitches: Few,
  rows: Few,
  runs: List<Length>,
) {
  directions =
    Directions(chart_of_runs(stitches, rows, runs), each(0..4), is_jogless: each(false, true))
  working = working_symbols(directions)
  var stacked = 0
  for at in stitches..working.size {
    if "oX".has(working[at]) and "oX".has(working[at - stitches]) { stacked += 1 }
  }

  counts = [".o", "#X", "oX"].map(symbols => working.bytes.count(c => symbols.has(c)))
  expect directions.totals()
    == "Stitches: {counts[0]} MC, {counts[1]} CC. Catches: {counts[2]}."
      + if stacked == 0 { "\n" } else { " Stacked: {stacked}.\n" }
}

test "as the hat is really knitted, each long strand is caught in time, and no short one is" (
  stitches: Few,
  rows: Few,
  runs: List<Length>,
  limit: Limit,
) {
  directions = Directions(chart_of_runs(stitches, rows, runs), limit, is_jogless: each(false, true))
  working = working_symbols(directions)
  for uncaught in [".", "#"] { expect not working.contains(uncaught.repeat(limit + 1)) }

  for run in working.bytes.chunks_by(c => c is '.' | 'o') {
    if run.size <= limit { expect run.all(c => c is '.' | '#') }
  }
}
