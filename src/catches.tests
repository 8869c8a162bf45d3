import ./chart { Chart }
import ./samples { Few, Length, chart_of, chart_of_runs }
import ./spiral

// Returns the row and the stitch of each catch, both counted from 1.
fn catches_of(knitted: Chart, limit: Size) -> List<(Int, Int)> {
  stitches = knitted.stitches
  var found = List<(Int, Int)>()
  for at, is_catch in place(spiral.knitting_order(knitted.rows, stitches), stitches, limit) {
    if is_catch { found.push((at / stitches + 1, at % stitches + 1)) }
  }

  found
}

test "catches are spaced evenly" {
  expect catches_of(chart_of([".".repeat(7)]), 7) == []
  expect catches_of(chart_of([".".repeat(8)]), 7) == [(1, 4)]
  expect catches_of(chart_of([".".repeat(20)]), 7) == [(1, 7), (1, 14)]
}

test "catches follow the needles, and not the rings" {
  expect catches_of(chart_of(["##..##"]), 3) == []
  expect catches_of(chart_of([".#..##", "##..#."]), 3) == [(1, 6)]
}

test "a blocked catch takes the later of two stitches that are equally near" {
  expect catches_of(chart_of(["....#", "....#"]), 3) == [(1, 2), (2, 3)]
}

test "a blocked catch moves back if moving on would pass the limit" {
  expect catches_of(chart_of([".......#", ".......#"]), 3) == [(1, 4), (2, 3), (2, 5)]
}

test "a blocked catch may move into another row" {
  expect catches_of(chart_of(["#.#..", "..#..", "..#.#"]), 3) == [(1, 5), (3, 1)]
}

test "a catch is stacked at its aim if every stitch is blocked" {
  expect catches_of(chart_of(["....", "....", "#..."]), 1)
    == [(1, 1), (1, 3), (1, 4), (2, 2), (2, 3), (3, 3)]
}

expect catches_of(chart_of([".#", "#."]), 0) == [(1, 1), (1, 2), (2, 1), (2, 2)]
expect catches_of(chart_of(["..", ".."]), 1 << 56) == []

// Places the catches as a knitter would, by the three steps in README.md.
fn catches_by_hand(knitted: Chart, limit: Size) -> List<(Int, Int)> {
  var places = List<(Int, Int)>(), found = List<(Int, Int)>()
  for row in 1..=knitted.rows.size {
    for stitch in 1..=knitted.stitches { places.push((row, stitch)) }
  }

  for run in places.chunks_by(((row, stitch)) => knitted.rows[row - 1][stitch - 1]) {
    var rest = run
    while rest.size > limit {
      aim = (rest.size + 1) / (rest.size / (limit + 1) + 1)
      unblocked = List
        .filled_by(limit + 1, index => index + 1)
        .filter(nth => not found.has((rest[nth - 1].0 - 1, rest[nth - 1].1)))
      taken = unblocked.min_by(nth => ((nth - aim).abs(), -nth)) else aim
      found.push(rest[taken - 1])
      rest = rest[taken..]
    }
  }

  found
}

test "the catches are those that a knitter would place by hand" (
  stitches: Few,
  rows: Few,
  runs: List<Length>,
) {
  knitted = chart_of_runs(stitches, rows, runs)
  for limit in 0..=12 {
    expect catches_of(knitted, limit) == catches_by_hand(knitted, limit)
  }
}
