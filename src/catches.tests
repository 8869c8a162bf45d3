import ./chart { Chart }
import ./samples { Few, Length, chart_of, chart_of_runs }
import ./spiral

// Returns the row and the stitch of each catch, both counted from 1.
fn catches_of(knitted: Chart, limit: Size, is_jogless: Bool = false) -> List<(Int, Int)> {
  stitches = knitted.stitches
  var found = List<(Int, Int)>()
  order = spiral.knitting_order(knitted.rows, stitches)
  for at, is_catch in place(order, stitches, limit, is_jogless) {
    if is_catch { found.push((at / stitches + 1, at % stitches + 1)) }
  }

  found
}

test "catches are spaced evenly" {
  expect catches_of(chart_of([".".repeat(7)]), 7) == []
  expect catches_of(chart_of([".".repeat(8)]), 7) == [(1, 4)]
  expect catches_of(chart_of([".".repeat(20)]), 7) == [(1, 7), (1, 14)]
}

test "catches follow the needles, and not the rings" {
  expect catches_of(chart_of(["##..##"]), 3) == []
  expect catches_of(chart_of([".#..##", "##..#."]), 3) == [(1, 6)]
}

test "a blocked catch takes the later of two stitches that are equally near" {
  expect catches_of(chart_of(["....#", "....#"]), 3) == [(1, 2), (2, 3)]
}

test "a blocked catch moves back if moving on would pass the limit" {
  expect catches_of(chart_of([".......#", ".......#"]), 3) == [(1, 4), (2, 3), (2, 5)]
}

test "a blocked catch may move into another row" {
  expect catches_of(chart_of(["#.#..", "..#..", "..#.#"]), 3) == [(1, 5), (3, 1)]
}

test "a catch is stacked at its aim if every stitch is blocked" {
  expect catches_of(chart_of(["....", "....", "#..."]), 1)
    == [(1, 1), (1, 3), (1, 4), (2, 2), (2, 3), (3, 3)]
}

expect catches_of(chart_of([".#", "#."]), 0) == [(1, 1), (1, 2), (2, 1), (2, 2)]
expect catches_of(chart_of(["..", ".."]), 1 << 56) == []

// Returns the catches without --jogless, and with it.
fn both_ways(rows: [Str], limit: Size) -> (List<(Int, Int)>, List<(Int, Int)>) {
  (catches_of(chart_of(rows), limit), catches_of(chart_of(rows), limit, is_jogless: true))
}

test "a jogless catch goes on stitch 2, even in row 1" {
  expect both_ways(["#.##.", "...##"], 3) == ([(2, 1)], [(2, 2)])
  expect both_ways(["..#."], 1) == ([(1, 1)], [(1, 2)])
}

test "placing goes on from where a jogless catch now is" {
  expect both_ways(["#.#.##..", ".......#"], 3) == ([(2, 1), (2, 4)], [(2, 2), (2, 5)])
}

test "a jogless catch moves back if stitch 2 is past the limit, or past its strand" {
  expect both_ways([".#...", "....#"], 3) == ([(2, 1)], [(1, 5), (2, 2)])
  expect both_ways(["....", "..##", "#..#"], 2)
    == ([(1, 2), (1, 4), (3, 1)], [(1, 2), (1, 4), (2, 3)])
}

test "a jogless catch isn't stacked on stitch 2 if another stitch is unblocked" {
  expect both_ways(["....#", "###.#"], 3) == ([(1, 2), (2, 1)], [(1, 2), (1, 5)])
}

test "a jogless catch is stacked on stitch 2 if every stitch is blocked" {
  expect catches_of(chart_of(["....", "###.", "..##"]), 1, is_jogless: true)
    == [(1, 2), (1, 3), (2, 1), (2, 2), (2, 4), (3, 2), (3, 3)]
}

test "a jogless catch stays on stitch 1 if it has nowhere else to go" {
  expect both_ways([".#", "#."], 0).1 == [(1, 1), (1, 2), (2, 1), (2, 2)]
  expect both_ways(["....", ".#..", ".#.#"], 1).1 == [(1, 2), (1, 4), (2, 3), (3, 1)]
  expect both_ways(List.filled(9, "."[..]), 7) == ([(5, 1)], [(5, 1)])
}

// Places the catches as a knitter would, by the steps in README.md.
fn catches_by_hand(knitted: Chart, limit: Size, is_jogless: Bool) -> List<(Int, Int)> {
  var places = List<(Int, Int)>(), found = List<(Int, Int)>()
  for row in 1..=knitted.rows.size {
    for stitch in 1..=knitted.stitches { places.push((row, stitch)) }
  }

  for run in places.chunks_by(((row, stitch)) => knitted.rows[row - 1][stitch - 1]) {
    var rest = run
    while rest.size > limit {
      aim = (rest.size + 1) / (rest.size / (limit + 1) + 1)
      in_reach = List.filled_by(limit + 1, index => index + 1)
      unblocked = in_reach.filter(nth => not found.has((rest[nth - 1].0 - 1, rest[nth - 1].1)))
      var taken = unblocked.min_by(nth => ((nth - aim).abs(), -nth)) else aim
      if is_jogless and rest[taken - 1].1 == 1 and knitted.stitches > 1 {
        allowed = if unblocked.is_empty() { in_reach } else { unblocked }
        others = allowed.filter(nth => rest[nth - 1].1 != 1)
        taken = if allowed.has(taken + 1) {
          taken + 1
        } else {
          others.min_by(nth => ((nth - taken).abs(), -nth)) else taken
        }
      }

      found.push(rest[taken - 1])
      rest = rest[taken..]
    }
  }

  found
}

test "the catches are those that a knitter would place by hand" (
  stitches: Few,
  rows: Few,
  runs: List<Length>,
) {
  knitted = chart_of_runs(stitches, rows, runs)
  is_jogless = each(false, true)
  for limit in 0..=12 {
    expect catches_of(knitted, limit, is_jogless) == catches_by_hand(knitted, limit, is_jogless)
  }
}

test "the catches before the first on a stitch 1 are the same in a jogless hat" (
  stitches: Few,
  rows: Few,
  runs: List<Length>,
) {
  knitted = chart_of_runs(stitches, rows, runs)
  for limit in 0..=12 {
    (usual, jogless) = (catches_of(knitted, limit), catches_of(knitted, limit, is_jogless: true))
    if usual.find_where(((_, stitch)) => stitch == 1) is some(first) {
      expect jogless[..first] == usual[..first]
    } else {
      expect jogless == usual
    }
  }
}
