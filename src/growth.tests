import ./dish { Cell, Hat }
import ./strips { lanes }
import ./samples { flickering_dish, noisy_dish }

type Stitches = Int where 1 <= it <= 70
type Rows = Int where 1 <= it <= 5
type Steps = Int where 0 <= it <= 6
type Lap = Int where 1 <= it <= 7

test "grows exactly what the plain version grows" (
  stitches: Stitches,
  rows: Rows,
  steps: Steps,
  lap: Lap,
  pattern: Pattern,
  seed: u64,
) {
  start = noisy_dish(Hat { stitches, rows }, seed)
  expect grow(start, pattern, steps, lap) == plain.grow(start, pattern, steps)
}

test "matches the plain version wherever the join falls in a vector" {
  start = noisy_dish(Hat { stitches: each(1..=2 * lanes + 2), rows: 3 }, 7)
  expect grow(start, :mazes, 4) == plain.grow(start, :mazes, 4)
}

test "matches the plain version on rows that are long enough to have a spare vector" {
  start = noisy_dish(Hat { stitches: each(222, 223, 256), rows: 3 }, 7)
  expect grow(start, :spots, 3) == plain.grow(start, :spots, 3)
}

test "matches the plain version after drifting all the way around the hat" {
  start = dish.seeded(Hat { stitches: 35, rows: 6 }, 1)
  pattern = each(Pattern.all)
  expect grow(start, pattern, 80) == plain.grow(start, pattern, 80)
}

test "matches the plain version on a whole hat" {
  set_time_limit(120s)
  start = dish.seeded(Hat { stitches: 120, rows: 60 }, 1)
  pattern = each(Pattern.all)
  expect grow(start, pattern, 25, lap: 10) == plain.grow(start, pattern, 25)
}

test "matches the plain version at the highest and lowest levels" {
  cell = Cell { food: each(0, 1, 65_535), dye: each(0, 1, 46_341, 65_535) }
  start = Dish { hat: Hat { stitches: 2, rows: 2 }, cells: List.filled(4, cell) }
  pattern = each(Pattern.all)
  expect grow(start, pattern, 2) == plain.grow(start, pattern, 2)
}

test "skipping laps keeps a flickering pattern in step" {
  even = plain.grow(flickering_dish(), :mazes, 240)
  odd = plain.grow(even, :mazes, 1)
  expect odd != even and plain.grow(odd, :mazes, 1) == even

  // An odd lap never ends as it began, so nothing may be skipped.
  for lap in [1, 2, 3, 4, 9, 18] {
    expect grow(flickering_dish(), :mazes, 300, lap) == even
    expect grow(flickering_dish(), :mazes, 301, lap) == odd
  }

  // These only end because laps are skipped.
  expect grow(flickering_dish(), :mazes, 1 << 50) == even
  expect grow(flickering_dish(), :mazes, (1 << 50) + 1) == odd
}

test "a pattern hasn't settled while its food still changes" {
  var cells = List.filled(12, Cell { food: 65_535, dye: 0 })
  cells[each(0..12)].food = 0
  start = Dish { hat: Hat { stitches: 4, rows: 3 }, cells }
  expect grow(start, :spots, 9, lap: 2) == plain.grow(start, :spots, 9)
}

test "shifting the start just shifts what grows" (
  stitches: Stitches,
  rows: Rows,
  steps: Steps,
  pattern: Pattern,
  seed: u64,
  distance: Int,
) {
  start = noisy_dish(Hat { stitches, rows }, seed)
  expect grow(start.shifted(distance), pattern, steps)
    == grow(start, pattern, steps).shifted(distance)
}

test "an even dish follows Gray-Scott's equations, to within rounding" {
  (pattern, f, k) = each((Pattern.spots, 0.048, 0.0665), (Pattern.mazes, 0.060, 0.063))
  (u, v) = (each(0.25, 0.5, 0.875), each(0.0, 0.125, 0.5))
  level = Cell { food: u16(nearest_level(u)), dye: u16(nearest_level(v)) }
  start = Dish { hat: Hat { stitches: 3, rows: 2 }, cells: List.filled(6, level) }
  for cell in grow(start, pattern, 1).cells {
    expect (cell.food - nearest_level(u + 2.0 * (f * (1.0 - u) - u * v * v))).abs() <= 2
    expect (cell.dye - nearest_level(v + 2.0 * (u * v * v - (f + k) * v))).abs() <= 2
  }
}

fn nearest_level(share: F64) -> Int { (share * 65_536.0).round().to_int() else panic("not finite") }

test "dye spreads across the join, and not from the brim to the crown" {
  var cells = List.filled(20, Cell { food: 0, dye: 0 })
  cells[0].dye = 32_768
  grown = grow(Dish { hat: Hat { stitches: 5, rows: 4 }, cells }, :spots, 1)
  expect grown.cells.map(cell => Int(cell.dye > 0))
    == [1, 1, 0, 0, 1, 1, 1, 0, 0, 1, 0, 0, 0, 0, 0, 0, 0, 0, 0, 0]
}
