import random
import ./dish { Hat }

type Stitches = Int where 1 <= it <= 70
type Rows = Int where 1 <= it <= 5
type Steps = Int where 0 <= it <= 6

// Has any levels at all, including those that no seed leads to.
fn noisy_dish(hat: Hat, seed: u64) -> Dish {
  var rng = random.new(seed), cells = List<Cell>()
  for _ in 0..hat.stitches * hat.rows {
    cells.push(Cell { food: u16(rng.below(65_536)), dye: u16(rng.below(65_536)) })
  }

  Dish { hat, cells }
}

test "shifting the start just shifts what grows" (
  stitches: Stitches,
  rows: Rows,
  steps: Steps,
  pattern: Pattern,
  seed: u64,
  distance: Int,
) {
  start = noisy_dish(Hat { stitches, rows }, seed)
  expect grow(start.shifted(distance), pattern, steps)
    == grow(start, pattern, steps).shifted(distance)
}

test "an even dish follows Gray-Scott's equations, to within rounding" {
  (pattern, f, k) = each((Pattern.spots, 0.030, 0.060), (Pattern.mazes, 0.060, 0.063))
  (u, v) = (each(0.25, 0.5, 0.875), each(0.0, 0.125, 0.5))
  level = Cell { food: u16(nearest_level(u)), dye: u16(nearest_level(v)) }
  start = Dish { hat: Hat { stitches: 3, rows: 2 }, cells: List.filled(6, level) }
  for cell in grow(start, pattern, 1).cells {
    expect (cell.food - nearest_level(u + 2.0 * (f * (1.0 - u) - u * v * v))).abs() <= 2
    expect (cell.dye - nearest_level(v + 2.0 * (u * v * v - (f + k) * v))).abs() <= 2
  }
}

fn nearest_level(share: F64) -> Int { (share * 65_536.0).round().to_int() else panic("not finite") }

test "dye spreads across the join, and not from the brim to the crown" {
  var cells = List.filled(20, Cell { food: 0, dye: 0 })
  cells[0].dye = 32_768
  grown = grow(Dish { hat: Hat { stitches: 5, rows: 4 }, cells }, :spots, 1)
  expect grown.cells.map(cell => Int(cell.dye > 0))
    == [1, 1, 0, 0, 1, 1, 1, 0, 0, 1, 0, 0, 0, 0, 0, 0, 0, 0, 0, 0]
}
