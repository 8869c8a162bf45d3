// Gray-Scott reaction and diffusion, in whole numbers so that every machine grows the same chart.
import ./dish { Cell, Dish }
import ./pattern { Pattern }

pub fn grow(start: Dish, pattern: Pattern, steps: Size) -> Dish {
  var current = start
  for _ in 0..steps {
    cells = List.filled_by(current.cells.size, at => {
      plain_next_cell(current, at / start.hat.stitches, at % start.hat.stitches, pattern)
    })

    current = Dish { hat: start.hat, cells }
  }

  current
}

fn plain_next_cell(before: Dish, row: Int, stitch: Int, pattern: Pattern) -> Cell {
  food = plain_blur(before, row, stitch, cell => cell.food)
  own_dye = plain_cell(before, row, stitch).dye
  dye = (plain_blur(before, row, stitch, cell => cell.dye) + own_dye + 1) / 2

  eaten = food * min(2 * (dye * dye / 65_536), 65_535) / 65_536
  Cell {
    food: u16(food - eaten + pattern.feed * (65_535 - food) / 65_536),
    dye: u16(min(dye + eaten - pattern.drain * dye / 65_536, 65_535)),
  }
}

fn plain_blur(before: Dish, row: Int, stitch: Int, chemical: fn(Cell) -> Int) -> Int {
  plain_one_two_one(up => plain_one_two_one(along => {
    chemical(plain_cell(before, row + up, stitch + along))
  }))
}

fn plain_one_two_one(level: fn(Int) -> Int) -> Int {
  ((level(-1) + level(1) + 1) / 2 + level(0) + 1) / 2
}

// The sides are joined, and the top and bottom rows are their own neighbors.
fn plain_cell(before: Dish, row: Int, stitch: Int) -> Cell {
  hat = before.hat
  before.cells[row.clamp(0, hat.rows - 1) * hat.stitches + stitch.floor_mod(hat.stitches)]
}
