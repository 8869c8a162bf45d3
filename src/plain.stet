// The plain version, which goes a stitch at a time and says what a seed has to grow into. The tool
// never runs it, and shares no arithmetic with it.
import ./dish { Cell, Dish }
import ./model { Recipe, levels_of }
import ./pattern { Pattern }

pub fn grow(start: Dish, pattern: Pattern, steps: Size) -> Dish {
  claim Recipe { start, pattern }.leads_to(steps, result)

  spec recipe = Recipe { start, pattern }
  var current = start
  for age in 0..steps {
    // A step from the dish so far is the recipe's next step.
    invariant recipe.leads_to(age, current)

    next = step(current, pattern)
    proof model.resumes(recipe, age, current, 1, next)
    current = next
  }

  current
}

// The hat has no seam: shifting the start just shifts what grows.
pub proof fn has_no_seam(start: Dish, pattern: Pattern, steps: Size, distance: Int) {
  claim grow(start.shifted(distance), pattern, steps)
    .is_shift_of(grow(start, pattern, steps), distance)

  moved = start.shifted(distance)
  model.shift_carries_through(
    Recipe { start, pattern },
    Recipe { start: moved, pattern },
    distance,
    steps,
    grow(start, pattern, steps),
    grow(moved, pattern, steps),
  )
}

fn step(before: Dish, pattern: Pattern) -> Dish {
  claim Recipe { start: before, pattern }.leads_to(1, result)

  stitches = before.hat.stitches
  cells = List.filled_by(before.cells.size, at => {
    next_cell(before, at / stitches, at % stitches, pattern)
  })

  Dish { hat: before.hat, cells }
}

fn next_cell(before: Dish, row: Int, stitch: Int, pattern: Pattern) -> Cell {
  require 0 <= row < before.hat.rows
  claim levels_of(result) == Recipe { start: before, pattern }.levels(1, row, stitch)

  spec recipe = Recipe { start: before, pattern }
  proof {
    model.one_step(recipe, 0, row, stitch)
    unfold recipe.sideways(0, row - 1, stitch)
    unfold recipe.sideways(0, row, stitch)
    unfold recipe.sideways(0, row + 1, stitch)
  }

  spec blurred = model.blend(
    recipe.sideways(0, row - 1, stitch),
    recipe.sideways(0, row, stitch),
    recipe.sideways(0, row + 1, stitch),
  )
  food = blur(before, row, stitch, cell => cell.food)
  own_dye = cell_at(before, row, stitch).dye
  dye = (blur(before, row, stitch, cell => cell.dye) + own_dye + 1) / 2
  prove food == blurred.food
  prove own_dye == recipe.levels(0, row, stitch).dye
  prove dye == model.halfway(blurred.dye, own_dye)

  eaten = food * min(2 * (dye * dye / 65_536), 65_535) / 65_536
  Cell {
    food: u16(food - eaten + pattern.feed * (65_535 - food) / 65_536),
    dye: u16(min(dye + eaten - pattern.drain * dye / 65_536, 65_535)),
  }
}

fn blur(before: Dish, row: Int, stitch: Int, chemical: fn(Cell) -> Int) -> Int {
  one_two_one(up => one_two_one(along => chemical(cell_at(before, row + up, stitch + along))))
}

fn one_two_one(level: fn(Int) -> Int) -> Int { ((level(-1) + level(1) + 1) / 2 + level(0) + 1) / 2 }

// The sides are joined, and the top and bottom rows are their own neighbors.
fn cell_at(before: Dish, row: Int, stitch: Int) -> Cell {
  claim every pattern: Pattern {
    levels_of(result) == Recipe { start: before, pattern }.levels(0, row, stitch)
  }

  hat = before.hat
  before.cells[row.clamp(0, hat.rows - 1) * hat.stitches + stitch.floor_mod(hat.stitches)]
}
