// What a pattern grows into, for the proofs. The plain version and the fast one are both proved to
// give these levels, so neither proof has to mention the other.
import ./dish { Cell, Dish, moves_together, wrapped }
import ./pattern { Pattern }

// Everything that decides what grows.
pub spec data Recipe { start: Dish, pattern: Pattern }

pub spec data Levels { food: Int, dye: Int }

pub spec fn levels_of(cell: Cell) -> Levels { Levels { food: cell.food, dye: cell.dye } }

// A cell's levels after `age` steps. Stitches go on around the hat, and a row that's off the chart
// stands for the nearest one that's on it.
pub spec fn Recipe.levels(self, age: Int, row: Int, stitch: Int) -> Levels {
  opaque

  decreases (age, 0)

  (y, x) = (@nearest_row(row), @around(stitch))
  if age <= 0 { return levels_of(@start.cell(y, x)) }

  before = age - 1
  blurred = blend(@sideways(before, y - 1, x), @sideways(before, y, x), @sideways(before, y + 1, x))
  reacted(@pattern, blurred, @levels(before, y, x).dye)
}

// A cell's levels, blended with those on either side of it.
pub spec fn Recipe.sideways(self, age: Int, row: Int, stitch: Int) -> Levels {
  opaque

  decreases (age, 1)

  blend(@levels(age, row, stitch - 1), @levels(age, row, stitch), @levels(age, row, stitch + 1))
}

pub spec fn Recipe.nearest_row(self, row: Int) -> Int { max(0, min(row, @start.hat.rows - 1)) }

pub spec fn Recipe.around(self, stitch: Int) -> Int { wrapped(stitch, @start.hat.stitches) }

pub spec fn blend(before: Levels, middle: Levels, after: Levels) -> Levels {
  Levels {
    food: halfway(halfway(before.food, after.food), middle.food),
    dye: halfway(halfway(before.dye, after.dye), middle.dye),
  }
}

pub spec fn halfway(a: Int, b: Int) -> Int { (a + b + 1) / 2 }

pub spec fn reacted(pattern: Pattern, blurred: Levels, own_dye: Int) -> Levels {
  reaction(pattern, blurred.food, halfway(blurred.dye, own_dye))
}

pub spec fn reaction(pattern: Pattern, food: Int, dye: Int) -> Levels {
  opaque

  eaten = food * min(2 * (dye * dye / 65_536), 65_535) / 65_536
  Levels {
    food: food - eaten + pattern.feed * (65_535 - food) / 65_536,
    dye: min(dye + eaten - pattern.drain * dye / 65_536, 65_535),
  }
}

// The dish is the whole hat after `age` steps.
pub spec fn Recipe.leads_to(self, age: Int, grown: Dish) -> Bool {
  grown.hat == @start.hat and every row in 0..grown.hat.rows {
    every stitch in 0..grown.hat.stitches {
      levels_of(grown.cell(row, stitch)) == @levels(age, row, stitch)
    }
  }
}

// The dish has one of the hat's rows as it is after `age` steps.
pub spec fn Recipe.has_row(self, age: Int, grown: Dish, row: Int) -> Bool {
  opaque

  0 <= row < grown.hat.rows and every stitch in 0..grown.hat.stitches {
    levels_of(grown.cell(row, stitch)) == @levels(age, row, stitch)
  }
}

pub spec fn Recipe.has_repeated(self, row: Int, from: Int, to: Int) -> Bool {
  opaque

  every stitch in 0..@start.hat.stitches { @levels(from, row, stitch) == @levels(to, row, stitch) }
}

// Two names for one cell have the same levels.
pub proof fn same_cell(recipe: Recipe, age: Int, row: Int, stitch: Int, y: Int, x: Int) {
  require recipe.nearest_row(row) == recipe.nearest_row(y),
    recipe.around(stitch) == recipe.around(x)
  claim recipe.levels(age, row, stitch) == recipe.levels(age, y, x)
}

pub proof fn same_sideways(recipe: Recipe, age: Int, row: Int, stitch: Int, y: Int, x: Int) {
  require recipe.nearest_row(row) == recipe.nearest_row(y),
    recipe.around(stitch) == recipe.around(x)
  claim recipe.sideways(age, row, stitch) == recipe.sideways(age, y, x)

  moves_together(stitch, x, -1, recipe.start.hat.stitches)
  moves_together(stitch, x, 1, recipe.start.hat.stitches)
}

// A step can be worked out from any name for a stitch, however far around the hat that has gone.
pub proof fn one_step(recipe: Recipe, age: Int, row: Int, stitch: Int) {
  require age >= 0, 0 <= row < recipe.start.hat.rows
  claim recipe.levels(age + 1, row, stitch) == reacted(
    recipe.pattern,
    blend(
      recipe.sideways(age, row - 1, stitch),
      recipe.sideways(age, row, stitch),
      recipe.sideways(age, row + 1, stitch),
    ),
    recipe.levels(age, row, stitch).dye,
  )

  x = recipe.around(stitch)
  unfold recipe.levels(age + 1, row, stitch)
  same_sideways(recipe, age, row - 1, stitch, row - 1, x)
  same_sideways(recipe, age, row, stitch, row, x)
  same_sideways(recipe, age, row + 1, stitch, row + 1, x)
}

// The later steps of `recipe` go as those of `other` do, a distance around the hat.
pub spec fn is_in_step(
  recipe: Recipe,
  age: Int,
  other: Recipe,
  other_age: Int,
  distance: Int,
) -> Bool {
  recipe.start.hat == other.start.hat
    and recipe.pattern == other.pattern
    and age >= 0
    and other_age >= 0
    and every row in 0..recipe.start.hat.rows {
      every stitch in 0..recipe.start.hat.stitches {
        recipe.levels(age, row, stitch) == other.levels(other_age, row, stitch + distance)
      }
    }
}

// A step depends only on the levels before it, and treats all stitches alike. That's why a shift
// carries through, a repeat goes on repeating, and growth can be stopped and started again.
pub proof fn stays_in_step(
  recipe: Recipe,
  age: Int,
  other: Recipe,
  other_age: Int,
  distance: Int,
  steps: Int,
) {
  require is_in_step(recipe, age, other, other_age, distance), steps >= 0
  decreases steps
  claim is_in_step(recipe, age + steps, other, other_age + steps, distance)

  if steps > 0 {
    stays_in_step(recipe, age, other, other_age, distance, steps - 1)
    (a, b) = (age + steps - 1, other_age + steps - 1)
    prove every row in 0..recipe.start.hat.rows {
      every stitch in 0..recipe.start.hat.stitches {
        recipe.levels(a + 1, row, stitch) == other.levels(b + 1, row, stitch + distance)
      }
    } by {
      one_step(other, b, row, stitch + distance)
      sideways_in_step(recipe, a, other, b, distance, row - 1, stitch)
      sideways_in_step(recipe, a, other, b, distance, row, stitch)
      sideways_in_step(recipe, a, other, b, distance, row + 1, stitch)
    }
  }
}

proof fn sideways_in_step(
  recipe: Recipe,
  a: Int,
  other: Recipe,
  b: Int,
  distance: Int,
  y: Int,
  x: Int,
) {
  require is_in_step(recipe, a, other, b, distance)
  claim recipe.sideways(a, y, x) == other.sideways(b, y, x + distance)

  cell_in_step(recipe, a, other, b, distance, y, x - 1)
  cell_in_step(recipe, a, other, b, distance, y, x)
  cell_in_step(recipe, a, other, b, distance, y, x + 1)
}

proof fn cell_in_step(
  recipe: Recipe,
  a: Int,
  other: Recipe,
  b: Int,
  distance: Int,
  y: Int,
  x: Int,
) {
  require is_in_step(recipe, a, other, b, distance)
  claim recipe.levels(a, y, x) == other.levels(b, y, x + distance)

  (row, stitch) = (recipe.nearest_row(y), recipe.around(x))
  same_cell(recipe, a, y, x, row, stitch)
  moves_together(x, stitch, distance, recipe.start.hat.stitches)
}

// Growth can be stopped at any age, and started again from the dish that it has reached.
pub proof fn resumes(recipe: Recipe, age: Int, middle: Dish, steps: Int, end: Dish) {
  require age >= 0, steps >= 0, recipe.leads_to(age, middle)
  require Recipe { start: middle, pattern: recipe.pattern }.leads_to(steps, end)
  claim recipe.leads_to(age + steps, end)

  leaves(recipe, age, middle, steps)
}

// Growing the dish for `left` more steps gives the hat as it is at the age `goal`.
pub spec fn Recipe.is_on_course(self, goal: Int, grown: Dish, left: Int) -> Bool {
  is_in_step(self, goal, Recipe { start: grown, pattern: @pattern }, left, 0)
}

pub proof fn leaves(recipe: Recipe, age: Int, grown: Dish, left: Int) {
  require age >= 0, left >= 0, recipe.leads_to(age, grown)
  claim recipe.is_on_course(age + left, grown, left)

  rest = Recipe { start: grown, pattern: recipe.pattern }
  stays_in_step(recipe, age, rest, 0, 0, left)
}

pub proof fn starts_there(recipe: Recipe) { claim recipe.leads_to(0, recipe.start) }

pub proof fn shift_carries_through(
  recipe: Recipe,
  other: Recipe,
  distance: Int,
  age: Int,
  a: Dish,
  b: Dish,
) {
  require other.start.is_shift_of(recipe.start, distance), other.pattern == recipe.pattern
  require age >= 0, recipe.leads_to(age, a), other.leads_to(age, b)
  claim b.is_shift_of(a, distance)

  stays_in_step(recipe, 0, other, 0, distance, age)
}

// Once every row has repeated, any number of whole periods can be left out.
pub proof fn skips_periods(
  recipe: Recipe,
  from: Int,
  to: Int,
  age: Int,
  skipped: Int,
  grown: Dish,
) {
  require 0 <= from < to, from <= age, skipped >= 0, skipped % (to - from) == 0
  require every row in 0..recipe.start.hat.rows { recipe.has_repeated(row, from, to) }
  require recipe.leads_to(age, grown)
  decreases skipped
  claim recipe.leads_to(age + skipped, grown)

  period = to - from
  if skipped > 0 {
    skips_periods(recipe, from, to, age, skipped - period, grown)
    stays_in_step(recipe, from, recipe, to, 0, age + skipped - to)
  }
}

// Only one dish has the model's levels.
pub proof fn only_one_dish(recipe: Recipe, age: Int, a: Dish, b: Dish) {
  require recipe.leads_to(age, a), recipe.leads_to(age, b)
  claim a == b

  stitches = a.hat.stitches
  prove every at in 0..a.cells.size { a.cells[at] == b.cells[at] } by {
    prove a.cell(at / stitches, at % stitches) == b.cell(at / stitches, at % stitches)
  }
}
