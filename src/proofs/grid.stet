// The terms and lemmas that tie a grid's levels to the model's.
part of grid

// The row has the levels of `hat_row`, turned by a stitch for each step, and is closed.
spec fn is_ring(
  layout: Layout,
  levels: [u16],
  row: Int,
  recipe: Recipe,
  age: Int,
  hat_row: Int,
) -> Bool {
  layout.holds(levels, row, recipe, age, hat_row, age) and layout.is_closed(levels, row)
}

// `base` is the row of the hat that the list's first row stands for.
proof fn keeps_rings(
  layout: Layout,
  before: [u16],
  after: [u16],
  changed: Int,
  recipe: Recipe,
  age: Int,
  base: Int,
) {
  require strips.has_room(layout), layout.only_changes(changed, before, after)
  claim every row: Int {
    if row != changed and is_ring(layout, before, row, recipe, age, base + row) {
      is_ring(layout, after, row, recipe, age, base + row)
    }
  }
}

// Reading a ring from `first` on undoes its turns.
proof fn turns_back(
  layout: Layout,
  levels: [u16],
  row: Int,
  recipe: Recipe,
  age: Size,
  hat_row: Int,
  first: Size,
) {
  require layout.stitches == recipe.start.hat.stitches, first == (-age).floor_mod(layout.stitches)
  require layout.holds(levels, row, recipe, age, hat_row, age)
  claim every stitch in 0..layout.stitches {
    layout.cell(levels, row, turned(stitch, first, layout.stitches))
      == recipe.levels(age, hat_row, stitch)
  } by {
    place = turned(stitch, first, layout.stitches)
    prove wrapped(place + age, layout.stitches) == stitch
  }
}

proof fn repeats(
  layout: Layout,
  levels: [u16],
  row: Int,
  recipe: Recipe,
  a: Int,
  b: Int,
  hat_row: Int,
) {
  require layout.stitches == recipe.start.hat.stitches
  require layout.holds(levels, row, recipe, a, hat_row, 0)
  require layout.holds(levels, row, recipe, b, hat_row, 0)
  claim recipe.has_repeated(hat_row, a, b)
}

// A sweep takes its rows a step further, as long as it only runs out of neighbors where the hat
// does.
proof fn steps_rings(step: Step, after: [u16], recipe: Recipe, age: Int, base: Int) {
  spec (layout, sweep) = (step.layout, step.sweep)

  require sweep.is_valid(), age >= 0
  require step.pattern == recipe.pattern, layout.stitches == recipe.start.hat.stitches
  require 0 <= base + sweep.below, base + sweep.above < recipe.start.hat.rows
  require sweep.below < sweep.bottom or base + sweep.bottom == 0
  require sweep.above > sweep.top or base + sweep.top == recipe.start.hat.rows - 1
  require every row in sweep.below..sweep.above + 1 {
    is_ring(layout, step.before, row, recipe, age, base + row)
  }

  require every row in sweep.bottom..sweep.top + 1 { step.has_reached(after, row, layout.stitches) }

  claim every row in sweep.bottom..sweep.top + 1 {
    is_ring(layout, after, row, recipe, age + 1, base + row)
  } by {
    (under, over) = (max(row - 1, sweep.below), min(row + 1, sweep.above))
    prove every place in 0..layout.stitches {
      step.outcome(row, place) == recipe.levels(age + 1, base + row, place + age + 1)
    } by {
      stitch = place + age + 1
      model.one_step(recipe, age, base + row, stitch)
      blends(layout, step.before, under, recipe, age, base + under, place)
      blends(layout, step.before, row, recipe, age, base + row, place)
      blends(layout, step.before, over, recipe, age, base + over, place)
      model.same_sideways(recipe, age, base + under, stitch, base + row - 1, stitch)
      model.same_sideways(recipe, age, base + over, stitch, base + row + 1, stitch)
    }
  }
}

// A closed ring has each stitch's neighbors beside it, even at the join.
proof fn blends(
  layout: Layout,
  levels: [u16],
  row: Int,
  recipe: Recipe,
  age: Int,
  y: Int,
  place: Int,
) {
  require is_ring(layout, levels, row, recipe, age, y)
  require layout.stitches == recipe.start.hat.stitches, 0 <= place < layout.stitches
  claim layout.sideways(levels, row, place) == recipe.sideways(age, y, place + age + 1)
  claim layout.cell(levels, row, place + 1) == recipe.levels(age, y, place + age + 1)

  stitches = layout.stitches
  model.same_cell(recipe, age, y, stitches + age, y, age)
  model.same_cell(recipe, age, y, stitches + age + 1, y, age + 1)
}
