// A band of rows, laid out for the vector code. Each step turns its rings by a stitch, and reading
// the cells turns them back.
part parcels, proofs/grid

import ./dish { Cell, Count, Dish, turned, wrapped }
import ./layout { Layout }
import ./model { Recipe }
import ./pattern { Pattern }
import ./strips { Step, Sweep, close_ring, lanes, load, neighbors, store }

// A band of a hat's rows, which may have a margin below and above. A margin is a copy of the next
// band's nearest rows, and lets this one take a step for each of them before it needs a new copy.
//
// Each row is a ring of food and then a ring of dye. A ring takes whole vectors, and repeats its
// first two levels after its last, which joins the sides. The padding after those is computed too,
// but never reaches a stitch.
pub type Grid {
  pattern: Pattern,
  pub readonly first_row: Size,  // where its own rows begin in the hat
  below: Size,                   // rows of margin
  pub readonly own: Count,
  above: Size,
  pub readonly age: Size = 0,  // the steps that it has taken
  layout: Layout,
  levels: List<u16>,
  lowest_fresh: Size,  // A margin's rows are stale from each step until they're copied again.
  end_of_fresh: Size,
  pub readonly repeat: Repeat? = none,  // the latest lap, if it left the own rows as they were
  lap_ago: List<u16> = [],              // the own rows as that lap ended, from stitch 1 on
  lap_end: Size = 0,
  pub readonly origin: ProofOnly<Recipe?>,  // none once it's been given another recipe's rows
}
  claim strips.has_room(@layout), @lap_end <= @age
  claim @lowest_fresh <= @below, @below + @own <= @end_of_fresh <= @below + @own + @above
  claim if @origin is some(recipe) {
    recipe.pattern == @pattern
      and recipe.start.hat.stitches == @layout.stitches
      and if @below == 0 { @first_row == 0 } else { @below <= @first_row }
      and if @above == 0 {
        @first_row + @own == recipe.start.hat.rows
      } else {
        @first_row + @own + @above <= recipe.start.hat.rows
      }
  }
  // Each fresh row has the plain version's levels.
  claim if @origin is some(recipe) {
    every row in @lowest_fresh..@end_of_fresh {
      is_ring(@layout, @levels, row, recipe, @age, @first_row - @below + row)
    }
  }
  claim @lap_ago.is_empty() or @lap_ago.size == 2 * @layout.stitches * @own
  claim if @origin is some(recipe) and not @lap_ago.is_empty() {
    every row in 0..@own {
      snug(@layout.stitches).holds(@lap_ago, row, recipe, @lap_end, @first_row + row, 0)
    }
  }
  claim if @repeat is some(repeat) { repeat.to == @lap_end }
  claim if @repeat is some(repeat) and @origin is some(recipe) {
    every row in @first_row..@first_row + @own { recipe.has_repeated(row, repeat.from, repeat.to) }
  }

pub type Side = below | above

// Two ages at which some rows had the same levels.
pub data Repeat { from: Size, to: Size } where from < to

// Takes the rows `from..to`, and a margin on each side where the hat goes on.
pub fn Grid.new(start: Dish, pattern: Pattern, from: Size, to: Size, margin: Size) -> Grid {
  require from < to <= start.hat.rows
  require from == 0 or 0 < margin <= from, to == start.hat.rows or 0 < margin <= start.hat.rows - to
  claim result.origin == Recipe { start, pattern }, result.age == 0
  claim result.first_row == from, result.own == to - from

  spec recipe = Recipe { start, pattern }
  proof model.starts_there(recipe)
  below = if from > 0 { margin } else { 0 }
  above = if to < start.hat.rows { margin } else { 0 }
  (own, layout) = (to - from, padded(start.hat.stitches))
  var levels = List.filled(layout.stride * (below + own + above) + neighbors, u16(0))
  for row in below..below + own {
    spec before = levels
    write_ring(edit levels, layout, row, start.row(from - below + row))
    proof keeps_rings(layout, before, levels, row, recipe, 0, from - below)
    prove is_ring(layout, levels, row, recipe, 0, from - below + row)
  }

  Grid {
    pattern,
    first_row: from,
    below,
    own,
    above,
    layout,
    levels,
    lowest_fresh: below,
    end_of_fresh: below + own,
    origin: proof_only(recipe),
  }
}

fn write_ring(edit levels: [u16], layout: Layout, row: Size, cells: [Cell]) {
  proved require strips.has_room(layout), cells.size == layout.stitches
  claim layout.only_changes(row, old levels, levels), layout.is_closed(levels, row)
  claim every place in 0..cells.size {
    layout.cell(levels, row, place) == model.levels_of(cells[place])
  }

  (food, dye) = (layout.stride * row, layout.stride * row + layout.dye)
  for stitch, cell in cells {
    levels[food + stitch] = cell.food
    levels[dye + stitch] = cell.dye
  }

  close_row(edit levels, layout, row)
}

// Long rows get a spare vector. If they were a power of two apart, a strip's vectors would all
// compete for the same few places in the cache.
fn padded(stitches: Count) -> Layout {
  claim result.stitches == stitches, strips.has_room(result)

  size = (stitches + neighbors).round_up(lanes)
  Layout { stitches, dye: size, stride: if size < 256 { 2 * size } else { 2 * size + lanes } }
}

fn snug(stitches: Count) -> Layout { Layout { stitches, dye: stitches, stride: 2 * stitches } }

// Writes the band's own rows in their places in the dish.
pub fn Grid.write_cells(self, edit grown: Dish) {
  require grown.hat.stitches == @layout.stitches, @first_row + @own <= grown.hat.rows
  claim grown.hat == old grown.hat
  claim every at in 0..@first_row * grown.hat.stitches { grown.cells[at] == (old grown).cells[at] }
  claim if @origin is some(recipe) {
    every row in @first_row..@first_row + @own { recipe.has_row(@age, grown, row) }
  }

  stitches = @layout.stitches
  for row in @first_row..@first_row + @own {
    @read_ring(row - @first_row + @below, edit grown.cells.chunk(row, stitches))
  }
}

fn Grid.read_ring(self, row: Size, edit cells: [Cell]) {
  proved require @below <= row < @below + @own, cells.size == @layout.stitches
  claim if @origin is some(recipe) {
    every stitch in 0..cells.size {
      model.levels_of(cells[stitch]) == recipe.levels(@age, @first_row - @below + row, stitch)
    }
  }

  first = (-@age).floor_mod(@layout.stitches)
  (food, dye) = (@layout.stride * row, @layout.stride * row + @layout.dye)
  cut = cells.size - first
  pair_up(@levels[food + first..], @levels[dye + first..], edit cells[..cut])
  pair_up(@levels[food..], @levels[dye..], edit cells[cut..])

  proof if @origin is some(recipe) {
    turns_back(@layout, @levels, row, recipe, @age, @first_row - @below + row, first)
  }
}

fn pair_up(food: [u16], dye: [u16], edit cells: [Cell]) {
  require cells.size <= food.size, cells.size <= dye.size
  claim every at in 0..cells.size { cells[at] == Cell { food: food[at], dye: dye[at] } }

  for at in 0..cells.size { cells[at] = Cell { food: food[at], dye: dye[at] } }
}

// Notes whether the band's own rows are as they were at the end of the lap before.
pub fn Grid.end_lap(edit self) {
  require @age > @lap_end
  claim @is_same_band(old self), @age == old @age, @origin == old @origin

  (layout, saved) = (@layout, snug(@layout.stitches))
  first = (-@age).floor_mod(layout.stitches)
  var is_same = not @lap_ago.is_empty()
  @lap_ago.grow_to(saved.stride * @own, 0)
  for row in 0..@own {
    invariant if is_same { @lap_ago == old @lap_ago and not @lap_ago.is_empty() }
    invariant if @origin is some(recipe) {
      every done in 0..row {
        saved.holds(@lap_ago, done, recipe, @age, @first_row + done, 0)
      }
    }

    is_row_same = save_row(@levels, layout, @below + row, first, edit @lap_ago, row)
    is_same = is_same and is_row_same
    proof if @origin is some(recipe) {
      turns_back(layout, @levels, @below + row, recipe, @age, @first_row + row, first)
    }
  }

  proof if is_same and @origin is some(recipe) {
    prove every row in @first_row..@first_row + @own {
      recipe.has_repeated(row, @lap_end, @age)
    } by {
      repeats(saved, @lap_ago, row - @first_row, recipe, @lap_end, @age, row)
    }
  }

  @repeat = if is_same { Repeat { from: @lap_end, to: @age } } else { none }
  @lap_end = @age
}

// Copies a row from stitch 1 on, and returns whether `saved` held it already.
fn save_row(
  levels: [u16],
  layout: Layout,
  row: Size,
  first: Size,
  edit saved: [u16],
  saved_row: Size,
) -> Bool {
  require first < layout.stitches
  claim snug(layout.stitches).only_changes(saved_row, old saved, saved)
  claim if result { saved == old saved }
  claim every stitch in 0..layout.stitches {
    snug(layout.stitches).cell(saved, saved_row, stitch)
      == layout.cell(levels, row, turned(stitch, first, layout.stitches))
  }

  (stitches, from, to) = (layout.stitches, layout.stride * row, 2 * layout.stitches * saved_row)
  is_food_same = save_ring(levels, from, stitches, first, edit saved, to)
  is_dye_same = save_ring(levels, from + layout.dye, stitches, first, edit saved, to + stitches)
  is_food_same and is_dye_same
}

fn save_ring(
  levels: [u16],
  from: Size,
  stitches: Size,
  first: Size,
  edit saved: [u16],
  to: Size,
) -> Bool {
  require first < stitches, from + stitches <= levels.size, to + stitches <= saved.size
  claim if result { saved == old saved }
  claim every at in 0..saved.size {
    saved[at]
      == if to <= at < to + stitches {
        levels[from + turned(at - to, first, stitches)]
      } else {
        (old saved)[at]
      }
  }

  (head, tail) = (levels[from + first..from + stitches], levels[from..from + first])
  (middle, end) = (to + head.size, to + stitches)
  is_same = saved[to..middle] == head and saved[middle..end] == tail
  saved[to..middle].copy_from(head)
  saved[middle..end].copy_from(tail)
  is_same
}

pub spec fn Grid.is_same_band(self, other: Grid) -> Bool {
  @first_row == other.first_row and @own == other.own
}

inline fn close_row(edit levels: [u16], layout: Layout, row: Size) {
  proved require strips.has_room(layout)
  claim layout.only_changes(row, old levels, levels), layout.is_closed(levels, row)
  claim every place in 0..layout.stitches {
    layout.cell(levels, row, place) == layout.cell(old levels, row, place)
  }

  close_ring(edit levels, layout.stride * row, layout.stitches)
  close_ring(edit levels, layout.stride * row + layout.dye, layout.stitches)
}

// Each step leaves out one more row of each margin, as only the band's own rows matter at the end.
pub simd fn Grid.advance(edit self, steps: Size) {
  require @below == 0 or steps <= @below, @above == 0 or steps <= @above
  require @lowest_fresh == 0, @end_of_fresh == @below + @own + @above
  claim @is_same_band(old self), @age == old @age + steps, @origin == old @origin
  claim @repeat == old @repeat

  (layout, pattern) = (@layout, @pattern)
  (lowest, highest, last_row) = (@below, @below + @own - 1, @below + @own + @above - 1)
  spec (origin, end_age, base) = (@origin, @age + steps, @first_row - @below)
  edit levels = @levels[..]
  for steps_left in reverse 0..steps {
    // The rows that are right reach as far into each margin as there are steps to take.
    invariant if origin is some(recipe) {
      every row in max(lowest - steps_left, 0)..min(highest + steps_left, last_row) + 1 {
        is_ring(layout, levels, row, recipe, end_age - steps_left, base + row)
      }
    }

    (bottom, top) = (max(lowest - steps_left, 0), min(highest + steps_left, last_row))

    // The hat's bottom and top rows are their own neighbors, so nothing flows out of the chart.
    sweep = Sweep { below: max(bottom - 1, 0), bottom, top, above: min(top + 1, last_row) }
    spec step = Step { layout, sweep, pattern, before: levels }
    strips.step(edit levels, layout, sweep, pattern)
    proof if origin is some(recipe) {
      steps_rings(step, levels, recipe, end_age - steps_left - 1, base)
    }
  }

  @age += steps
  (@lowest_fresh, @end_of_fresh) = (lowest, highest + 1)
}
