// Gray-Scott reaction and diffusion, on 32 neighboring stitches at a time.
//
// Levels are 16-bit fractions and not floats. So a vector holds twice as many, diffusion needs only
// averages, and every machine grows the same chart. growth.tests has the plain version.
//
// A step works in place, which keeps a typical hat in the processor's first cache. It goes up one
// strip of 32 stitches after another, and stores each result one place before the cell that it
// belongs to, where no later strip reads. So each step turns the ring by a stitch, and `grow` turns
// it back at the end.
import ./dish { Cell, Dish, Hat }
import ./pattern { Pattern }

const lanes = 32
const neighbors = 2  // A strip reads this many cells beyond those that it writes.

type Vector = [u16; lanes]

pub fn grow(start: Dish, pattern: Pattern, steps: Size) -> Dish {
  hat = start.hat
  var food = padded(start, cell => cell.food), dye = padded(start, cell => cell.dye)
  for _ in 0..steps {
    close_rings(edit food, hat)
    close_rings(edit dye, hat)
    for first in 0..hat.stitches by lanes {
      step_strip(edit food[first..], edit dye[first..], row_stride(hat), pattern)
    }
  }

  unpadded(food, dye, hat).shifted(steps)
}

// A padded row is whole strips, and a spare vector for the last strip's neighbors. The padding past
// what `close_rings` fills is computed too, but never reaches a stitch.
fn row_stride(hat: Hat) -> Size { hat.stitches.round_up(lanes) + lanes }

fn padded(start: Dish, chemical: fn(Cell) -> u16) -> List<u16> {
  stride = row_stride(start.hat)
  var levels = List.filled(stride * start.hat.rows, u16(0))
  for row in 0..start.hat.rows {
    for stitch, cell in start.row(row) { levels[row * stride + stitch] = chemical(cell) }
  }

  levels
}

fn unpadded(food: [u16], dye: [u16], hat: Hat) -> Dish {
  cells = List.filled_by(hat.stitches * hat.rows, index => {
    at = index / hat.stitches * row_stride(hat) + index % hat.stitches
    Cell { food: food[at], dye: dye[at] }
  })

  Dish { hat, cells }
}

// Repeats each row's first cells after its last, which joins the sides. They're copied one by one,
// so that a row of one stitch is repeated twice.
fn close_rings(edit levels: [u16], hat: Hat) {
  for row_start in 0..levels.size by row_stride(hat) {
    for at in row_start..row_start + neighbors { levels[at + hat.stitches] = levels[at] }
  }
}

// Steps the strip that the slices begin with, in every row. Each row is blurred sideways once,
// before it's overwritten, and that blur stays in registers for the three rows that need it.
simd fn step_strip(edit food: [u16], edit dye: [u16], stride: Size, pattern: Pattern) {
  require food.size == dye.size, food.size >= lanes + neighbors, stride >= lanes + neighbors

  (feed, drain) = (pattern.feed, pattern.drain)
  last = food.size - lanes - neighbors
  var at: Size = 0
  var food_here = blur_sideways(food, at), dye_here = blur_sideways(dye, at)

  // The bottom and top rows are their own neighbors, so nothing flows out of the chart.
  var food_below = food_here, dye_below = dye_here
  loop {
    above = if at + stride <= last { at + stride } else { at }
    food_above = blur_sideways(food, above)
    dye_above = blur_sideways(dye, above)

    // The dye only goes halfway to its blur, so it spreads half as fast as the food.
    spread_food = blur(food_below, food_here, food_above)
    spread_dye = mean(blur(dye_below, dye_here, dye_above), load(dye, at + 1))
    (new_food, new_dye) = react(spread_food, spread_dye, feed, drain)
    for k in 0..lanes { food[at + k] = new_food[k] }
    for k in 0..lanes { dye[at + k] = new_dye[k] }
    if above == at { break }

    (food_below, food_here) = (food_here, food_above)
    (dye_below, dye_here) = (dye_here, dye_above)
    at = above
  }
}

// Gray-Scott's reaction over two units of time: 2uv² of the food turns to dye, the food is topped
// up, and the dye drains. The sums saturate because a cell can't eat more food than it has, or be
// more than full of dye.
inline fn react(food: Vector, dye: Vector, feed: u16, drain: u16) -> (Vector, Vector) {
  var new_food = [u16(0); lanes], new_dye = [u16(0); lanes]
  for k in 0..lanes {
    square = share(dye[k], dye[k])
    eaten = share(food[k], square.saturating_add(square))
    new_food[k] = food[k] - eaten + share(65_535 - food[k], feed)
    new_dye[k] = (dye[k] - share(dye[k], drain)).saturating_add(eaten)
  }

  (new_food, new_dye)
}

// Returns `fraction` 65,536ths of `whole`.
inline fn share(whole: u16, fraction: u16) -> u16 {
  claim result <= whole

  u16((u32(whole) * u32(fraction)) >> 16)
}

// Lane k has the blur around the cell at `at + k + 1`.
inline fn blur_sideways(levels: [u16], at: Size) -> Vector {
  require at + lanes + neighbors <= levels.size

  blur(load(levels, at), load(levels, at + 1), load(levels, at + 2))
}

// Weighs the three by 1, 2 and 1.
inline fn blur(before: Vector, middle: Vector, after: Vector) -> Vector {
  mean(mean(before, after), middle)
}

// This is one instruction only while it has a loop to itself.
inline fn mean(a: Vector, b: Vector) -> Vector {
  var means = [u16(0); lanes]
  for k in 0..lanes { means[k] = u16((u32(a[k]) + u32(b[k]) + 1) >> 1) }
  means
}

inline fn load(levels: [u16], at: Size) -> Vector {
  require at + lanes <= levels.size

  var vector = [u16(0); lanes]
  for k in 0..lanes { vector[k] = levels[at + k] }
  vector
}
