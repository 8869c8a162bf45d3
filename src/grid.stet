// Gray-Scott reaction and diffusion, on 32 neighboring stitches at a time.
//
// Levels are 16-bit fractions and not floats. So a vector holds twice as many, diffusion needs only
// averages, and every machine grows the same chart. growth.tests has the plain version.
//
// A step works in place, which keeps a typical hat in the processor's first cache. It goes up one
// strip of 32 stitches after another, and stores each result one place before the cell that it
// belongs to, where no later strip reads. So each step turns the ring by a stitch, and reading the
// cells turns it back.
import ./dish { Cell, Count, Dish }
import ./pattern { Pattern }

pub const lanes = 32
const neighbors = 2  // A strip reads this many cells beyond those that it writes.

type Vector = [u16; lanes]

// Each row is a ring of food and then a ring of dye. A ring takes whole vectors, and repeats its
// first two levels after its last, which joins the sides. The padding after those is computed too,
// but never reaches a stitch.
pub type Grid {
  stitches: Count,
  rows: Count,
  levels: List<u16>,
  turn: Size = 0,  // The stitch that each ring now begins with.
}

// Where a strip lies in the levels, as offsets from its food in the grid's first row.
data Strip { first: Size, dye: Size, stride: Size, top: Size }

pub fn Grid.new(start: Dish) -> Grid {
  (stitches, rows) = (start.hat.stitches, start.hat.rows)
  (size, stride) = (ring_size(stitches), row_stride(stitches))
  var levels = List.filled(stride * rows + neighbors, u16(0))
  for row in 0..rows {
    food = stride * row
    for stitch, cell in start.row(row) {
      levels[food + stitch] = cell.food
      levels[food + size + stitch] = cell.dye
    }

    close_ring(edit levels, food, stitches)
    close_ring(edit levels, food + size, stitches)
  }

  Grid { stitches, rows, levels }
}

fn ring_size(stitches: Count) -> Size { (stitches + neighbors).round_up(lanes) }

// Long rows get a spare vector. If they were a power of two apart, a strip's vectors would all
// compete for the same few places in the cache.
fn row_stride(stitches: Count) -> Size {
  size = ring_size(stitches)
  if size < 256 { 2 * size } else { 2 * size + lanes }
}

// Returns the cells row by row, each from stitch 1 on.
pub fn Grid.cells(self) -> List<Cell> {
  (size, stride) = (ring_size(@stitches), row_stride(@stitches))
  var cells = List.filled(@stitches * @rows, Cell { food: 0, dye: 0 })
  for row in 0..@rows {
    var stitch = @turn
    for food in stride * row..stride * row + @stitches {
      cells[row * @stitches + stitch] = Cell { food: @levels[food], dye: @levels[food + size] }
      stitch = if stitch + 1 < @stitches { stitch + 1 } else { 0 }
    }
  }

  cells
}

// Saves the levels in `saved`, from stitch 1 on, and returns whether it held the same ones already.
pub fn Grid.save(self, edit saved: List<u16>) -> Bool {
  (size, stride) = (ring_size(@stitches), row_stride(@stitches))
  var is_same = not saved.is_empty(), at: Size = 0
  saved.grow_to(2 * @stitches * @rows, 0)
  first_stitch = @stitches - @turn
  for row in 0..@rows {
    for ring in [stride * row, stride * row + size] {
      for (from, to) in [(first_stitch, @stitches), (0, first_stitch)] {
        levels = @levels[ring + from..ring + to]
        is_same = is_same and saved[at..at + levels.size] == levels
        saved[at..at + levels.size].copy_from(levels)
        at += levels.size
      }
    }
  }

  is_same
}

pub simd fn Grid.advance(edit self, pattern: Pattern, steps: Size) {
  (stitches, size, stride) = (@stitches, ring_size(@stitches), row_stride(@stitches))
  top = stride * (@rows - 1)
  last_first = (stitches - 1) / lanes * lanes
  edit levels = @levels[..]
  for _ in 0..steps {
    for first in 0..last_first by lanes {
      step_strip(edit levels, Strip { first, dye: size, stride, top }, pattern, none)
    }

    step_strip(edit levels, Strip { first: last_first, dye: size, stride, top }, pattern, stitches)
  }

  @turn = (@turn + steps) % stitches
}

// Steps one strip in every row. Each row is blurred sideways once, before it's overwritten, and
// that blur stays in registers for the three rows that need it. The last strip is given the number
// of stitches, and closes the rings as it goes, which is free while the vector units are busy.
inline fn step_strip(edit levels: [u16], strip: Strip, pattern: Pattern, stitches: Size?) {
  require strip.top + strip.dye + strip.first + lanes + neighbors <= levels.size
  require (stitches else 0) <= strip.first + lanes

  (feed, drain) = (pattern.feed, pattern.drain)
  (food, dye) = (strip.first, strip.first + strip.dye)
  var at: Size = 0
  var food_here = blur_sideways(levels, food), dye_here = blur_sideways(levels, dye)

  // The bottom and top rows are their own neighbors, so nothing flows out of the chart.
  var food_below = food_here, dye_below = dye_here
  loop {
    invariant at <= strip.top

    above = min(at + strip.stride, strip.top)
    food_above = blur_sideways(levels, food + above)
    dye_above = blur_sideways(levels, dye + above)

    // The dye only goes halfway to its blur, so it spreads half as fast as the food.
    spread_food = blur(food_below, food_here, food_above)
    spread_dye = mean(blur(dye_below, dye_here, dye_above), load(levels, dye + at + 1))
    (new_food, new_dye) = react(spread_food, spread_dye, feed, drain)
    for k in 0..lanes { levels[food + at + k] = new_food[k] }
    for k in 0..lanes { levels[dye + at + k] = new_dye[k] }
    if stitches is some(count) {
      close_ring(edit levels, at, count)
      close_ring(edit levels, at + strip.dye, count)
    }

    if at == strip.top { break }

    (food_below, food_here) = (food_here, food_above)
    (dye_below, dye_here) = (dye_here, dye_above)
    at = above
  }
}

// The levels are copied one by one, so that a ring of one stitch is repeated twice.
inline fn close_ring(edit levels: [u16], ring: Size, stitches: Size) {
  require ring + stitches + neighbors <= levels.size

  levels[ring + stitches] = levels[ring]
  levels[ring + stitches + 1] = levels[ring + 1]
}

// Gray-Scott's reaction over two units of time: 2uv² of the food turns to dye, the food is topped
// up, and the dye drains. The sums saturate because a cell can't eat more food than it has, or be
// more than full of dye.
inline fn react(food: Vector, dye: Vector, feed: u16, drain: u16) -> (Vector, Vector) {
  var new_food = [u16(0); lanes], new_dye = [u16(0); lanes]
  for k in 0..lanes {
    square = share(dye[k], dye[k])
    eaten = share(food[k], square.saturating_add(square))
    new_food[k] = food[k] - eaten + share(65_535 - food[k], feed)
    new_dye[k] = (dye[k] - share(dye[k], drain)).saturating_add(eaten)
  }

  (new_food, new_dye)
}

// Returns `fraction` 65,536ths of `whole`.
inline fn share(whole: u16, fraction: u16) -> u16 {
  claim result <= whole

  u16((u32(whole) * u32(fraction)) >> 16)
}

// Lane k has the blur around the cell at `at + k + 1`.
inline fn blur_sideways(levels: [u16], at: Size) -> Vector {
  require at + lanes + neighbors <= levels.size

  blur(load(levels, at), load(levels, at + 1), load(levels, at + 2))
}

// Weighs the three by 1, 2 and 1.
inline fn blur(before: Vector, middle: Vector, after: Vector) -> Vector {
  mean(mean(before, after), middle)
}

// This is one instruction only while it has a loop to itself.
inline fn mean(a: Vector, b: Vector) -> Vector {
  var means = [u16(0); lanes]
  for k in 0..lanes { means[k] = u16((u32(a[k]) + u32(b[k]) + 1) >> 1) }
  means
}

inline fn load(levels: [u16], at: Size) -> Vector {
  require at + lanes <= levels.size

  var vector = [u16(0); lanes]
  for k in 0..lanes { vector[k] = levels[at + k] }
  vector
}
