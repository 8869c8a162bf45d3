// Gray-Scott reaction and diffusion, on 32 neighboring stitches at a time.
//
// Levels are 16-bit fractions and not floats. So a vector holds twice as many, diffusion needs only
// averages, and every machine grows the same chart. growth.tests has the plain version.
//
// A step works in place, which keeps a typical hat in the processor's first cache. It goes up one
// strip of 32 stitches after another, and stores each result one place before the cell that it
// belongs to, where no later strip reads. So each step turns the ring by a stitch, and reading the
// cells turns it back.
import ./dish { Cell, Count, Dish }
import ./pattern { Pattern }

pub const lanes = 32
const neighbors = 2  // A strip reads this many cells beyond those that it writes.

type Vector = [u16; lanes]

// A band of a hat's rows, which may have a margin below and above. A margin is a copy of the next
// band's nearest rows, and lets this one take a step for each of them before it needs a new copy.
//
// Each row is a ring of food and then a ring of dye. A ring takes whole vectors, and repeats its
// first two levels after its last, which joins the sides. The padding after those is computed too,
// but never reaches a stitch.
pub type Grid {
  stitches: Count,
  below: Size,  // rows of margin
  own: Size,
  above: Size,
  levels: List<u16>,
}

pub type Side = below | above

// Which levels a step changes. Each is the offset of a row, apart from `dye`, which is where a
// row's dye begins in it.
data Sweep { below: Size, bottom: Size, top: Size, above: Size, stride: Size, dye: Size }

// Takes the rows `from..to`, and a margin on each side where the hat goes on.
pub fn Grid.new(start: Dish, from: Size, to: Size, margin: Size) -> Grid {
  stitches = start.hat.stitches
  below = if from > 0 { margin } else { 0 }
  above = if to < start.hat.rows { margin } else { 0 }
  (size, stride) = (ring_size(stitches), row_stride(stitches))
  var levels = List.filled(stride * (below + to - from + above) + neighbors, u16(0))
  for row in from..to {
    food = stride * (below + row - from)
    for stitch, cell in start.row(row) {
      levels[food + stitch] = cell.food
      levels[food + size + stitch] = cell.dye
    }

    close_ring(edit levels, food, stitches)
    close_ring(edit levels, food + size, stitches)
  }

  Grid { stitches, below, own: to - from, above, levels }
}

fn ring_size(stitches: Count) -> Size { (stitches + neighbors).round_up(lanes) }

// Long rows get a spare vector. If they were a power of two apart, a strip's vectors would all
// compete for the same few places in the cache.
fn row_stride(stitches: Count) -> Size {
  size = ring_size(stitches)
  if size < 256 { 2 * size } else { 2 * size + lanes }
}

// Writes the band's own rows at the start of `cells`. `age` is the number of steps that it has
// taken.
pub fn Grid.write_cells(self, age: Size, edit cells: [Cell]) {
  (size, stride) = (ring_size(@stitches), row_stride(@stitches))
  first = (-age).floor_mod(@stitches)
  var written: Size = 0
  for row in @below..@below + @own {
    food = stride * row
    for (from, to) in [(first, @stitches), (0, first)] {
      for at in food + from..food + to {
        cells[written] = Cell { food: @levels[at], dye: @levels[at + size] }
        written += 1
      }
    }
  }
}

// Saves the band's own levels, from stitch 1 on, and returns whether `saved` held them already.
pub fn Grid.save(self, age: Size, edit saved: List<u16>) -> Bool {
  (size, stride) = (ring_size(@stitches), row_stride(@stitches))
  var is_same = not saved.is_empty(), at: Size = 0
  saved.grow_to(2 * @stitches * @own, 0)
  first = (-age).floor_mod(@stitches)
  for row in @below..@below + @own {
    for ring in [stride * row, stride * row + size] {
      for (from, to) in [(first, @stitches), (0, first)] {
        levels = @levels[ring + from..ring + to]
        is_same = is_same and saved[at..at + levels.size] == levels
        saved[at..at + levels.size].copy_from(levels)
        at += levels.size
      }
    }
  }

  is_same
}

// The levels in a parcel of rows for another band. It leaves out any vector that's only padding.
pub fn parcel_size(stitches: Count, rows: Size) -> Size { 2 * rows * stitches.round_up(lanes) }

pub fn Grid.has_margin(self, side: Side) -> Bool { @margin(side) > 0 }

fn Grid.margin(self, side: Side) -> Size {
  if side is :below { @below } else { @above }
}

// Packs the rows that the band on that side needs for its margin.
pub simd fn Grid.pack(self, side: Side, edit parcel: [u16]) {
  (size, stride) = (ring_size(@stitches), row_stride(@stitches))
  first_row = if side is :below { @below } else { @below + @own - @above }
  var at: Size = 0
  for row in first_row..first_row + @margin(side) {
    for first in 0..@stitches by lanes {
      store(edit parcel, at, load(@levels, stride * row + first))
      store(edit parcel, at + lanes, load(@levels, stride * row + size + first))
      at += 2 * lanes
    }
  }
}

// Fills a margin with what the band on that side has packed.
pub simd fn Grid.unpack(edit self, side: Side, parcel: [u16]) {
  (stitches, size, stride) = (@stitches, ring_size(@stitches), row_stride(@stitches))
  first_row = if side is :below { 0 } else { @below + @own }
  end = first_row + @margin(side)
  edit levels = @levels[..]
  var at: Size = 0
  for row in first_row..end {
    for first in 0..stitches by lanes {
      store(edit levels, stride * row + first, load(parcel, at))
      store(edit levels, stride * row + size + first, load(parcel, at + lanes))
      at += 2 * lanes
    }

    close_ring(edit levels, stride * row, stitches)
    close_ring(edit levels, stride * row + size, stitches)
  }
}

// Each step leaves out one more row of each margin, as only the band's own rows matter at the end.
pub simd fn Grid.advance(edit self, pattern: Pattern, steps: Size) {
  require @below == 0 or steps <= @below, @above == 0 or steps <= @above

  (stitches, size, stride) = (@stitches, ring_size(@stitches), row_stride(@stitches))
  (lowest, highest, last_row) = (@below, @below + @own - 1, @below + @own + @above - 1)
  last_first = (stitches - 1) / lanes * lanes
  edit levels = @levels[..]
  for steps_left in reverse 0..steps {
    (bottom, top) = (max(lowest - steps_left, 0), min(highest + steps_left, last_row))

    // The hat's bottom and top rows are their own neighbors, so nothing flows out of the chart.
    sweep = Sweep {
      below: stride * max(bottom - 1, 0),
      bottom: stride * bottom,
      top: stride * top,
      above: stride * min(top + 1, last_row),
      stride,
      dye: size,
    }

    for first in 0..last_first by lanes { step_strip(edit levels, sweep, first, pattern, none) }
    step_strip(edit levels, sweep, last_first, pattern, stitches)
  }
}

// Steps the strip that begins at `first`. Each row is blurred sideways once, before it's
// overwritten, and that blur stays in registers for the three rows that need it. The last strip is
// given the number of stitches, and closes the rings as it goes, which is free while the vector
// units are busy.
inline fn step_strip(
  edit levels: [u16],
  sweep: Sweep,
  first: Size,
  pattern: Pattern,
  stitches: Size?,
) {
  require sweep.below <= sweep.bottom <= sweep.top <= sweep.above
  require sweep.above + sweep.dye + first + lanes + neighbors <= levels.size
  require (stitches else 0) <= first + lanes

  (feed, drain) = (pattern.feed, pattern.drain)
  (food, dye) = (first, first + sweep.dye)
  var at = sweep.bottom
  var food_below = blur_sideways(levels, food + sweep.below)
  var dye_below = blur_sideways(levels, dye + sweep.below)
  var food_here = blur_sideways(levels, food + at), dye_here = blur_sideways(levels, dye + at)
  loop {
    above = min(at + sweep.stride, sweep.above)
    food_above = blur_sideways(levels, food + above)
    dye_above = blur_sideways(levels, dye + above)

    // The dye only goes halfway to its blur, so it spreads half as fast as the food.
    spread_food = blur(food_below, food_here, food_above)
    spread_dye = mean(blur(dye_below, dye_here, dye_above), load(levels, dye + at + 1))
    (new_food, new_dye) = react(spread_food, spread_dye, feed, drain)
    store(edit levels, food + at, new_food)
    store(edit levels, dye + at, new_dye)
    if stitches is some(count) {
      close_ring(edit levels, at, count)
      close_ring(edit levels, at + sweep.dye, count)
    }

    if at == sweep.top { break }

    (food_below, food_here) = (food_here, food_above)
    (dye_below, dye_here) = (dye_here, dye_above)
    at = above
  }
}

// The levels are copied one by one, so that a ring of one stitch is repeated twice.
inline fn close_ring(edit levels: [u16], ring: Size, stitches: Size) {
  require ring + stitches + neighbors <= levels.size

  levels[ring + stitches] = levels[ring]
  levels[ring + stitches + 1] = levels[ring + 1]
}

// Gray-Scott's reaction over two units of time: 2uv² of the food turns to dye, the food is topped
// up, and the dye drains. The sums saturate because a cell can't eat more food than it has, or be
// more than full of dye.
inline fn react(food: Vector, dye: Vector, feed: u16, drain: u16) -> (Vector, Vector) {
  var new_food = [u16(0); lanes], new_dye = [u16(0); lanes]
  for k in 0..lanes {
    square = share(dye[k], dye[k])
    eaten = share(food[k], square.saturating_add(square))
    new_food[k] = food[k] - eaten + share(65_535 - food[k], feed)
    new_dye[k] = (dye[k] - share(dye[k], drain)).saturating_add(eaten)
  }

  (new_food, new_dye)
}

// Returns `fraction` 65,536ths of `whole`.
inline fn share(whole: u16, fraction: u16) -> u16 {
  claim result <= whole

  u16((u32(whole) * u32(fraction)) >> 16)
}

// Lane k has the blur around the cell at `at + k + 1`.
inline fn blur_sideways(levels: [u16], at: Size) -> Vector {
  require at + lanes + neighbors <= levels.size

  blur(load(levels, at), load(levels, at + 1), load(levels, at + 2))
}

// Weighs the three by 1, 2 and 1.
inline fn blur(before: Vector, middle: Vector, after: Vector) -> Vector {
  mean(mean(before, after), middle)
}

// This is one instruction only while it has a loop to itself.
inline fn mean(a: Vector, b: Vector) -> Vector {
  var means = [u16(0); lanes]
  for k in 0..lanes { means[k] = u16((u32(a[k]) + u32(b[k]) + 1) >> 1) }
  means
}

inline fn load(levels: [u16], at: Size) -> Vector {
  require at + lanes <= levels.size

  var vector = [u16(0); lanes]
  for k in 0..lanes { vector[k] = levels[at + k] }
  vector
}

inline fn store(edit levels: [u16], at: Size, vector: Vector) {
  require at + lanes <= levels.size

  for k in 0..lanes { levels[at + k] = vector[k] }
}
