// A band of rows, laid out for the vector code. Each step turns its rings by a stitch, and reading
// the cells turns them back.
import ./dish { Cell, Count, Dish }
import ./layout { Layout }
import ./pattern { Pattern }
import ./strips { Sweep, close_ring, lanes, load, neighbors, store }

// A band of a hat's rows, which may have a margin below and above. A margin is a copy of the next
// band's nearest rows, and lets this one take a step for each of them before it needs a new copy.
//
// Each row is a ring of food and then a ring of dye. A ring takes whole vectors, and repeats its
// first two levels after its last, which joins the sides. The padding after those is computed too,
// but never reaches a stitch.
pub type Grid {
  stitches: Count,
  below: Size,  // rows of margin
  own: Count,
  above: Size,
  levels: List<u16>,
}

pub type Side = below | above

// Takes the rows `from..to`, and a margin on each side where the hat goes on.
pub fn Grid.new(start: Dish, from: Size, to: Size, margin: Size) -> Grid {
  stitches = start.hat.stitches
  below = if from > 0 { margin } else { 0 }
  above = if to < start.hat.rows { margin } else { 0 }
  (size, stride) = (ring_size(stitches), row_stride(stitches))
  var levels = List.filled(stride * (below + to - from + above) + neighbors, u16(0))
  for row in from..to {
    food = stride * (below + row - from)
    for stitch, cell in start.row(row) {
      levels[food + stitch] = cell.food
      levels[food + size + stitch] = cell.dye
    }

    close_ring(edit levels, food, stitches)
    close_ring(edit levels, food + size, stitches)
  }

  Grid { stitches, below, own: to - from, above, levels }
}

fn ring_size(stitches: Count) -> Size { (stitches + neighbors).round_up(lanes) }

// Long rows get a spare vector. If they were a power of two apart, a strip's vectors would all
// compete for the same few places in the cache.
fn row_stride(stitches: Count) -> Size {
  size = ring_size(stitches)
  if size < 256 { 2 * size } else { 2 * size + lanes }
}

// Writes the band's own rows at the start of `cells`. `age` is the number of steps that it has
// taken.
pub fn Grid.write_cells(self, age: Size, edit cells: [Cell]) {
  (size, stride) = (ring_size(@stitches), row_stride(@stitches))
  first = (-age).floor_mod(@stitches)
  var written: Size = 0
  for row in @below..@below + @own {
    food = stride * row
    for (from, to) in [(first, @stitches), (0, first)] {
      for at in food + from..food + to {
        cells[written] = Cell { food: @levels[at], dye: @levels[at + size] }
        written += 1
      }
    }
  }
}

// Saves the band's own levels, from stitch 1 on, and returns whether `saved` held them already.
pub fn Grid.save(self, age: Size, edit saved: List<u16>) -> Bool {
  (size, stride) = (ring_size(@stitches), row_stride(@stitches))
  var is_same = not saved.is_empty(), at: Size = 0
  saved.grow_to(2 * @stitches * @own, 0)
  first = (-age).floor_mod(@stitches)
  for row in @below..@below + @own {
    for ring in [stride * row, stride * row + size] {
      for (from, to) in [(first, @stitches), (0, first)] {
        levels = @levels[ring + from..ring + to]
        is_same = is_same and saved[at..at + levels.size] == levels
        saved[at..at + levels.size].copy_from(levels)
        at += levels.size
      }
    }
  }

  is_same
}

// The levels in a parcel of rows for another band. It leaves out any vector that's only padding.
pub fn parcel_size(stitches: Count, rows: Size) -> Size { 2 * rows * stitches.round_up(lanes) }

pub fn Grid.has_margin(self, side: Side) -> Bool { @margin(side) > 0 }

fn Grid.margin(self, side: Side) -> Size {
  if side is :below { @below } else { @above }
}

// Packs the rows that the band on that side needs for its margin.
pub simd fn Grid.pack(self, side: Side, edit parcel: [u16]) {
  (size, stride) = (ring_size(@stitches), row_stride(@stitches))
  first_row = if side is :below { @below } else { @below + @own - @above }
  var at: Size = 0
  for row in first_row..first_row + @margin(side) {
    for first in 0..@stitches by lanes {
      store(edit parcel, at, load(@levels, stride * row + first))
      store(edit parcel, at + lanes, load(@levels, stride * row + size + first))
      at += 2 * lanes
    }
  }
}

// Fills a margin with what the band on that side has packed.
pub simd fn Grid.unpack(edit self, side: Side, parcel: [u16]) {
  (stitches, size, stride) = (@stitches, ring_size(@stitches), row_stride(@stitches))
  first_row = if side is :below { 0 } else { @below + @own }
  end = first_row + @margin(side)
  edit levels = @levels[..]
  var at: Size = 0
  for row in first_row..end {
    for first in 0..stitches by lanes {
      store(edit levels, stride * row + first, load(parcel, at))
      store(edit levels, stride * row + size + first, load(parcel, at + lanes))
      at += 2 * lanes
    }

    close_ring(edit levels, stride * row, stitches)
    close_ring(edit levels, stride * row + size, stitches)
  }
}

// Each step leaves out one more row of each margin, as only the band's own rows matter at the end.
pub simd fn Grid.advance(edit self, pattern: Pattern, steps: Size) {
  require @below == 0 or steps <= @below, @above == 0 or steps <= @above

  (stitches, size, stride) = (@stitches, ring_size(@stitches), row_stride(@stitches))
  (lowest, highest, last_row) = (@below, @below + @own - 1, @below + @own + @above - 1)
  edit levels = @levels[..]
  for steps_left in reverse 0..steps {
    (bottom, top) = (max(lowest - steps_left, 0), min(highest + steps_left, last_row))

    // The hat's bottom and top rows are their own neighbors, so nothing flows out of the chart.
    sweep = Sweep { below: max(bottom - 1, 0), bottom, top, above: min(top + 1, last_row) }
    strips.step(edit levels, Layout { stitches, dye: size, stride }, sweep, pattern)
  }
}
