// One step of Gray-Scott reaction and diffusion, on 32 neighboring stitches at a time.
//
// Levels are 16-bit fractions and not floats. So a vector holds twice as many, diffusion needs only
// averages, and every machine grows the same chart.
//
// A step works in place, which keeps a typical hat in the processor's first cache. It goes up one
// strip of 32 stitches after another, and stores each result one place before the cell that it
// belongs to, where no later strip reads.
part proofs/strips

import ./layout { Layout }
import ./model { Levels, blend, reacted }
import ./pattern { Pattern }

pub const lanes = 32
pub const neighbors = 2  // A strip reads this many cells beyond those that it writes.

type Vector = [u16; lanes]

// A step changes the rows from `bottom` to `top`, and also reads the rows `below` and `above`.
pub data Sweep { below: Size, bottom: Size, top: Size, above: Size }

// A ring takes whole vectors, and has room to be closed.
pub spec fn has_room(layout: Layout) -> Bool {
  layout.dye % lanes == 0 and layout.stitches + neighbors <= layout.dye
}

// A step that's under way, and the levels that it began with.
pub spec data Step { layout: Layout, sweep: Sweep, pattern: Pattern, before: List<u16> }

// What the step leaves at a place, which is the next cell's new levels.
pub spec fn Step.outcome(self, row: Int, place: Int) -> Levels {
  opaque

  blurred = blend(
    @layout.sideways(@before, max(row - 1, @sweep.below), place),
    @layout.sideways(@before, row, place),
    @layout.sideways(@before, min(row + 1, @sweep.above), place),
  )
  reacted(@pattern, blurred, @layout.cell(@before, row, place + 1).dye)
}

// The row's places up to `done` have been stepped. Until they all have, the rest are untouched.
pub spec fn Step.has_reached(self, levels: [u16], row: Int, done: Int) -> Bool {
  opaque

  stitches = @layout.stitches
  (every place in 0..min(done, stitches) {
    @layout.cell(levels, row, place) == @outcome(row, place)
  })
    and if done >= stitches {
      @layout.is_closed(levels, row)
    } else {
      every place in done..stitches + neighbors {
        @layout.cell(levels, row, place) == @layout.cell(@before, row, place)
      }
    }
}

pub spec fn Sweep.is_valid(self) -> Bool {
  @bottom - 1 <= @below <= @bottom <= @top <= @above <= @top + 1
}

// Leaves each of the sweep's rows stepped and closed.
pub inline fn step(edit levels: [u16], layout: Layout, sweep: Sweep, pattern: Pattern) {
  proved require has_room(layout), sweep.is_valid()
  claim every row in sweep.bottom..sweep.top + 1 {
    Step { layout, sweep, pattern, before: old levels }.has_reached(levels, row, layout.stitches)
  }

  whole: ProofOnly<Step> = proof_only(Step { layout, sweep, pattern, before: levels })
  last_first = (layout.stitches - 1) / lanes * lanes
  for first in 0..last_first by lanes {
    // The places before `first` are stepped, and the rest still have what this strip reads.
    invariant whole.is_at(levels, first)

    step_strip(edit levels, layout, sweep, first, pattern, false, whole)
  }

  step_strip(edit levels, layout, sweep, last_first, pattern, true, whole)
}

// Steps the strip that begins at `first`. Each row is blurred sideways once, before it's
// overwritten, and that blur stays in registers for the three rows that need it. The last strip
// closes the rings as it goes, which is free while the vector units are busy.
inline fn step_strip(
  edit levels: [u16],
  layout: Layout,
  sweep: Sweep,
  first: Size,
  pattern: Pattern,
  is_last: Bool,
  whole: ProofOnly<Step>,
) {
  require sweep.below <= sweep.bottom <= sweep.top <= sweep.above
  require layout.stride * sweep.above + layout.dye + first + lanes + neighbors <= levels.size
  require not is_last or layout.stitches <= first + lanes
  proved require whole.layout == layout, whole.sweep == sweep, whole.pattern == pattern
  proved require has_room(layout), sweep.is_valid(), first % lanes == 0, first < layout.stitches
  proved require is_last == (layout.stitches <= first + lanes), whole.is_at(levels, first)
  claim whole.is_at(levels, first + lanes)

  stride = layout.stride
  (below, top, end) = (stride * sweep.below, stride * sweep.top, stride * sweep.above)
  (food, dye) = (first, first + layout.dye)
  var at = stride * sweep.bottom
  spec var row = sweep.bottom
  var food_below = blur_sideways(levels, food + below)
  var dye_below = blur_sideways(levels, dye + below)
  var food_here = blur_sideways(levels, food + at), dye_here = blur_sideways(levels, dye + at)
  proof blurs(whole, levels, sweep.below, first, food_below, dye_below)
  proof blurs(whole, levels, row, first, food_here, dye_here)
  loop {
    invariant sweep.bottom <= row <= sweep.top, at == stride * row
    invariant every other in sweep.below..sweep.above + 1 {
      whole.has_reached(levels, other, whole.reach(other, row, first))
    }

    invariant whole.is_blur(max(row - 1, sweep.below), first, food_below, dye_below)
    invariant whole.is_blur(row, first, food_here, dye_here)

    above = min(at + stride, end)
    spec next = min(row + 1, sweep.above)
    food_above = blur_sideways(levels, food + above)
    dye_above = blur_sideways(levels, dye + above)
    proof blurs(whole, levels, next, first, food_above, dye_above)

    // The dye only goes halfway to its blur, so it spreads half as fast as the food.
    spread_food = blur(food_below, food_here, food_above)
    spread_dye = mean(blur(dye_below, dye_here, dye_above), load(levels, dye + at + 1))
    (new_food, new_dye) = react(spread_food, spread_dye, pattern)
    prove every k in 0..lanes {
      if first + k < layout.stitches {
        whole.outcome(row, first + k) == Levels { food: new_food[k], dye: new_dye[k] }
      }
    } by {
      unfold whole.outcome(row, first + k)
      unfold whole.has_reached(levels, row, first)
      prove layout.cell(levels, row, first + k + 1) == layout.cell(whole.before, row, first + k + 1)
    }

    spec earlier = levels
    store(edit levels, food + at, new_food)
    store(edit levels, dye + at, new_dye)
    if is_last {
      close_ring(edit levels, at, layout.stitches)
      close_ring(edit levels, at + layout.dye, layout.stitches)
    }

    prove whole.has_reached(levels, row, first + lanes)

    prove every other in sweep.below..sweep.above + 1 {
      whole.has_reached(levels, other, whole.reach(other, row + 1, first))
    } by {
      if other != row {
        keeps_row(whole, earlier, levels, row, other, whole.reach(other, row, first))
      }
    }

    if at == top { break }

    (food_below, food_here) = (food_here, food_above)
    (dye_below, dye_here) = (dye_here, dye_above)
    at = above
    spec row += 1
  }
}

// The levels are copied one by one, so that a ring of one stitch is repeated twice.
pub inline fn close_ring(edit levels: [u16], ring: Size, stitches: Size) {
  require ring + stitches + neighbors <= levels.size

  levels[ring + stitches] = levels[ring]
  levels[ring + stitches + 1] = levels[ring + 1]
}

// Gray-Scott's reaction over two units of time: 2uv² of the food turns to dye, the food is topped
// up, and the dye drains. The sums saturate because a cell can't eat more food than it has, or be
// more than full of dye.
inline fn react(food: Vector, dye: Vector, pattern: Pattern) -> (Vector, Vector) {
  claim every k in 0..lanes {
    Levels { food: result.0[k], dye: result.1[k] } == model.reaction(pattern, food[k], dye[k])
  }

  (feed, drain) = (pattern.feed, pattern.drain)
  var new_food = [u16(0); lanes], new_dye = [u16(0); lanes]
  for k in 0..lanes {
    square = share(dye[k], dye[k])
    eaten = share(food[k], square.saturating_add(square))
    new_food[k] = food[k] - eaten + share(65_535 - food[k], feed)
    new_dye[k] = (dye[k] - share(dye[k], drain)).saturating_add(eaten)
  }

  (new_food, new_dye)
}

// Returns `fraction` 65,536ths of `whole`.
inline fn share(whole: u16, fraction: u16) -> u16 {
  claim result <= whole

  u16((u32(whole) * u32(fraction)) >> 16)
}

// Lane k has the blur around the cell at `at + k + 1`.
inline fn blur_sideways(levels: [u16], at: Size) -> Vector {
  require at + lanes + neighbors <= levels.size

  blur(load(levels, at), load(levels, at + 1), load(levels, at + 2))
}

// Weighs the three by 1, 2 and 1.
inline fn blur(before: Vector, middle: Vector, after: Vector) -> Vector {
  mean(mean(before, after), middle)
}

// This is one instruction only while it has a loop to itself.
inline fn mean(a: Vector, b: Vector) -> Vector {
  claim every k in 0..lanes { result[k] == model.halfway(a[k], b[k]) }

  var means = [u16(0); lanes]
  for k in 0..lanes { means[k] = u16((u32(a[k]) + u32(b[k]) + 1) >> 1) }
  means
}

pub inline fn load(levels: [u16], at: Size) -> Vector {
  require at + lanes <= levels.size
  claim every k in 0..lanes { result[k] == levels[at + k] }

  var vector = [u16(0); lanes]
  for k in 0..lanes { vector[k] = levels[at + k] }
  vector
}

pub inline fn store(edit levels: [u16], at: Size, vector: Vector) {
  require at + lanes <= levels.size
  claim every i in 0..levels.size {
    levels[i] == if at <= i < at + lanes { vector[i - at] } else { (old levels)[i] }
  }

  for k in 0..lanes { levels[at + k] = vector[k] }
}
