// The dish holds the two chemicals that a pattern grows from, with one cell for each stitch.
import random

pub type Count = Int where 1 <= it <= 1 << 48  // No list can be longer.

pub data Hat { stitches: Count, rows: Count }

// Gray-Scott's u is the food, and its v is the dye that eats it. Both are in 65,536ths.
pub data Cell { food: u16, dye: u16 }

// The rows go from the brim up, and each row's last cell is next to its first.
pub data Dish { hat: Hat, cells: List<Cell> } where cells.size == hat.stitches * hat.rows

const bare = Cell { food: 65_535, dye: 0 }
const drop_side = 4
const stitches_per_drop = 120

// Returns the starting pattern, which is square drops of dye at places that the seed chooses.
pub fn seeded(hat: Hat, seed: u64) -> Dish {
  claim result.hat == hat

  var rng = random.new(seed), cells = List.filled(hat.stitches * hat.rows, bare)
  for _ in 0..cells.size.ceil_div(stitches_per_drop) {
    first_stitch = rng.below(hat.stitches)
    first_row = rng.below(hat.rows)
    for row in first_row..min(first_row + drop_side, hat.rows) {
      for stitch in first_stitch..first_stitch + drop_side {
        // Uneven dye keeps a drop from growing symmetrically.
        dye = u16(rng.between(16_384, 24_575))
        cells[row * hat.stitches + stitch % hat.stitches] = Cell { food: 32_768, dye }
      }
    }
  }

  Dish { hat, cells }
}

pub spec fn Dish.cell(self, row: Int, stitch: Int) -> Cell {
  require 0 <= row < @hat.rows, 0 <= stitch < @hat.stitches

  @cells[row * @hat.stitches + stitch]
}

// The index of a stitch that may be any number of turns around the hat.
pub spec fn wrapped(stitch: Int, stitches: Int) -> Int {
  opaque

  require stitches > 0
  claim 0 <= result < stitches
  claim if 0 <= stitch < stitches { result == stitch }

  (stitch % stitches + stitches) % stitches
}

// Where a stitch is once its ring has been turned by `cut`, which is at most one whole turn.
pub spec fn turned(stitch: Int, cut: Int, stitches: Int) -> Int {
  if stitch + cut < stitches { stitch + cut } else { stitch + cut - stitches }
}

pub proof fn moves_together(a: Int, b: Int, distance: Int, stitches: Int) {
  require stitches > 0, wrapped(a, stitches) == wrapped(b, stitches)
  claim wrapped(a + distance, stitches) == wrapped(b + distance, stitches)
}

pub fn Dish.row(self, row: Size) -> [Cell] {
  require row < @hat.rows

  @cells[row * @hat.stitches..(row + 1) * @hat.stitches]
}

// Moves every cell around the hat, toward the higher stitch numbers if `distance` is positive.
pub fn Dish.shifted(take self, distance: Int) -> Dish {
  claim result.is_shift_of(old self, distance)

  (stitches, cut) = (@hat.stitches, distance.floor_mod(@hat.stitches))
  prove every stitch in 0..stitches {
    wrapped(stitch + distance, stitches) == turned(stitch, cut, stitches)
  } by {
    moves_together(distance, cut, stitch, stitches)
  }

  var moved = self
  if cut == 0 { return moved }

  for row in 0..moved.hat.rows { turn(edit moved.cells.chunk(row, stitches), cut) }

  moved
}

// Three reversals turn a row without a copy of it.
fn turn(edit cells: [Cell], cut: Size) {
  require cut <= cells.size
  claim every at in 0..cells.size { cells[turned(at, cut, cells.size)] == (old cells)[at] }

  cells.reverse()
  cells[..cut].reverse()
  cells[cut..].reverse()
}

pub spec fn Dish.is_shift_of(self, other: Dish, distance: Int) -> Bool {
  @hat == other.hat and every row in 0..@hat.rows {
    every stitch in 0..@hat.stitches {
      @cell(row, wrapped(stitch + distance, @hat.stitches)) == other.cell(row, stitch)
    }
  }
}
