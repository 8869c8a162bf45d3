// Where a list of levels keeps each cell.
import ./dish { Count }
import ./model { Levels, Recipe, blend }

// Rows are `stride` levels apart. Each has a ring of food, and `dye` levels later a ring of dye.
pub data Layout { stitches: Count, dye: Size, stride: Size }
  where stitches <= dye, 2 * dye <= stride

pub spec fn Layout.cell(self, levels: [u16], row: Int, place: Int) -> Levels {
  at = @stride * row + place
  Levels { food: levels.get(at) else 0, dye: levels.get(at + @dye) else 0 }
}

// The row has what `hat_row` does at that age, with the stitch at index `turn` in its first place.
pub spec fn Layout.holds(
  self,
  levels: [u16],
  row: Int,
  recipe: Recipe,
  age: Int,
  hat_row: Int,
  turn: Int,
) -> Bool {
  opaque

  every place in 0..@stitches {
    @cell(levels, row, place) == recipe.levels(age, hat_row, place + turn)
  }
}

// The row repeats its first two cells after its last.
pub spec fn Layout.is_closed(self, levels: [u16], row: Int) -> Bool {
  @cell(levels, row, @stitches) == @cell(levels, row, 0)
    and @cell(levels, row, @stitches + 1) == @cell(levels, row, 1)
}

pub spec fn Layout.sideways(self, levels: [u16], row: Int, place: Int) -> Levels {
  blend(@cell(levels, row, place), @cell(levels, row, place + 1), @cell(levels, row, place + 2))
}

// The two differ only in one row.
pub spec fn Layout.only_changes(self, row: Int, before: [u16], after: [u16]) -> Bool {
  before.size == after.size and every at in 0..before.size {
    @stride * row <= at < @stride * row + @stride or after[at] == before[at]
  }
}
