// The terms and lemmas that only `step`'s own proof needs.
part of strips

// The sweep's rows have all reached `done`, and the rows beside them are untouched.
spec fn Step.is_at(self, levels: [u16], done: Int) -> Bool {
  every row in @sweep.below..@sweep.above + 1 {
    @has_reached(levels, row, if @sweep.bottom <= row <= @sweep.top { done } else { 0 })
  }
}

// How far a row has got when the strip at `first` has come up to the row `next`.
spec fn Step.reach(self, row: Int, next: Int, first: Int) -> Int {
  if not (@sweep.bottom <= row <= @sweep.top) {
    0
  } else if row < next {
    first + lanes
  } else {
    first
  }
}

spec fn Step.is_blur(self, row: Int, first: Int, food: Vector, dye: Vector) -> Bool {
  every k in 0..lanes {
    if first + k < @layout.stitches {
      @layout.sideways(@before, row, first + k) == Levels { food: food[k], dye: dye[k] }
    }
  }
}

proof fn blurs(whole: Step, levels: [u16], row: Int, first: Int, food: Vector, dye: Vector) {
  require 0 <= first < whole.layout.stitches
  require whole.has_reached(levels, row, first) or whole.has_reached(levels, row, 0)
  require every k in 0..lanes {
    whole.layout.sideways(levels, row, first + k) == Levels { food: food[k], dye: dye[k] }
  }

  claim whole.is_blur(row, first, food, dye)
}

proof fn keeps_row(whole: Step, before: [u16], after: [u16], row: Int, other: Int, done: Int) {
  require whole.layout.only_changes(row, before, after), other != row, done >= 0
  require has_room(whole.layout), whole.has_reached(before, other, done)
  claim whole.has_reached(after, other, done)
}
