// Proofs that the hat has no seam. The tool runs nothing here.
import ./chart { Chart }
import ./dish { Dish, turned, wrapped }
import ./pattern { Pattern, Yarn }
import ./plain
import ./printout { symbols }
import ./strands { distance, is_in_long_run, is_run }

// Shifting the start just shifts the finished chart: every printed symbol, flagged or not, moves
// that many stitches around its row.
pub proof fn chart_shifts(start: Dish, pattern: Pattern, steps: Size, limit: Size, shift: Int) {
  spec chart = Chart(plain.grow(start, pattern, steps), pattern)
  spec moved = Chart(plain.grow(start.shifted(shift), pattern, steps), pattern)
  spec last = start.hat.stitches - 1
  claim every row in 0..start.hat.rows {
    every stitch in 0..start.hat.stitches {
      symbols(moved.rows[row], limit)[last - wrapped(stitch + shift, start.hat.stitches)]
        == symbols(chart.rows[row], limit)[last - stitch]
    }
  } by {
    plain.has_no_seam(start, pattern, steps, shift)
    flags_shift(chart.rows[row], moved.rows[row], shift, limit, stitch)
  }
}

spec fn is_turn_of(moved: [Yarn], row: [Yarn], shift: Int) -> Bool {
  moved.size == row.size
    and every stitch in 0..row.size { moved[wrapped(stitch + shift, row.size)] == row[stitch] }
}

proof fn flags_shift(row: [Yarn], moved: [Yarn], shift: Int, limit: Int, stitch: Int) {
  require 0 <= stitch < row.size, is_turn_of(moved, row, shift)
  claim is_in_long_run(moved, limit, wrapped(stitch + shift, row.size))
    == is_in_long_run(row, limit, stitch)

  (size, cut) = (row.size, wrapped(shift, row.size))

  // A long run is still one after a turn, and after the turn back.
  keeps_long_runs(row, moved, cut, limit, stitch)
  keeps_long_runs(moved, row, size - cut, limit, turned(stitch, cut, size))
}

proof fn keeps_long_runs(row: [Yarn], moved: [Yarn], cut: Int, limit: Int, stitch: Int) {
  spec size = row.size

  require moved.size == size, 0 <= cut <= size, 0 <= stitch < size
  require every at in 0..size { moved[turned(at, cut, size)] == row[at] }

  claim if is_in_long_run(row, limit, stitch) {
    is_in_long_run(moved, limit, turned(stitch, cut, size))
  }

  prove every first in 0..size {
    every length in 1..=size {
      if is_run(row, first, length) { is_run(moved, turned(first, cut, size), length) }
    }
  } by {
    if is_run(row, first, length) {
      prove every at in 0..size {
        if distance(turned(first, cut, size), at, size) < length { moved[at] == row[first] }
      } by {
        back = turned(at, size - cut, size)
        prove distance(first, back, size) == distance(turned(first, cut, size), at, size)
      }
    }
  }
}
