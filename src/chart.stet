// The color of every stitch. The rows go from the brim up, each from stitch 1 on.
import ./dish { Count, Dish }
import ./pattern { Pattern, Yarn }

pub data Chart { stitches: Count, rows: List<List<Yarn>> }
  where every row in rows { row.size == stitches }

pub fn Chart.new(grown: Dish, pattern: Pattern) -> Chart {
  claim result.shows(grown, pattern)

  rows = List.filled_by(grown.hat.rows, row => grown.row(row).map(cell => pattern.yarn(cell.dye)))
  Chart { stitches: grown.hat.stitches, rows }
}

// It has a stitch for each cell, in that cell's color.
pub spec fn Chart.shows(self, grown: Dish, pattern: Pattern) -> Bool {
  @stitches == grown.hat.stitches and @rows.size == grown.hat.rows and every row in 0..@rows.size {
    every stitch in 0..@stitches {
      @rows[row][stitch] == pattern.yarn(grown.cell(row, stitch).dye)
    }
  }
}
