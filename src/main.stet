// hatchart STITCHES ROWS
import cli
import ./dish { Count, Hat }

// Grows a two-color knitting chart that wraps around a hat without a seam.
data Options {
  stitches: Count,  // the stitches around the hat
  rows: Count,      // the rows of the chart
  seed: u64 = 1,    // each seed grows a different chart
  shift: Int = 0,   // move the pattern N stitches to the left, around the hat
} where rows <= (1 << 48) / stitches, "that many stitches can't fit in memory"

Options is cli.Cli { stitches as "STITCHES", rows as "ROWS" }

fn main() -> u8 {
  options = cli.read<Options>("hatchart") catch e { return cli.report(e) }
  hat = Hat { stitches: options.stitches, rows: options.rows }
  start = dish.seeded(hat, options.seed).shifted(options.shift)
  for row in reverse 0..hat.rows {
    Console.print(
      start.row(row).reversed().map(cell => if cell.dye > 0 { "#" } else { "." }).join("")
    )
  }

  0
}
