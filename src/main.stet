// hatchart STITCHES ROWS PATTERN
import cli
import ./dish { Count, Hat }
import ./growth
import ./pattern { Pattern }

// Grows a two-color knitting chart that wraps around a hat without a seam.
data Options {
  stitches: Count,       // the stitches around the hat
  rows: Count,           // the rows of the chart
  pattern: Pattern,      // spots or mazes
  seed: u64 = 1,         // each seed grows a different chart
  steps: Size = 20_000,  // how long the pattern grows
  shift: Int = 0,        // move the pattern N stitches to the left, around the hat
} where rows <= (1 << 48) / stitches, "that many stitches can't fit in memory"

Options is cli.Cli { stitches as "STITCHES", rows as "ROWS", pattern as "PATTERN" }

fn main() -> u8 {
  options = cli.read<Options>("hatchart") catch e { return cli.report(e) }
  hat = Hat { stitches: options.stitches, rows: options.rows }
  start = dish.seeded(hat, options.seed).shifted(options.shift)
  grown = growth.grow(start, options.pattern, options.steps)
  for row in reverse 0..hat.rows {
    Console.print(
      grown.row(row)
        .reversed()
        .map(cell => if options.pattern.yarn(cell.dye) is :contrast { "#" } else { "." })
        .join("")
    )
  }

  0
}
