// The chart that every run prints, with a flag on each stitch that has a long strand behind it.
import ./chart { Chart }
import ./frame
import ./pattern { Yarn }
import ./printout
import ./strands

table symbol(yarn: Yarn, is_flagged: Bool) -> u8 {
  :main     | false => '.'
  :main     | true  => '-'
  :contrast | false => '#'
  :contrast | true  => '@'
}

const key = """
  Knit from the bottom row up, and each row from right to left.
    . main color       - main color, with a long strand behind it
    # contrast color   @ contrast color, with a long strand behind it


  """

pub fn text(knitted: Chart, limit: Size) -> Text {
  spec lines = knitted.rows.map(row => printout.symbols(row, limit))
  claim result == printout.framed(key, frame.ruler(knitted.stitches), lines)

  prove every row in knitted.rows { symbols(row, limit) == printout.symbols(row, limit) }
  frame.draw(key, knitted.stitches, knitted.rows, row => symbols(row, limit))
}

fn symbols(row: [Yarn], limit: Size) -> Text {
  claim result == printout.symbols(row, limit)

  flagged = strands.flags(row, limit)
  var line = ""
  line.reserve(row.size)
  for stitch, yarn in reverse row {
    invariant line == printout.symbols(row, limit)[..row.size - stitch]

    line.push(symbol(yarn, flagged[stitch]))
  }

  line
}
