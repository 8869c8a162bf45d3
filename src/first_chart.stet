// The chart that every run prints, with a flag on each stitch that has a long strand behind it.
import ./chart { Chart }
import ./frame
import ./pattern { Yarn }
import ./printout
import ./strands

table symbol(yarn: Yarn, is_flagged: Bool) -> u8 {
  :main     | false => '.'
  :main     | true  => '-'
  :contrast | false => '#'
  :contrast | true  => '@'
}

const key = """
  Knit from the bottom row up, and each row from right to left.
    . main color       - main color, with a long strand behind it
    # contrast color   @ contrast color, with a long strand behind it


  """

pub fn text(knitted: Chart, limit: Size) -> Text {
  spec lines = knitted.rows.map(row => printout.symbols(row, limit))
  claim result == printout.framed(key, frame.ruler(knitted.stitches), lines)

  frame.draw(key, knitted.stitches, knitted.rows, FlagSymbols { limit })
}

data FlagSymbols { limit: Size }

FlagSymbols is frame.Symbols<Yarn> {
  spec fn line(self, row: [Yarn]) -> [u8] { printout.symbols(row, @limit) }

  fn add_row(self, edit drawn: Text, row: [Yarn]) {
    flagged = strands.flags(row, @limit)
    for stitch, yarn in reverse row {
      invariant drawn == old drawn + @line(row)[..row.size - stitch]

      drawn.push(symbol(yarn, flagged[stitch]))
    }
  }
}
