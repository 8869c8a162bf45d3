// The chart as a knitter reads it, with row 1 at the bottom and stitch 1 on the right.
import ./dish { Count, Dish }
import ./pattern { Pattern, Yarn }
import ./printout
import ./strands

pub data Chart { stitches: Count, rows: List<List<Yarn>> }
  where every row in rows { row.size == stitches }

pub fn Chart.new(grown: Dish, pattern: Pattern) -> Chart {
  claim result.shows(grown, pattern)

  rows = List.filled_by(grown.hat.rows, row => grown.row(row).map(cell => pattern.yarn(cell.dye)))
  Chart { stitches: grown.hat.stitches, rows }
}

// It has a stitch for each cell, in that cell's color.
pub spec fn Chart.shows(self, grown: Dish, pattern: Pattern) -> Bool {
  @stitches == grown.hat.stitches and @rows.size == grown.hat.rows and every row in 0..@rows.size {
    every stitch in 0..@stitches {
      @rows[row][stitch] == pattern.yarn(grown.cell(row, stitch).dye)
    }
  }
}

table symbol(yarn: Yarn, is_flagged: Bool) -> u8 {
  :main     | false => '.'
  :main     | true  => '-'
  :contrast | false => '#'
  :contrast | true  => '@'
}

const key = """
  Knit from the bottom row up, and each row from right to left.
    . main color       - main color, with a long strand behind it
    # contrast color   @ contrast color, with a long strand behind it


  """

pub fn Chart.text(self, limit: Size) -> Text {
  spec marks = ruler(@stitches)
  claim result
    == key
      + "{marks.0}\n{marks.1}\n"
      + printout.lines_from(@rows, limit, 0)
      + "{marks.1}\n{marks.0}\n"

  (numbers, ticks) = ruler(@stitches)
  var text = "{key}{numbers}\n{ticks}\n"
  spec head = text
  for index, row in reverse @rows {
    invariant text == head + printout.lines_from(@rows, limit, index)

    add_symbols(edit text, row, limit)
    text.add(" {index + 1}\n")
  }

  text.add("{ticks}\n{numbers}\n")
  text
}

fn add_symbols(edit text: Text, row: [Yarn], limit: Size) {
  claim text == old text + printout.symbols(row, limit)

  flagged = strands.flags(row, limit)
  for stitch, yarn in reverse row {
    invariant text == old text + printout.symbols(row, limit)[..row.size - stitch]

    text.push(symbol(yarn, flagged[stitch]))
  }
}

// Marks stitch 1 and every tenth stitch. Each number begins at its tick.
pub fn ruler(stitches: Size) -> (Text, Text) {
  var numbers = "", ticks = ""
  for number in reverse 1..=stitches {
    if number % 10 == 0 or number == 1 {
      column = stitches - number
      numbers.add(" ".repeat(column - numbers.size) + "{number}")
      ticks.add(" ".repeat(column - ticks.size) + "|")
    }
  }

  (numbers, ticks)
}
