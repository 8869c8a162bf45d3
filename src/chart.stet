// The chart as a knitter reads it, with row 1 at the bottom and stitch 1 on the right.
import ./dish { Dish }
import ./pattern { Pattern, Yarn }
import ./strands

pub data Chart { stitches: Size, rows: List<List<Yarn>> }
  where every row in rows { row.size == stitches }

pub fn Chart.new(grown: Dish, pattern: Pattern) -> Chart {
  rows = List.filled_by(grown.hat.rows, row => grown.row(row).map(cell => pattern.yarn(cell.dye)))
  Chart { stitches: grown.hat.stitches, rows }
}

table symbol(yarn: Yarn, is_flagged: Bool) -> u8 {
  :main     | false => '.'
  :main     | true  => '-'
  :contrast | false => '#'
  :contrast | true  => '@'
}

pub fn Chart.text(self, limit: Size) -> Text {
  var text = """
    Knit from the bottom row up, and each row from right to left.
      . main color       - main color, with a long strand behind it
      # contrast color   @ contrast color, with a long strand behind it


    """
  (numbers, ticks) = ruler(@stitches)
  text.add("{numbers}\n{ticks}\n")
  for index, row in reverse @rows {
    flagged = strands.flags(row, limit)
    for stitch, yarn in reverse row { text.push(symbol(yarn, flagged[stitch])) }
    text.add(" {index + 1}\n")
  }

  text.add("{ticks}\n{numbers}\n")
  text
}

// Marks stitch 1 and every tenth stitch. Each number begins at its tick.
fn ruler(stitches: Size) -> (Text, Text) {
  var numbers = "", ticks = ""
  for number in reverse 1..=stitches {
    if number % 10 == 0 or number == 1 {
      column = stitches - number
      numbers.add(" ".repeat(column - numbers.size) + "{number}")
      ticks.add(" ".repeat(column - ticks.size) + "|")
    }
  }

  (numbers, ticks)
}
