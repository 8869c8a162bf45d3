// What the first chart and the working chart have in common: a key, the ruler, numbered rows from
// the top down, and the ruler again.
import ./dish { Count }
import ./printout

// How a chart shows a row of T, with stitch 1 on the right. It adds to the chart's text, so that no
// row needs a text of its own.
pub trait Symbols<T> {
  spec line(self, row: [T]) -> [u8]
  add_row(self, edit drawn: Text, row: [T])
    claim drawn == old drawn + @line(row)
}

pub fn draw<T, S: Symbols<T>>(key: Str, stitches: Count, rows: [List<T>], symbols: S) -> Text {
  spec lines = rows.map(row => symbols.line(row))
  claim result == printout.framed(key, ruler(stitches), lines)

  (numbers, ticks) = ruler(stitches)
  var text = "{key}{numbers}\n{ticks}\n"
  spec head = text
  for index, row in reverse rows {
    invariant text == head + printout.numbered_from(lines, index)

    symbols.add_row(edit text, row)
    text.add(" {index + 1}\n")
  }

  text.add("{ticks}\n{numbers}\n")
  text
}

// Marks stitch 1 and every tenth stitch. Each number begins at its tick.
pub fn ruler(stitches: Size) -> (Text, Text) {
  var numbers = "", ticks = ""
  for number in reverse 1..=stitches {
    if number % 10 == 0 or number == 1 {
      column = stitches - number
      numbers.add(" ".repeat(column - numbers.size) + "{number}")
      ticks.add(" ".repeat(column - ticks.size) + "|")
    }
  }

  (numbers, ticks)
}
