// What the first chart and the working chart have in common: a key, the ruler, numbered rows from
// the top down, and the ruler again.
import ./dish { Count }
import ./printout

// `symbols` gives a row as it's printed, with stitch 1 on the right.
pub fn draw<T>(key: Str, stitches: Count, rows: [List<T>], symbols: fn([T]) -> Text) -> Text {
  spec lines = rows.map(row => symbols(row))
  claim result == printout.framed(key, ruler(stitches), lines)

  (numbers, ticks) = ruler(stitches)
  var text = "{key}{numbers}\n{ticks}\n"
  spec head = text
  for index, row in reverse rows {
    invariant text == head + printout.numbered_from(lines, index)

    text.add(symbols(row))
    text.add(" {index + 1}\n")
  }

  text.add("{ticks}\n{numbers}\n")
  text
}

// Marks stitch 1 and every tenth stitch. Each number begins at its tick.
pub fn ruler(stitches: Size) -> (Text, Text) {
  var numbers = "", ticks = ""
  for number in reverse 1..=stitches {
    if number % 10 == 0 or number == 1 {
      column = stitches - number
      numbers.add(" ".repeat(column - numbers.size) + "{number}")
      ticks.add(" ".repeat(column - ticks.size) + "|")
    }
  }

  (numbers, ticks)
}
