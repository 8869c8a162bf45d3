// The chart as a knitter reads it, with row 1 at the bottom and stitch 1 on the right.
import ./dish { Dish }
import ./pattern { Pattern, Yarn }
import ./strands { Strand }

pub data Chart { stitches: Size, rows: List<List<Yarn>> }
  where every row in rows { row.size == stitches }

pub fn Chart.new(grown: Dish, pattern: Pattern) -> Chart {
  rows = List.filled_by(grown.hat.rows, row => grown.row(row).map(cell => pattern.yarn(cell.dye)))
  Chart { stitches: grown.hat.stitches, rows }
}

pub fn Chart.is_one_color(self) -> Bool {
  Yarn.all.any(yarn => @rows.all(row => not row.has(yarn)))
}

table symbol(yarn: Yarn, is_flagged: Bool) -> u8 {
  :main     | false => '.'
  :main     | true  => '-'
  :contrast | false => '#'
  :contrast | true  => '@'
}

pub fn Chart.text(self, limit: Size) -> Text {
  var text = """
    Knit from the bottom row up, and each row from right to left.
      . main color       - main color, with a long strand behind it
      # contrast color   @ contrast color, with a long strand behind it


    """
  (numbers, ticks) = ruler(@stitches)
  text.add("{numbers}\n{ticks}\n")
  for index, row in reverse @rows {
    flagged = strands.flags(row, limit)
    for stitch, yarn in reverse row { text.push(symbol(yarn, flagged[stitch])) }
    text.add(" {index + 1}\n")
  }

  text.add("{ticks}\n{numbers}\n")
  text
}

// Lists the long strands in knitting order, with a line for each row that has any.
pub fn Chart.strand_list(self, limit: Size) -> Text {
  var lines = "", count = 0
  for index, row in @rows {
    found = strands.long_strands(row, limit)
    if found.is_empty() { continue }

    count += found.size
    lines.add("Row {index + 1}: {found.map(strand => describe(strand, row)).join("; ")}\n")
  }

  too_long = "longer than {limit.with_noun("stitch", "stitches")}"
  if count == 0 { return "No strand is {too_long}.\n" }

  "{count.with_noun("strand is", "strands are")} {too_long}. Catch the yarn that's named"
    + " as you knit these stitches.\n{lines}"
}

fn describe(strand: Strand, row: [Yarn]) -> Text {
  carried = if row[strand.first] is :main { Yarn.contrast } else { Yarn.main }
  end = strand.first + strand.length
  (last, remark) = if strand.length == row.size {
    (end, ", all the way around")
  } else if end > row.size {
    (end - row.size, ", across the join")
  } else {
    (end, "")
  }

  "{carried.name} {strand.first + 1}-{last} ({strand.length}{remark})"
}

// Marks stitch 1 and every tenth stitch. Each number begins at its tick.
fn ruler(stitches: Size) -> (Text, Text) {
  var numbers = "", ticks = ""
  for number in reverse 1..=stitches {
    if number % 10 == 0 or number == 1 {
      column = stitches - number
      numbers.add(" ".repeat(column - numbers.size) + "{number}")
      ticks.add(" ".repeat(column - ticks.size) + "|")
    }
  }

  (numbers, ticks)
}
