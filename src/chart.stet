// The chart as a knitter reads it, with row 1 at the bottom and stitch 1 on the right.
import ./dish { Count, Dish }
import ./pattern { Pattern, Yarn }
import ./printout
import ./spiral
import ./strands { Strand }

pub data Chart { stitches: Count, rows: List<List<Yarn>> }
  where every row in rows { row.size == stitches }

pub fn Chart.new(grown: Dish, pattern: Pattern) -> Chart {
  claim result.shows(grown, pattern)

  rows = List.filled_by(grown.hat.rows, row => grown.row(row).map(cell => pattern.yarn(cell.dye)))
  Chart { stitches: grown.hat.stitches, rows }
}

// It has a stitch for each cell, in that cell's color.
pub spec fn Chart.shows(self, grown: Dish, pattern: Pattern) -> Bool {
  @stitches == grown.hat.stitches and @rows.size == grown.hat.rows and every row in 0..@rows.size {
    every stitch in 0..@stitches {
      @rows[row][stitch] == pattern.yarn(grown.cell(row, stitch).dye)
    }
  }
}

table symbol(yarn: Yarn, is_flagged: Bool) -> u8 {
  :main     | false => '.'
  :main     | true  => '-'
  :contrast | false => '#'
  :contrast | true  => '@'
}

const key = """
  Knit from the bottom row up, and each row from right to left.
    . main color       - main color, with a long strand behind it
    # contrast color   @ contrast color, with a long strand behind it


  """

pub fn Chart.text(self, limit: Size) -> Text {
  spec marks = ruler(@stitches)
  claim result
    == key
      + "{marks.0}\n{marks.1}\n"
      + printout.lines_from(@rows, limit, 0)
      + "{marks.1}\n{marks.0}\n"

  (numbers, ticks) = ruler(@stitches)
  var text = "{key}{numbers}\n{ticks}\n"
  spec head = text
  for index, row in reverse @rows {
    invariant text == head + printout.lines_from(@rows, limit, index)

    add_symbols(edit text, row, limit)
    text.add(" {index + 1}\n")
  }

  text.add("{ticks}\n{numbers}\n")
  text
}

fn add_symbols(edit text: Text, row: [Yarn], limit: Size) {
  claim text == old text + printout.symbols(row, limit)

  flagged = strands.flags(row, limit)
  for stitch, yarn in reverse row {
    invariant text == old text + printout.symbols(row, limit)[..row.size - stitch]

    text.push(symbol(yarn, flagged[stitch]))
  }
}

// Lists the long strands of each row as a ring, and then any that run from one row into the next.
pub fn Chart.strand_list(self, limit: Size) -> Text {
  spec knitted = spiral.knitting_order(@rows, @stitches)
  spec found = spiral.long_crossings(knitted, @stitches, limit)
  claim result
    == printout.first_list(@rows, limit, found.size > 0)
      + printout.second_list(found, knitted, @stitches, limit)

  order = spiral.knitting_order(@rows, @stitches)
  crossings = spiral.long_crossings(order, @stitches, limit)
  @ring_list(limit, crossings.size > 0) + crossing_list(crossings, order, @stitches, limit)
}

// Has a line for each row with long strands, in knitting order.
fn Chart.ring_list(self, limit: Size, has_crossings: Bool) -> Text {
  claim result == printout.first_list(@rows, limit, has_crossings)

  var lines = "", count = 0
  for index, row in @rows {
    invariant lines == printout.list(@rows, limit, index)
    invariant count == printout.strand_count(@rows, limit, index)
    invariant if count == 0 { lines.is_empty() }

    found = strands.long_strands(row, limit)
    if found.is_empty() { continue }

    count += found.size
    entries = found.map(strand => describe(strand, row))
    lines.add("Row {index + 1}: {entries.join("; ")}\n")
  }

  if count == 0 and has_crossings { return "No strand within a row is {longer_than(limit)}.\n" }
  if count == 0 { return "No strand is {longer_than(limit)}.\n" }

  "{total(count, limit)}. Catch the yarn that's named as you knit these stitches.\n{lines}"
}

fn crossing_list(crossings: [Strand], order: [Yarn], stitches: Count, limit: Size) -> Text {
  claim result == printout.second_list(crossings, order, stitches, limit)

  if crossings.is_empty() { return "" }

  lines = crossings.map(strand => describe_crossing(strand, order, stitches))
  "\nFrom one row into the next, {total(crossings.size, limit)}."
    + " Catch the yarn that's named here too.\n{lines.join("\n")}\n"
}

fn total(count: Int, limit: Size) -> Text {
  "{count.with_noun("strand is", "strands are")} {longer_than(limit)}"
}

fn longer_than(limit: Size) -> Text { "longer than {limit.with_noun("stitch", "stitches")}" }

fn carried_behind(knitted: Yarn) -> Yarn {
  if knitted is :main { :contrast } else { :main }
}

fn describe(strand: Strand, row: [Yarn]) -> Text {
  require strand.first < row.size, 1 <= strand.length <= row.size
  claim if strands.is_strand(row, strand.first, strand.length) {
    result == printout.entry(strand, row)
  }

  carried = carried_behind(row[strand.first])
  end = strand.first + strand.length
  (last, remark) = if strand.length == row.size {
    (end, ", all the way around")
  } else if end > row.size {
    (end - row.size, ", across the join")
  } else {
    (end, "")
  }

  "{carried.name} {strand.first + 1}-{last} ({strand.length}{remark})"
}

fn describe_crossing(strand: Strand, order: [Yarn], stitches: Count) -> Text {
  require strand.first < order.size, strand.length >= 1
  claim result == printout.crossing_entry(strand, order, stitches)

  (first, last) = (strand.first, strand.first + strand.length - 1)
  "Row {first / stitches + 1} stitch {first % stitches + 1}"
    + " to row {last / stitches + 1} stitch {last % stitches + 1}:"
    + " {carried_behind(order[first]).name} ({strand.length})"
}

// Marks stitch 1 and every tenth stitch. Each number begins at its tick.
pub fn ruler(stitches: Size) -> (Text, Text) {
  var numbers = "", ticks = ""
  for number in reverse 1..=stitches {
    if number % 10 == 0 or number == 1 {
      column = stitches - number
      numbers.add(" ".repeat(column - numbers.size) + "{number}")
      ticks.add(" ".repeat(column - ticks.size) + "|")
    }
  }

  (numbers, ticks)
}
