// The two lists of long strands that follow the chart. The first takes each row as a ring, and the
// second has those that run from one row into the next.
import ./chart { Chart }
import ./dish { Count }
import ./pattern { Yarn }
import ./printout
import ./spiral
import ./strands { Strand }

pub fn text(knitted: Chart, limit: Size) -> Text {
  spec yarns = spiral.knitting_order(knitted.rows, knitted.stitches)
  spec listed = spiral.long_strands_across_rows(yarns, knitted.stitches, limit)
  claim result
    == printout.first_list(knitted.rows, limit, listed.size > 0)
      + printout.second_list(listed, yarns, knitted.stitches, limit)

  order = spiral.knitting_order(knitted.rows, knitted.stitches)
  found = spiral.long_strands_across_rows(order, knitted.stitches, limit)
  first_list(knitted.rows, limit, found.size > 0)
    + second_list(found, order, knitted.stitches, limit)
}

// Has a line for each row with long strands, in knitting order.
fn first_list(rows: [List<Yarn>], limit: Size, has_second_list: Bool) -> Text {
  claim result == printout.first_list(rows, limit, has_second_list)

  var lines = "", count = 0
  for index, row in rows {
    invariant lines == printout.first_list_lines(rows, limit, index)
    invariant count == printout.strand_count(rows, limit, index)
    invariant if count == 0 { lines.is_empty() }

    found = strands.long_strands(row, limit)
    if found.is_empty() { continue }

    count += found.size
    entries = found.map(strand => first_list_entry(strand, row))
    lines.add("Row {index + 1}: {entries.join("; ")}\n")
  }

  if count == 0 and has_second_list { return "No strand within a row is {longer_than(limit)}.\n" }
  if count == 0 { return "No strand is {longer_than(limit)}.\n" }

  "{total(count, limit)}. Catch the yarn that's named as you knit these stitches.\n{lines}"
}

fn second_list(found: [Strand], order: [Yarn], stitches: Count, limit: Size) -> Text {
  claim result == printout.second_list(found, order, stitches, limit)

  if found.is_empty() { return "" }

  lines = found.map(strand => second_list_entry(strand, order, stitches))
  "\nFrom one row into the next, {total(found.size, limit)}."
    + " Catch the yarn that's named here too.\n{lines.join("\n")}\n"
}

fn total(count: Int, limit: Size) -> Text {
  "{count.with_noun("strand is", "strands are")} {longer_than(limit)}"
}

fn longer_than(limit: Size) -> Text { "longer than {limit.with_noun("stitch", "stitches")}" }

fn carried_behind(knitted: Yarn) -> Yarn {
  if knitted is :main { :contrast } else { :main }
}

fn first_list_entry(strand: Strand, row: [Yarn]) -> Text {
  require strand.first < row.size, 1 <= strand.length <= row.size
  claim if strands.is_strand(row, strand.first, strand.length) {
    result == printout.first_list_entry(strand, row)
  }

  carried = carried_behind(row[strand.first])
  end = strand.first + strand.length
  (last, remark) = if strand.length == row.size {
    (end, ", all the way around")
  } else if end > row.size {
    (end - row.size, ", across the join")
  } else {
    (end, "")
  }

  "{carried.name} {strand.first + 1}-{last} ({strand.length}{remark})"
}

fn second_list_entry(strand: Strand, order: [Yarn], stitches: Count) -> Text {
  require strand.first < order.size, strand.length >= 1
  claim result == printout.second_list_entry(strand, order, stitches)

  (first, last) = (strand.first, strand.first + strand.length - 1)
  "Row {first / stitches + 1} stitch {first % stitches + 1}"
    + " to row {last / stitches + 1} stitch {last % stitches + 1}:"
    + " {carried_behind(order[first]).name} ({strand.length})"
}
