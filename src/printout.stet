// What has to be printed, in a knitter's terms. Only claims use it.
import ./directions { Instruction, Stitch, instructions }
import ./dish { Count, wrapped }
import ./pattern { Yarn }
import ./strands { Strand, is_in_long_run, long_strands }

// Either chart. `lines` has each row's symbols, from the brim up.
pub spec fn framed(key: [u8], ruler: (Text, Text), lines: [[u8]]) -> [u8] {
  (numbers, ticks) = ruler
  key + numbers + "\n" + ticks + "\n" + numbered_from(lines, 0) + ticks + "\n" + numbers + "\n"
}

// The lines with their rows' numbers, from the top row down to the one at index `lowest`.
pub spec fn numbered_from(lines: [[u8]], lowest: Int) -> [u8] {
  require lowest >= 0
  decreases lines.size - lowest

  if lowest >= lines.size { return [] }
  numbered_from(lines, lowest + 1) + lines[lowest] + " " + signed_decimal(lowest + 1) + "\n"
}

// A row as it's printed, with stitch 1 on the right.
pub spec fn symbols(row: [Yarn], limit: Int) -> [u8] {
  opaque

  claim result.size == row.size
  claim every column in 0..row.size {
    result[column] == symbol_for(row, limit, row.size - 1 - column)
  }

  range_list(0, row.size).map(column => symbol_for(row, limit, row.size - 1 - column))
}

spec fn symbol_for(row: [Yarn], limit: Int, stitch: Int) -> u8 {
  if is_in_long_run(row, limit, stitch) {
    if row.get(stitch) == Yarn.main { '-' } else { '@' }
  } else {
    if row.get(stitch) == Yarn.main { '.' } else { '#' }
  }
}

// Read by the key, each symbol gives its stitch's color, flagged or not, and shows a flag just
// where the stitch is in a long run.
pub proof fn reads_back(row: [Yarn], limit: Int, stitch: Int) {
  require 0 <= stitch < row.size

  spec symbol = symbols(row, limit)[row.size - 1 - stitch]
  claim (symbol is '.' | '-') == (row[stitch] is :main)
  claim (symbol is '#' | '@') == (row[stitch] is :contrast)
  claim (symbol is '-' | '@') == is_in_long_run(row, limit, stitch)
}

// The list that takes each row as a ring, under its total.
pub spec fn first_list(rows: [List<Yarn>], limit: Size, has_second_list: Bool) -> [u8] {
  summary(strand_count(rows, limit, rows.size), limit, has_second_list)
    + first_list_lines(rows, limit, rows.size)
}

spec fn summary(count: Int, limit: Int, has_second_list: Bool) -> [u8] {
  if count == 0 {
    return (if has_second_list { "No strand within a row is" } else { "No strand is" })
      + too_long(limit)
      + "\n"
  }

  strands_are(count)
    + too_long(limit)
    + " Catch the yarn that's named as you knit these stitches.\n"
}

spec fn strands_are(count: Int) -> [u8] {
  decimal_with_commas(count) + if count == 1 { " strand is" } else { " strands are" }
}

spec fn too_long(limit: Int) -> [u8] {
  " longer than " + decimal_with_commas(limit) + if limit == 1 { " stitch." } else { " stitches." }
}

// The long strands in the first `end` rows.
pub spec fn strand_count(rows: [List<Yarn>], limit: Size, end: Int) -> Int {
  require end <= rows.size
  claim result >= 0

  if end <= 0 {
    0
  } else {
    strand_count(rows, limit, end - 1) + long_strands(rows[end - 1], limit).size
  }
}

// A line for each of the first `end` rows that has long strands.
pub spec fn first_list_lines(rows: [List<Yarn>], limit: Size, end: Int) -> [u8] {
  require end <= rows.size

  if end <= 0 { return [] }
  (earlier, row) = (first_list_lines(rows, limit, end - 1), rows[end - 1])
  entries = long_strands(row, limit).map(strand => first_list_entry(strand, row))
  if entries.is_empty() { return earlier }
  earlier + "Row " + signed_decimal(end) + ": " + entries.join("; ") + "\n"
}

// Names the yarn that isn't being knitted, the first and last stitches that it passes behind, and
// how many those are.
pub spec fn first_list_entry(strand: Strand, row: [Yarn]) -> [u8] {
  opaque

  carried = if row.get(strand.first) == Yarn.contrast { "main" } else { "contrast" }
  last = wrapped(strand.first + strand.length - 1, max(row.size, 1))
  remark = if strand.length == row.size {
    ", all the way around"
  } else if last < strand.first {
    ", across the join"
  } else {
    ""
  }

  carried
    + " "
    + signed_decimal(strand.first + 1)
    + "-"
    + signed_decimal(last + 1)
    + " ("
    + signed_decimal(strand.length)
    + remark
    + ")"
}

// The strands that run from one row into the next, after a blank line and their total. With no
// strands, nothing is printed.
pub spec fn second_list(found: [Strand], order: [Yarn], stitches: Count, limit: Int) -> [u8] {
  if found.is_empty() { return [] }
  "\nFrom one row into the next, "
    + strands_are(found.size)
    + too_long(limit)
    + " Catch the yarn that's named here too.\n"
    + found.map(strand => second_list_entry(strand, order, stitches)).join("\n")
    + "\n"
}

// Gives the first and last stitches that the yarn passes behind, that yarn, and the length.
pub spec fn second_list_entry(strand: Strand, order: [Yarn], stitches: Count) -> [u8] {
  opaque

  "Row "
    + place(strand.first, stitches)
    + " to row "
    + place(strand.first + strand.length - 1, stitches)
    + (if order.get(strand.first) == Yarn.contrast { ": main (" } else { ": contrast (" })
    + signed_decimal(strand.length)
    + ")"
}

// The row and the stitch that a knitter is at, after knitting `done` stitches.
spec fn place(done: Int, stitches: Count) -> [u8] {
  signed_decimal(done / stitches + 1) + " stitch " + signed_decimal(done % stitches + 1)
}

// The line on standard error for a chart that isn't the pattern that was asked for.
pub spec fn warning(rows: [List<Yarn>]) -> [u8]? {
  opaque

  advice = " Try another --seed or a larger hat."
  if not has_both_colors(rows) { return "hatchart: the chart came out in one color." + advice }

  is_each_row_one_color = every row in rows { not (row.has(:main) and row.has(:contrast)) }
  are_rows_alike = every row in rows {
    every other in rows { row == other }
  }

  if is_each_row_one_color or are_rows_alike {
    "hatchart: the chart came out as plain stripes." + advice
  } else {
    none
  }
}

spec fn has_both_colors(rows: [List<Yarn>]) -> Bool {
  (any row in rows { row.has(:main) }) and any row in rows { row.has(:contrast) }
}

// A row of the working chart, with stitch 1 on the right.
pub spec fn working_symbols(row: [Stitch]) -> [u8] {
  opaque

  claim result.size == row.size
  claim every column in 0..row.size { result[column] == working_symbol(row[row.size - 1 - column]) }

  row.reversed().map(stitch => working_symbol(stitch))
}

spec fn working_symbol(stitch: Stitch) -> u8 {
  if stitch.is_catch {
    if stitch.yarn is :main { 'o' } else { 'X' }
  } else {
    if stitch.yarn is :main { '.' } else { '#' }
  }
}

// A line for each of the first `end` rows.
pub spec fn written_rows(rows: [List<Stitch>], end: Int) -> [u8] {
  require end <= rows.size

  if end <= 0 { return [] }
  entries = instructions(rows[end - 1]).map(instruction => instruction_text(instruction))
  written_rows(rows, end - 1) + "Row " + signed_decimal(end) + ": " + entries.join(", ") + "\n"
}

pub spec fn instruction_text(instruction: Instruction) -> [u8] {
  opaque

  "k"
    + signed_decimal(instruction.count)
    + (if instruction.stitch.yarn is :contrast { " CC" } else { " MC" })
    + (if instruction.stitch.is_catch { " (catch)" } else { "" })
}

pub spec fn totals(rows: [List<Stitch>]) -> [u8] {
  stacked = stacked_count(rows, rows.size)
  "Stitches: "
    + decimal_with_commas(rows.sum(row => row.count(stitch => stitch.yarn is :main)))
    + " MC, "
    + decimal_with_commas(rows.sum(row => row.count(stitch => stitch.yarn is :contrast)))
    + " CC. Catches: "
    + decimal_with_commas(rows.sum(row => row.count(stitch => stitch.is_catch)))
    + (if stacked == 0 { [] } else { ". Stacked: " + decimal_with_commas(stacked) })
    + ".\n"
}

// The catches in the first `end` rows that sit directly above another.
pub spec fn stacked_count(rows: [List<Stitch>], end: Int) -> Int {
  require end <= max(rows.size, 1)
  claim result >= 0

  if end <= 1 { return 0 }
  stacked_count(rows, end - 1) + stacked_on(rows[end - 2], rows[end - 1], rows[end - 1].size)
}

// How many of the first `end` stitches are catches in both rows.
pub spec fn stacked_on(below: [Stitch], row: [Stitch], end: Int) -> Int {
  range_list(0, end).count(at => row.get(at)?.is_catch == true and below.get(at)?.is_catch == true)
}

pub spec fn first_stitch_notice(rows: [List<Stitch>], is_jogless: Bool) -> [u8] {
  numbers = rows_that_begin_with_a_catch(rows, rows.size)
  if not is_jogless or numbers.is_empty() { return [] }
  "Still a catch on stitch 1: row"
    + (if numbers.size > 1 { "s " } else { " " })
    + numbers.join(", ")
    + ".\n"
}

// The numbers of those among the first `end` written rows whose first instruction is a catch.
pub spec fn rows_that_begin_with_a_catch(rows: [List<Stitch>], end: Int) -> [[u8]] {
  require end <= rows.size

  if end <= 0 { return [] }
  earlier = rows_that_begin_with_a_catch(rows, end - 1)
  if instructions(rows[end - 1]).first() is some(instruction) and instruction.stitch.is_catch {
    earlier + [signed_decimal(end)]
  } else {
    earlier
  }
}
