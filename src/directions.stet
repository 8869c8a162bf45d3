// What a knitter works from: the chart's colors, with every catch placed.
import ./catches
import ./chart { Chart }
import ./dish { Count }
import ./frame
import ./pattern { Yarn }
import ./printout
import ./spiral

pub data Stitch { yarn: Yarn, is_catch: Bool }

// A part of a written row, which says to knit `count` stitches that are all alike.
pub data Instruction { stitch: Stitch, count: Size }

// Only `new` can make one, so `is_jogless` is always how its catches were placed.
pub type Directions {
  pub readonly stitches: Count,
  pub readonly rows: List<List<Stitch>>,
  pub readonly is_jogless: Bool,
} where every row in rows { row.size == stitches }

pub fn Directions.new(knitted: Chart, limit: Size, is_jogless: Bool) -> Directions {
  spec order = spiral.knitting_order(knitted.rows, knitted.stitches)
  spec placed = catches.place(order, knitted.stitches, limit, is_jogless)
  claim result.stitches == knitted.stitches, result.rows.size == knitted.rows.size
  claim result.is_jogless == is_jogless

  // Each stitch keeps its color, and is a catch just if one was placed there.
  claim every index, row in result.rows {
    every at, stitch in row {
      stitch.yarn == knitted.rows[index][at]
        and stitch.is_catch == placed[index * knitted.stitches + at]
    }
  }

  stitches = knitted.stitches
  caught = catches.place(spiral.knitting_order(knitted.rows, stitches), stitches, limit, is_jogless)
  rows = List.filled_by(knitted.rows.size, index => {
    with_catches(knitted.rows[index], caught.chunk(index, stitches))
  })

  Directions { stitches, rows, is_jogless }
}

fn with_catches(row: [Yarn], caught: [Bool]) -> List<Stitch> {
  require caught.size == row.size

  List.filled_by(row.size, at => Stitch { yarn: row[at], is_catch: caught[at] })
}

table symbol(yarn: Yarn, is_catch: Bool) -> u8 {
  :main     | false => '.'
  :main     | true  => 'o'
  :contrast | false => '#'
  :contrast | true  => 'X'
}

const key = """
  Working chart. At a catch, knit the stitch and catch the other yarn behind it.
    . main color (MC)       o main color, with a catch
    # contrast color (CC)   X contrast color, with a catch


  """

pub fn Directions.working_chart(self) -> Text {
  spec lines = @rows.map(row => printout.working_symbols(row))
  claim result == printout.framed(key, frame.ruler(@stitches), lines)

  frame.draw(key, @stitches, @rows, CatchSymbols {})
}

data CatchSymbols {}

CatchSymbols is frame.Symbols<Stitch> {
  spec fn line(self, row: [Stitch]) -> [u8] { printout.working_symbols(row) }

  fn add_row(self, edit drawn: Text, row: [Stitch]) {
    for stitch in reverse row { drawn.push(symbol(stitch.yarn, stitch.is_catch)) }
  }
}

pub fn Directions.written_rows(self) -> Text {
  claim result == printout.written_rows(@rows, @rows.size)

  var text = ""
  for index, row in @rows {
    entries = instructions(row).map(instruction => describe(instruction))
    text.add("Row {index + 1}: {entries.join(", ")}\n")
  }

  text
}

// Each catch is an instruction of its own, and every other instruction is as long as it can be.
pub fn instructions(row: [Stitch]) -> List<Instruction> {
  claim never panics
  claim terminates
  claim knitted_from(result) == row
  claim result.first()?.stitch == row.first()
  claim every instruction in result {
    if instruction.stitch.is_catch { instruction.count == 1 } else { instruction.count >= 1 }
  }

  claim every i in 1..result.size {
    result[i].stitch.is_catch or result[i].stitch != result[i - 1].stitch
  }

  var found = List<Instruction>(), first: Size = 0
  for last, stitch in row {
    invariant first <= last, knitted_from(found) == row[..first]
    invariant every at in first..last {
      last < row.size and row[at] == row[last] and not row[at].is_catch
    }

    invariant if found.last() is some(instruction) and first < row.size {
      instruction.stitch.is_catch or instruction.stitch != row[first]
    }

    if not stitch.is_catch and last + 1 < row.size and row[last + 1] == stitch { continue }

    found.push(Instruction { stitch, count: last + 1 - first })
    first = last + 1
  }

  found
}

// What a knitter gets by following the instructions.
spec fn knitted_from(written: [Instruction]) -> [Stitch] {
  written.flat_map(instruction => range_list(0, instruction.count).map(_ => instruction.stitch))
}

fn describe(instruction: Instruction) -> Text {
  claim result == printout.instruction_text(instruction)

  color = if instruction.stitch.yarn is :main { "MC" } else { "CC" }
  remark = if instruction.stitch.is_catch { " (catch)" } else { "" }
  "k{instruction.count} {color}{remark}"
}

pub fn Directions.totals(self) -> Text {
  claim result == printout.totals(@rows)

  main = @rows.sum(row => row.count(stitch => stitch.yarn is :main))
  contrast = @rows.sum(row => row.count(stitch => stitch.yarn is :contrast))
  caught = @rows.sum(row => row.count(stitch => stitch.is_catch))
  stacked = @stacked_count()
  remark = if stacked > 0 { " Stacked: {stacked.with_commas()}." } else { "" }
  "Stitches: {main.with_commas()} MC, {contrast.with_commas()} CC."
    + " Catches: {caught.with_commas()}.{remark}\n"
}

fn Directions.stacked_count(self) -> Int {
  claim result == printout.stacked_count(@rows, @rows.size)

  var count = 0
  for index in 1..@rows.size { count += stacked_on(@rows[index - 1], @rows[index]) }

  count
}

fn stacked_on(below: [Stitch], row: [Stitch]) -> Int {
  require below.size == row.size
  claim result == printout.stacked_on(below, row, row.size)

  var count = 0
  for at, stitch in row {
    if stitch.is_catch and below[at].is_catch { count += 1 }
  }

  count
}

// For a jogless hat, a line that names the rows whose stitch 1 is still a catch, if there are any.
pub fn Directions.first_stitch_notice(self) -> Text {
  claim result == printout.first_stitch_notice(@rows, @is_jogless)

  if not @is_jogless { return "" }

  var numbers = List<Text>()
  for index, row in @rows {
    invariant numbers == printout.rows_that_begin_with_a_catch(@rows, index)

    if row[0].is_catch { numbers.push("{index + 1}") }
  }

  if numbers.is_empty() { return "" }

  noun = if numbers.size == 1 { "row" } else { "rows" }
  "Still a catch on stitch 1: {noun} {numbers.join(", ")}.\n"
}
