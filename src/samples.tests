// Starting patterns, charts and ways to read them back, which several modules' tests use.
import random
import ./chart { Chart }
import ./dish { Cell, Dish, Hat }
import ./pattern { Yarn }

// Has any levels at all, including those that no seed leads to.
pub fn noisy_dish(hat: Hat, seed: u64) -> Dish {
  var rng = random.new(seed), cells = List<Cell>()
  for _ in 0..hat.stitches * hat.rows {
    cells.push(Cell { food: u16(rng.below(65_536)), dye: u16(rng.below(65_536)) })
  }

  Dish { hat, cells }
}

// Grown as mazes, from step 208 on this one swaps between two sets of levels.
pub fn flickering_dish() -> Dish { dish.seeded(Hat { stitches: 9, rows: 4 }, 10) }

pub fn row_of(symbols: Str) -> List<Yarn> {
  symbols.bytes.map(symbol => if symbol == '#' { Yarn.contrast } else { Yarn.main })
}

// Takes the rows from the brim up, each from stitch 1 on.
pub fn chart_of(rows: [Str]) -> Chart {
  Chart { stitches: rows[0].size, rows: rows.map(row => row_of(row)) }
}

pub type Few = Int where 1 <= it <= 6
pub type Length = Int where 1 <= it <= 14
pub type Limit = Int where 0 <= it <= 12

// Knits runs of each color in turn, and fills up with the next color. Stitches that were drawn one
// by one would seldom cover a row.
pub fn chart_of_runs(stitches: Few, rows: Few, runs: [Length]) -> Chart {
  var colors = "", yarn = "#", other = "."
  for length in runs {
    colors.add(yarn.repeat(length))
    swap(edit yarn, edit other)
  }

  colors.add(yarn.repeat(stitches * rows))
  chart_of(List.filled_by(rows, row => colors[row * stitches..(row + 1) * stitches]))
}

// These two return a printed chart's rows from the brim up, each from stitch 1 on.
pub fn first_chart_rows(printed: Str) -> List<Text> { rows_drawn_with(".-#@", printed) }

pub fn working_chart_rows(printed: Str) -> List<Text> { rows_drawn_with(".o#X", printed) }

fn rows_drawn_with(symbols: Str, printed: Str) -> List<Text> {
  var rows = List<Text>()
  for line in reverse printed.lines() {
    (drawn, _) = line.cut(' ')
    if drawn.is_empty() or not drawn.bytes.all(c => symbols.has(c)) { continue }

    var row = ""
    for c in reverse drawn.bytes { row.push(c) }
    rows.push(row)
  }

  rows
}

// Leaves out the flags and catches.
pub fn colors_of(symbols: Str) -> Text {
  symbols.replace("-", ".").replace("o", ".").replace("@", "#").replace("X", "#")
}
