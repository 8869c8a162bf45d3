// What has to be printed, in a knitter's terms. Only claims use it.
import ./pattern { Yarn }
import ./strands { is_in_long_run }

// The chart's lines, from the top row down to the one at index `lowest`.
pub spec fn lines_from(rows: [List<Yarn>], limit: Int, lowest: Int) -> [u8] {
  require lowest >= 0
  decreases rows.size - lowest

  if lowest >= rows.size { return [] }
  lines_from(rows, limit, lowest + 1)
    + symbols(rows[lowest], limit)
    + " "
    + signed_decimal(lowest + 1)
    + "\n"
}

// A row as it's printed, with stitch 1 on the right.
pub spec fn symbols(row: [Yarn], limit: Int) -> [u8] {
  opaque

  claim result.size == row.size
  claim every column in 0..row.size {
    result[column] == symbol_for(row, limit, row.size - 1 - column)
  }

  range_list(0, row.size).map(column => symbol_for(row, limit, row.size - 1 - column))
}

spec fn symbol_for(row: [Yarn], limit: Int, stitch: Int) -> u8 {
  if is_in_long_run(row, limit, stitch) {
    if row.get(stitch) == Yarn.main { '-' } else { '@' }
  } else {
    if row.get(stitch) == Yarn.main { '.' } else { '#' }
  }
}

// Read by the key, each symbol gives its stitch's color, flagged or not, and shows a flag just
// where the stitch is in a long run.
pub proof fn reads_back(row: [Yarn], limit: Int, stitch: Int) {
  require 0 <= stitch < row.size

  spec symbol = symbols(row, limit)[row.size - 1 - stitch]
  claim (symbol is '.' | '-') == (row[stitch] is :main)
  claim (symbol is '#' | '@') == (row[stitch] is :contrast)
  claim (symbol is '-' | '@') == is_in_long_run(row, limit, stitch)
}
