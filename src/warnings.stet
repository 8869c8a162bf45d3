// Tells a knitter when a chart isn't the pattern that was asked for.
import ./chart { Chart }
import ./pattern { Yarn }
import ./printout

pub table Warning | outcome: Str {
  one_color       | "in one color"
  plain_stripes   | "as plain stripes"
}

pub fn Warning.line(self) -> Text {
  "hatchart: the chart came out {@outcome}. Try another --seed or a larger hat."
}

pub fn warning_for(knitted: Chart) -> Warning? {
  claim result?.line() == printout.warning(knitted.rows)

  if is_one_color(knitted.rows) {
    :one_color
  } else if is_each_row_one_color(knitted.rows) or are_all_alike(knitted.rows) {
    :plain_stripes
  } else {
    none
  }
}

fn is_one_color(rows: [List<Yarn>]) -> Bool {
  claim result
    == ((every row in rows { not row.has(:main) }) or every row in rows { not row.has(:contrast) })

  Yarn.all.any(yarn => rows.all(row => not row.has(yarn)))
}

fn is_each_row_one_color(rows: [List<Yarn>]) -> Bool {
  rows.all(row => row.all(yarn => yarn == row[0]))
}

fn are_all_alike(rows: [List<Yarn>]) -> Bool { rows.all(row => row == rows[0]) }
