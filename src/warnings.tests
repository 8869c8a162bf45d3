import server/scenarios { run_command }
import ./main { printed, with_tool }
import ./pattern { Pattern }
import ./samples { Few, Limit, chart_of, colors_of, first_chart_rows }

test "a chart of one color gets that warning, though its rows are alike too" {
  expect warning_for(chart_of(each(["..", ".."], ["##", "##"], ["##"], ["."]))) == :one_color
}

test "plain stripes may go around the hat, or be upright" {
  rows = each(["..", "##"], ["..", "##", "##"], [".", "#"], [".##", ".##"], ["#.."])
  expect warning_for(chart_of(rows)) == :plain_stripes
}

test "a chart that's one stitch away from plain stripes gets no warning" {
  var chart = chart_of(each(["....", "####", "...."], [".##.", ".##.", ".##."]))
  edit yarn = chart.rows[each(0..3)][each(0..4)]
  yarn = if yarn is :main { :contrast } else { :main }
  expect warning_for(chart) is none
}

// The rest run the whole command.

const one_color_warning =
  "hatchart: the chart came out in one color. Try another --seed or a larger hat.\n"

test "a pattern that dies out is printed with a warning" with scenarios {
  with_tool(() => {
    ran = run_command("1 1 spots --steps 500")
    expect ran.exit_code == 0 and ran.stdout.contains("\n. 1\n")
    expect ran.stderr == one_color_warning
    expect run_command("30 9 spots --steps 20").stderr == ""
  })
}

const stripes_warning =
  "hatchart: the chart came out as plain stripes. Try another --seed or a larger hat.\n"

test "plain stripes are printed with a warning" with scenarios {
  arguments = each("32 10 mazes", "120 7 spots", "40 1 mazes --limit 5", "1 12 mazes")
  with_tool(() => {
    ran = run_command(arguments)
    expect ran.exit_code == 0 and ran.stderr == stripes_warning
  })
}

// Young patterns on hats this small are often one color, stripes either way, or nearly stripes.
test "a chart gets one warning if it's one color or plain stripes, and otherwise none" (
  stitches: Few,
  rows: Few,
  pattern: Pattern,
  seed: u64,
  limit: Limit,
) with scenarios {
  (steps, extra) = (each(0, 30), each("", " --directions --jogless"))
  with_tool(() => {
    arguments = "{stitches} {rows} {pattern.name} --seed {seed} --steps {steps} --limit {limit}"
    colors = first_chart_rows(printed(arguments)).map(row => colors_of(row))
    changes_along = colors.any(row => row.contains(".#") or row.contains("#."))
    changes_up = Set.of(colors).size > 1
    expect run_command(arguments + extra).stderr == match (changes_along, changes_up) {
      (false, false) => one_color_warning
      (true, false) | (false, true) => stripes_warning
      (true, true) => ""
    }
  })
}
