import ./samples { chart_of }

test "a chart of one color gets that warning, though its rows are alike too" {
  expect warning_for(chart_of(each(["..", ".."], ["##", "##"], ["##"], ["."]))) == :one_color
}

test "plain stripes may go around the hat, or be upright" {
  rows = each(["..", "##"], ["..", "##", "##"], [".", "#"], [".##", ".##"], ["#.."])
  expect warning_for(chart_of(rows)) == :plain_stripes
}

test "a chart that's one stitch away from plain stripes gets no warning" {
  var chart = chart_of(each(["....", "####", "...."], [".##.", ".##.", ".##."]))
  edit yarn = chart.rows[each(0..3)][each(0..4)]
  yarn = if yarn is :main { :contrast } else { :main }
  expect warning_for(chart) is none
}
