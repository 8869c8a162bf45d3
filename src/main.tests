// These tests run the real main on a simulated machine.
import server/scenarios { CommandResult, run_command }
import ./samples { Few, Limit, colors_of, first_chart_rows }

type Stitches = Int where 1 <= it <= 40
type Rows = Int where 1 <= it <= 12

fn with_tool(scene: fn()) { scenarios.run(main, autostart: false, scene) }

// Returns what a command prints, which has to succeed.
fn printed(arguments: Str) -> Text {
  ran = run_command(arguments)
  expect ran.exit_code == 0
  ran.stdout
}

test "the chart has the size asked for, and --shift turns it, flags and all" (
  stitches: Stitches,
  rows: Rows,
  pattern: Pattern,
  seed: u64,
  shift: Int,
) with scenarios {
  with_tool(() => {
    arguments = "{stitches} {rows} {pattern.name} --seed {seed} --steps 10 --limit 4"
    unshifted = first_chart_rows(printed(arguments))
    expect unshifted.size == rows and unshifted.all(row => row.size == stitches)

    cut = stitches - shift.floor_mod(stitches)
    expect first_chart_rows(printed("{arguments} --shift {shift}"))
      == unshifted.map(row => "{row[cut..]}{row[..cut]}")
  })
}

test "the heading is the command that grows the same chart" with scenarios {
  with_tool(() => {
    ran = run_command("30 9 mazes --steps 20 --shift -4 --seed 5 --limit 3")
    again = ran.stdout.lines()[0].strip_prefix("hatchart ") else panic("no heading")
    expect run_command(again) == ran
  })
}

test "a wrong command line is refused" with scenarios {
  (arguments, message) = each(
    ("0 60 spots", "STITCHES must be 1 to 281474976710656"),
    ("120 0 spots", "ROWS must be 1 to 281474976710656"),
    ("120 60 stripes", "PATTERN has to be one of spots, mazes"),
    ("120 60 spots --limit -1", "--limit must be at least 0, and not too large"),
    ("120 60 spots --steps -1", "--steps must be at least 0, and not too large"),
    ("99999999999 99999999999 spots", "that many stitches can't fit in memory"),
    ("24 8 mazes --jogless", "--jogless needs --directions"),
  )
  with_tool(() => {
    expect run_command(arguments)
      == CommandResult { exit_code: 2, stderr: "hatchart: {message} (see --help)\n" }
  })
}

// No list can hold more than 2^48 cells. These hats are only read, since few could be grown.
test "no hat is refused for its size unless it can't fit in memory" (stitches: Count, rows: Count) {
  most_rows = 2.pow(48) / stitches
  asked = each(min(rows, most_rows), most_rows)
  options = cli.parse<Options>("hatchart", ["{stitches}", "{asked}", "spots"])
  expect options.stitches == stitches and options.rows == asked
}

const one_color_warning =
  "hatchart: the chart came out in one color. Try another --seed or a larger hat.\n"

test "a pattern that dies out is printed with a warning" with scenarios {
  with_tool(() => {
    ran = run_command("1 1 spots --steps 500")
    expect ran.exit_code == 0 and ran.stdout.contains("\n. 1\n")
    expect ran.stderr == one_color_warning
    expect run_command("30 9 spots --steps 20").stderr == ""
  })
}

const stripes_warning =
  "hatchart: the chart came out as plain stripes. Try another --seed or a larger hat.\n"

test "plain stripes are printed with a warning" with scenarios {
  arguments = each("32 10 mazes", "120 7 spots", "40 1 mazes --limit 5", "1 12 mazes")
  with_tool(() => {
    ran = run_command(arguments)
    expect ran.exit_code == 0 and ran.stderr == stripes_warning
  })
}

// Young patterns on hats this small are often one color, stripes either way, or nearly stripes.
test "a chart gets one warning if it's one color or plain stripes, and otherwise none" (
  stitches: Few,
  rows: Few,
  pattern: Pattern,
  seed: u64,
  limit: Limit,
) with scenarios {
  (steps, extra) = (each(0, 30), each("", " --directions --jogless"))
  with_tool(() => {
    arguments = "{stitches} {rows} {pattern.name} --seed {seed} --steps {steps} --limit {limit}"
    colors = first_chart_rows(printed(arguments)).map(row => colors_of(row))
    changes_along = colors.any(row => row.contains(".#") or row.contains("#."))
    changes_up = Set.of(colors).size > 1
    expect run_command(arguments + extra).stderr == match (changes_along, changes_up) {
      (false, false) => one_color_warning
      (true, false) | (false, true) => stripes_warning
      (true, true) => ""
    }
  })
}

test "a strand that's only too long as it runs into the next row is listed" with scenarios {
  with_tool(() => {
    stdout = """
      hatchart 24 8 mazes --limit 7 --seed 39 --steps 20000 --shift 0

      Knit from the bottom row up, and each row from right to left.
        . main color       - main color, with a long strand behind it
        # contrast color   @ contrast color, with a long strand behind it

          20        10       1
          |         |        |
      #.......#####.......#### 8
      ##......######......#### 7
      ###.....#######......### 6
      ####.....#######.....### 5
      #####.....#######.....## 4
      #####......#######.....# 3
      ######......######...... 2
      .#####.......#####...... 1
          |         |        |
          20        10       1

      No strand within a row is longer than 7 stitches.

      From one row into the next, 1 strand is longer than 7 stitches. Catch the yarn that's named here too.
      Row 4 stitch 20 to row 5 stitch 3: main (8)

      """
    expect run_command("24 8 mazes --seed 39") == CommandResult { exit_code: 0, stdout }
  })
}

// Returns what the command prints below the chart.
fn printed_lists(arguments: Str) -> Text {
  printed(arguments).split_text("\n\n").list()[3..].join("\n\n")
}

test "a higher limit or a shift can take the second list away" with scenarios {
  with_tool(() => {
    expect printed_lists("24 8 mazes --seed 39 --limit 8")
      == "No strand is longer than 8 stitches.\n"
    expect printed_lists("24 8 mazes --seed 39 --shift 6")
      == "No strand is longer than 7 stitches.\n"
  })
}

test "the second list has a strand's length on the needles, even if it's flagged" with scenarios {
  with_tool(() => {
    expect printed_lists("48 12 mazes --seed 9 --limit 20") == """
      10 strands are longer than 20 stitches. Catch the yarn that's named as you knit these stitches.
      Row 1: main 38-14 (25, across the join)
      Row 2: main 38-15 (26, across the join)
      Row 4: contrast 35-10 (24, across the join)
      Row 5: contrast 35-11 (25, across the join)
      Row 6: contrast 36-13 (26, across the join)
      Row 7: contrast 44-21 (26, across the join)
      Row 8: contrast 45-21 (25, across the join)
      Row 9: contrast 46-22 (25, across the join)
      Row 11: main 41-18 (26, across the join)
      Row 12: main 42-19 (26, across the join)

      From one row into the next, 7 strands are longer than 20 stitches. Catch the yarn that's named here too.
      Row 1 stitch 38 to row 2 stitch 15: main (26)
      Row 4 stitch 35 to row 5 stitch 11: contrast (25)
      Row 5 stitch 35 to row 6 stitch 13: contrast (27)
      Row 6 stitch 36 to row 7 stitch 21: contrast (34)
      Row 7 stitch 44 to row 8 stitch 21: contrast (26)
      Row 8 stitch 45 to row 9 stitch 22: contrast (26)
      Row 11 stitch 41 to row 12 stitch 19: main (27)

      """
  })
}

test "a strand goes on through a row of one color" with scenarios {
  with_tool(() => {
    expect printed_lists("16 12 spots --seed 27") == """
      7 strands are longer than 7 stitches. Catch the yarn that's named as you knit these stitches.
      Row 1: contrast 1-16 (16, all the way around)
      Row 3: main 9-5 (13, across the join)
      Row 7: main 9-5 (13, across the join)
      Row 9: contrast 1-16 (16, all the way around)
      Row 10: contrast 10-4 (11, across the join)
      Row 11: contrast 11-3 (9, across the join)
      Row 12: contrast 11-3 (9, across the join)

      From one row into the next, 6 strands are longer than 7 stitches. Catch the yarn that's named here too.
      Row 1 stitch 1 to row 2 stitch 1: contrast (17)
      Row 3 stitch 9 to row 4 stitch 2: main (10)
      Row 6 stitch 12 to row 7 stitch 5: main (10)
      Row 8 stitch 13 to row 10 stitch 4: contrast (24)
      Row 10 stitch 10 to row 11 stitch 3: contrast (10)
      Row 11 stitch 11 to row 12 stitch 3: contrast (9)

      """
  })
}

test "a chart of one color is one strand" with scenarios {
  with_tool(() => {
    expect printed_lists("5 3 spots") == """
      No strand within a row is longer than 7 stitches.

      From one row into the next, 1 strand is longer than 7 stitches. Catch the yarn that's named here too.
      Row 1 stitch 1 to row 3 stitch 5: contrast (15)

      """
  })
}

test "a hat that's one stitch around has a strand that runs up it" with scenarios {
  with_tool(() => {
    expect printed_lists("1 3 spots --limit 1") == """
      No strand within a row is longer than 1 stitch.

      From one row into the next, 1 strand is longer than 1 stitch. Catch the yarn that's named here too.
      Row 1 stitch 1 to row 3 stitch 1: contrast (3)

      """
  })
}

test "nothing follows the top row" with scenarios {
  with_tool(() => {
    expect printed_lists("12 1 spots --limit 3") == """
      1 strand is longer than 3 stitches. Catch the yarn that's named as you knit these stitches.
      Row 1: contrast 1-12 (12, all the way around)

      """
  })
}

test "--directions only adds to the heading and to the end of the output" (
  stitches: Stitches,
  rows: Rows,
  pattern: Pattern,
  seed: u64,
  limit: Size,
) with scenarios {
  with_tool(() => {
    arguments = "{stitches} {rows} {pattern.name} --seed {seed} --steps 10 --limit {limit}"
    (usual, ran) = (run_command(arguments), run_command("--directions {arguments}"))
    (first_line, some(rest)) = usual.stdout.cut('\n') else panic("no heading")
    expect ran.stdout.starts_with("{first_line} --directions\n{rest}\nWorking chart. ")
    expect ran.exit_code == 0 and ran.stderr == usual.stderr
  })
}

test "--help explains --directions, which takes no value" with scenarios {
  with_tool(() => {
    expect run_command("--help").stdout.contains("\n  --directions  add a working chart and ")
    expect run_command("24 8 mazes --directions=yes").exit_code == 2
    expect run_command("24 8 mazes --directions yes").exit_code == 2
  })
}

// Returns what the command prints from the working chart's key on.
fn printed_directions(arguments: Str) -> Text {
  output = printed("{arguments} --directions")
  start = output.find_bytes("Working chart.") else panic("no directions")
  output[start..]
}

test "a strand that's only too long as it runs into the next row is caught" with scenarios {
  with_tool(() => {
    expect printed_directions("24 8 mazes --seed 39") == """
      Working chart. At a catch, knit the stitch and catch the other yarn behind it.
        . main color (MC)       o main color, with a catch
        # contrast color (CC)   X contrast color, with a catch

          20        10       1
          |         |        |
      #.......#####.......#### 8
      ##......######......#### 7
      ###.....#######......### 6
      ####.....#######.....### 5
      #X###.....#######.....## 4
      #####......#######.....# 3
      ######......######...... 2
      .#####.......#####...... 1
          |         |        |
          20        10       1

      Row 1: k6 MC, k5 CC, k7 MC, k5 CC, k1 MC
      Row 2: k6 MC, k6 CC, k6 MC, k6 CC
      Row 3: k1 CC, k5 MC, k7 CC, k6 MC, k5 CC
      Row 4: k2 CC, k5 MC, k7 CC, k5 MC, k3 CC, k1 CC (catch), k1 CC
      Row 5: k3 CC, k5 MC, k7 CC, k5 MC, k4 CC
      Row 6: k3 CC, k6 MC, k7 CC, k5 MC, k3 CC
      Row 7: k4 CC, k6 MC, k6 CC, k6 MC, k2 CC
      Row 8: k4 CC, k7 MC, k5 CC, k7 MC, k1 CC

      Stitches: 94 MC, 98 CC. Catches: 1.

      """
  })
}

test "a chart of one color is caught from its first stitch to its last" with scenarios {
  with_tool(() => {
    expect printed_directions("5 3 spots --limit 4") == """
      Working chart. At a catch, knit the stitch and catch the other yarn behind it.
        . main color (MC)       o main color, with a catch
        # contrast color (CC)   X contrast color, with a catch

          1
          |
      ...o. 3
      ..o.. 2
      .o... 1
          |
          1

      Row 1: k3 MC, k1 MC (catch), k1 MC
      Row 2: k2 MC, k1 MC (catch), k2 MC
      Row 3: k1 MC, k1 MC (catch), k3 MC

      Stitches: 15 MC, 0 CC. Catches: 3.

      """
  })
}

test "with a limit of 0, every stitch is a catch" with scenarios {
  with_tool(() => {
    expect printed_directions("3 2 spots --limit 0") == """
      Working chart. At a catch, knit the stitch and catch the other yarn behind it.
        . main color (MC)       o main color, with a catch
        # contrast color (CC)   X contrast color, with a catch

        1
        |
      ooo 2
      ooo 1
        |
        1

      Row 1: k1 MC (catch), k1 MC (catch), k1 MC (catch)
      Row 2: k1 MC (catch), k1 MC (catch), k1 MC (catch)

      Stitches: 6 MC, 0 CC. Catches: 6. Stacked: 3.

      """
  })
}

test "--help explains --jogless, which takes no value" with scenarios {
  with_tool(() => {
    expect run_command("--help").stdout
      .contains("\n  --jogless     with --directions, move catches ")
    expect run_command("24 8 mazes --directions --jogless=yes").exit_code == 2
    expect run_command("24 8 mazes --directions --jogless yes").exit_code == 2
  })
}

test "--jogless only adds to the heading, in either order, and moves catches" (
  stitches: Stitches,
  rows: Rows,
  pattern: Pattern,
  seed: u64,
  limit: Limit,
) with scenarios {
  with_tool(() => {
    arguments = "{stitches} {rows} {pattern.name} --seed {seed} --steps 10 --limit {limit}"
    usual = run_command("{arguments} --directions")
    ran = run_command("--jogless {arguments} --directions")
    expect ran == run_command("{arguments} --directions --jogless")

    (first_line, some(rest)) = usual.stdout.cut('\n') else panic("no heading")
    key_end = rest.find_bytes("X contrast color, with a catch") else panic("no directions")
    expect ran.stdout.starts_with("{first_line} --jogless\n{rest[..key_end]}")
    expect ran.exit_code == 0 and ran.stderr == usual.stderr
  })
}

test "--jogless moves a catch to stitch 2 in the working chart and the written row" with scenarios {
  with_tool(() => {
    usual = printed_directions("24 8 mazes --seed 39 --shift 2")
    expect usual.contains("\nRow 5: k1 CC (catch), k4 CC, k5 MC, k7 CC, k5 MC, k2 CC\n")
    expect printed_directions("24 8 mazes --seed 39 --shift 2 --jogless")
      == usual
        .replace("####X 5", "###X# 5")
        .replace("Row 5: k1 CC (catch), k4 CC,", "Row 5: k1 CC, k1 CC (catch), k3 CC,")
  })
}

test "--jogless leaves a catch on a row's last stitch, or on a hat of one stitch" with scenarios {
  (arguments, notice) = each(
    ("24 8 mazes --seed 39 --shift 1", ""),
    ("1 9 spots", "Still a catch on stitch 1: row 5.\n"),
  )
  with_tool(() => {
    expect printed_directions("{arguments} --jogless") == printed_directions(arguments) + notice
  })
}

test "--jogless moves a catch back if the yarn can't be carried to stitch 2" with scenarios {
  with_tool(() => {
    expect printed_directions("32 10 spots --seed 13").contains("""
      .....o.....o....o......o.......o 10
      .......o.......o......o......o.. 9
      """)
    expect printed_directions("32 10 spots --seed 13 --jogless").contains("""
      ......o......o......o.....o..... 10
      o......o.......o......o......o.. 9
      """)
  })
}

test "--jogless names the rows that still begin with a catch, after the totals" with scenarios {
  (arguments, ending) = each(
    ("24 8 spots --seed 45 --limit 2", "Catches: 54.\nStill a catch on stitch 1: row 7.\n"),
    ("32 10 mazes --seed 32 --limit 2", " 118.\nStill a catch on stitch 1: rows 3, 5, 7, 9.\n"),
    ("3 2 spots --limit 0", "Stacked: 3.\nStill a catch on stitch 1: rows 1, 2.\n"),
  )
  with_tool(() => {
    expect printed_directions("{arguments} --jogless").ends_with(ending)
    expect not printed_directions(arguments).contains("Still a catch")
  })
}
