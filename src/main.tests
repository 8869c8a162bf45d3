// Tests of the command line: how it's read, and then what its options change. They run the real
// main on a simulated machine. The tests of warnings, lists and directions borrow the helpers.
import server/scenarios { CommandResult, run_command }
import ./samples { Limit, first_chart_rows }

type Stitches = Int where 1 <= it <= 40
type Rows = Int where 1 <= it <= 12

pub fn with_tool(scene: fn()) { scenarios.run(main, autostart: false, scene) }

// Returns what a command prints, which has to succeed.
pub fn printed(arguments: Str) -> Text {
  ran = run_command(arguments)
  expect ran.exit_code == 0
  ran.stdout
}

test "a wrong command line is refused" with scenarios {
  (arguments, message) = each(
    ("0 60 spots", "STITCHES must be 1 to 281474976710656"),
    ("120 0 spots", "ROWS must be 1 to 281474976710656"),
    ("120 60 stripes", "PATTERN has to be one of spots, mazes"),
    ("120 60 spots --limit -1", "--limit must be at least 0, and not too large"),
    ("120 60 spots --steps -1", "--steps must be at least 0, and not too large"),
    ("99999999999 99999999999 spots", "that many stitches can't fit in memory"),
    ("24 8 mazes --jogless", "--jogless needs --directions"),
  )
  with_tool(() => {
    expect run_command(arguments)
      == CommandResult { exit_code: 2, stderr: "hatchart: {message} (see --help)\n" }
  })
}

// No list can hold more than 2^48 cells. These hats are only read, since few could be grown.
test "no hat is refused for its size unless it can't fit in memory" (stitches: Count, rows: Count) {
  most_rows = 2.pow(48) / stitches
  asked = each(min(rows, most_rows), most_rows)
  options = cli.parse<Options>("hatchart", ["{stitches}", "{asked}", "spots"])
  expect options.stitches == stitches and options.rows == asked
}

test "--help explains --directions, which takes no value" with scenarios {
  with_tool(() => {
    expect run_command("--help").stdout.contains("\n  --directions  add a working chart and ")
    expect run_command("24 8 mazes --directions=yes").exit_code == 2
    expect run_command("24 8 mazes --directions yes").exit_code == 2
  })
}

test "--help explains --jogless, which takes no value" with scenarios {
  with_tool(() => {
    expect run_command("--help").stdout
      .contains("\n  --jogless     with --directions, move catches ")
    expect run_command("24 8 mazes --directions --jogless=yes").exit_code == 2
    expect run_command("24 8 mazes --directions --jogless yes").exit_code == 2
  })
}

test "the heading is the command that grows the same chart" with scenarios {
  with_tool(() => {
    ran = run_command("30 9 mazes --steps 20 --shift -4 --seed 5 --limit 3")
    again = ran.stdout.lines()[0].strip_prefix("hatchart ") else panic("no heading")
    expect run_command(again) == ran
  })
}

test "the chart has the size asked for, and --shift turns it, flags and all" (
  stitches: Stitches,
  rows: Rows,
  pattern: Pattern,
  seed: u64,
  shift: Int,
) with scenarios {
  with_tool(() => {
    arguments = "{stitches} {rows} {pattern.name} --seed {seed} --steps 10 --limit 4"
    unshifted = first_chart_rows(printed(arguments))
    expect unshifted.size == rows and unshifted.all(row => row.size == stitches)

    cut = stitches - shift.floor_mod(stitches)
    expect first_chart_rows(printed("{arguments} --shift {shift}"))
      == unshifted.map(row => "{row[cut..]}{row[..cut]}")
  })
}

test "--directions only adds to the heading and to the end of the output" (
  stitches: Stitches,
  rows: Rows,
  pattern: Pattern,
  seed: u64,
  limit: Size,
) with scenarios {
  with_tool(() => {
    arguments = "{stitches} {rows} {pattern.name} --seed {seed} --steps 10 --limit {limit}"
    (usual, ran) = (run_command(arguments), run_command("--directions {arguments}"))
    (first_line, some(rest)) = usual.stdout.cut('\n') else panic("no heading")
    expect ran.stdout.starts_with("{first_line} --directions\n{rest}\nWorking chart. ")
    expect ran.exit_code == 0 and ran.stderr == usual.stderr
  })
}

test "--jogless only adds to the heading, in either order, and moves catches" (
  stitches: Stitches,
  rows: Rows,
  pattern: Pattern,
  seed: u64,
  limit: Limit,
) with scenarios {
  with_tool(() => {
    arguments = "{stitches} {rows} {pattern.name} --seed {seed} --steps 10 --limit {limit}"
    usual = run_command("{arguments} --directions")
    ran = run_command("--jogless {arguments} --directions")
    expect ran == run_command("{arguments} --directions --jogless")

    (first_line, some(rest)) = usual.stdout.cut('\n') else panic("no heading")
    key_end = rest.find_bytes("X contrast color, with a catch") else panic("no directions")
    expect ran.stdout.starts_with("{first_line} --jogless\n{rest[..key_end]}")
    expect ran.exit_code == 0 and ran.stderr == usual.stderr
  })
}
