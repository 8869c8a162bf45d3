// These tests run the real main on a simulated machine.
import server/scenarios { CommandResult, run_command }

type Stitches = Int where 1 <= it <= 40
type Rows = Int where 1 <= it <= 12

fn with_tool(scene: fn()) { scenarios.run(main, autostart: false, scene) }

// Returns the symbols of each row that the command prints, from the top down.
fn printed_rows(arguments: Str) -> List<Text> {
  ran = run_command(arguments)
  expect ran.exit_code == 0
  var rows = List<Text>()
  for line in ran.stdout.lines() {
    (symbols, _) = line.cut(' ')
    if symbols.size > 0 and symbols.bytes.all(c => ".-#@".has(c)) { rows.push(symbols) }
  }

  rows
}

test "the chart has the size asked for, and --shift turns it, flags and all" (
  stitches: Stitches,
  rows: Rows,
  pattern: Pattern,
  seed: u64,
  shift: Int,
) with scenarios {
  with_tool(() => {
    arguments = "{stitches} {rows} {pattern.name} --seed {seed} --steps 10 --limit 4"
    unshifted = printed_rows(arguments)
    expect unshifted.size == rows and unshifted.all(row => row.size == stitches)

    cut = shift.floor_mod(stitches)
    expect printed_rows("{arguments} --shift {shift}")
      == unshifted.map(row => "{row[cut..]}{row[..cut]}")
  })
}

test "the heading is the command that grows the same chart" with scenarios {
  with_tool(() => {
    ran = run_command("30 9 mazes --steps 20 --shift -4 --seed 5 --limit 3")
    again = ran.stdout.lines()[0].strip_prefix("hatchart ") else panic("no heading")
    expect run_command(again) == ran
  })
}

test "a wrong command line is refused" with scenarios {
  (arguments, message) = each(
    ("0 60 spots", "STITCHES must be 1 to 281474976710656"),
    ("120 0 spots", "ROWS must be 1 to 281474976710656"),
    ("120 60 stripes", "PATTERN has to be one of spots, mazes"),
    ("120 60 spots --limit -1", "--limit must be at least 0, and not too large"),
    ("120 60 spots --steps -1", "--steps must be at least 0, and not too large"),
    ("99999999999 99999999999 spots", "that many stitches can't fit in memory"),
  )
  with_tool(() => {
    expect run_command(arguments)
      == CommandResult { exit_code: 2, stderr: "hatchart: {message} (see --help)\n" }
  })
}

test "a pattern that dies out is printed with a warning" with scenarios {
  with_tool(() => {
    ran = run_command("1 1 spots --steps 500")
    expect ran.exit_code == 0 and ran.stdout.contains("\n. 1\n")
    expect ran.stderr
      == "hatchart: the chart came out in one color. Try another --seed or a larger hat.\n"
    expect run_command("30 9 spots --steps 20").stderr == ""
  })
}

test "a strand that's only too long as it runs into the next row is listed" with scenarios {
  with_tool(() => {
    stdout = """
      hatchart 24 8 mazes --limit 7 --seed 39 --steps 20000 --shift 0

      Knit from the bottom row up, and each row from right to left.
        . main color       - main color, with a long strand behind it
        # contrast color   @ contrast color, with a long strand behind it

          20        10       1
          |         |        |
      #.......#####.......#### 8
      ##......######......#### 7
      ###.....#######......### 6
      ####.....#######.....### 5
      #####.....#######.....## 4
      #####......#######.....# 3
      ######......######...... 2
      .#####.......#####...... 1
          |         |        |
          20        10       1

      No strand within a row is longer than 7 stitches.

      From one row into the next, 1 strand is longer than 7 stitches. Catch the yarn that's named here too.
      Row 4 stitch 20 to row 5 stitch 3: main (8)

      """
    expect run_command("24 8 mazes --seed 39") == CommandResult { exit_code: 0, stdout }
  })
}
