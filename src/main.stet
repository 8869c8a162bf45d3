// hatchart STITCHES ROWS PATTERN
import cli
import cores
import io
import ./bands { Job }
import ./chart { Chart }
import ./directions { Directions }
import ./dish { Count, Hat }
import ./first_chart
import ./lists
import ./pattern { Pattern }
import ./plain
import ./plan
import ./printout
import ./warnings

// Grows a two-color knitting chart that wraps around a hat without a seam.
data Options {
  stitches: Count,       // the stitches around the hat
  rows: Count,           // the rows of the chart
  pattern: Pattern,      // spots or mazes
  limit: Size = 7,       // flag strands that pass behind more than N stitches
  seed: u64 = 1,         // each seed grows a different chart
  steps: Size = 20_000,  // how long the pattern grows
  shift: Int = 0,        // move the pattern N stitches to the left, around the hat
  // add a working chart and written rows that say where to catch the yarn, and totals
  directions: Bool,
  // with --directions, move catches off stitch 1: to stitch 2, or else the nearest that will do
  jogless: Bool,
}
  where rows <= (1 << 48) / stitches, "that many stitches can't fit in memory",
    directions or not jogless, "--jogless needs --directions"

Options is cli.Cli { stitches as "STITCHES", rows as "ROWS", pattern as "PATTERN" }

fn main() -> u8 {
  // A run that succeeds has printed the plain version's chart for its command line, and no more.
  claim if result == 0 and bands.is_mail_unmixed() {
    any cli.read<Options>(_, _, _, _, _) returned options {
      io.printed() == page(options, plain_chart(options))
    }
  }

  // It has also given that chart's warning, if it has one, and no other.
  claim if result == 0 and bands.is_mail_unmixed() {
    any cli.read<Options>(_, _, _, _, _) returned options {
      if printout.warning(plain_chart(options).rows) is some(line) {
        io.print_error.calls.size == 1 and every io.print_error(text) returned _ { text == line }
      } else {
        io.print_error never called
      }
    }
  }

  // Only a wrong command line or lost output makes it exit with another code.
  claim result == 0 or cli.read<Options> failed _ or print_page failed _

  options = cli.read<Options>("hatchart") catch e { return cli.report(e) }
  knitted = grow_chart(options)
  print_page(options, knitted) catch e {
    return io.report(1, "hatchart: the chart is incomplete: {e}")
  }

  if warnings.warning_for(knitted) is some(warning) { io.print_error(warning.line()) }

  0
}

fn grow_chart(options: Options) -> Chart {
  claim if bands.is_mail_unmixed() { result == plain_chart(options) }
  claim result.stitches == options.stitches, result.rows.size == options.rows

  hat = Hat { stitches: options.stitches, rows: options.rows }
  start = dish.seeded(hat, options.seed).shifted(options.shift)
  job = Job { pattern: options.pattern, plan: plan.quickest(hat, options.steps, cores.count()) }
  Chart(bands.grow(start, options.steps, job), options.pattern)
}

fn print_page(options: Options, knitted: Chart) {
  claim if succeeds { io.printed() == page(options, knitted) }

  // It only fails if standard output says that something was lost.
  claim if fails { Stdout.flush returned :failed(_) }

  print_chart(options, knitted)
  if options.directions {
    print_directions(Directions(knitted, options.limit, options.jogless))
  }
}

fn print_chart(options: Options, knitted: Chart) {
  claim if succeeds { io.printed() == chart_text(options, knitted) }

  io.with_stdout(add => {
    add("{heading(options)}\n")
    add(first_chart.text(knitted, options.limit))
    add("\n")
    add(lists.text(knitted, options.limit))
  })
}

fn print_directions(worked: Directions) {
  claim if succeeds { io.printed() == directions_text(worked) }

  io.with_stdout(add => {
    add("\n{worked.working_chart()}\n")
    add(worked.written_rows())
    add("\n{worked.totals()}")
    add(worked.first_stitch_notice())
  })
}

// Only claims call this.
fn plain_chart(options: Options) -> Chart {
  start = dish.seeded(Hat { stitches: options.stitches, rows: options.rows }, options.seed)
  Chart(plain.grow(start.shifted(options.shift), options.pattern, options.steps), options.pattern)
}

spec fn page(options: Options, knitted: Chart) -> [u8] {
  chart_text(options, knitted)
    + if options.directions {
      directions_text(Directions(knitted, options.limit, options.jogless))
    } else {
      []
    }
}

spec fn chart_text(options: Options, knitted: Chart) -> [u8] {
  opaque

  heading(options)
    + "\n"
    + first_chart.text(knitted, options.limit)
    + "\n"
    + lists.text(knitted, options.limit)
}

spec fn directions_text(worked: Directions) -> [u8] {
  opaque

  "\n"
    + worked.working_chart()
    + "\n"
    + worked.written_rows()
    + "\n"
    + worked.totals()
    + worked.first_stitch_notice()
}

// The command that grows this chart again.
fn heading(options: Options) -> Text {
  "hatchart {options.stitches} {options.rows} {options.pattern.name} --limit {options.limit}"
    + " --seed {options.seed} --steps {options.steps} --shift {options.shift}"
    + (if options.directions { " --directions" } else { "" })
    + if options.jogless { " --jogless\n" } else { "\n" }
}
