// Compares the built program with the plain version, on whole hats. The proofs cover the source,
// and this also covers what the compiler and real threads make of it.
import exec
import /src/chart { Chart }
import /src/dish { Hat }
import /src/first_chart
import /src/lists
import /src/pattern { Pattern }
import /src/plain
import /src/plan

data Case { stitches: Int, rows: Int, pattern: Pattern, steps: Size }

// Each is long enough to be cut into bands, and stops partway through a lap and a round.
const cases = [
  Case { stitches: 120, rows: 60, pattern: :spots, steps: 5003 },
  Case { stitches: 97, rows: 150, pattern: :mazes, steps: 1451 },
  Case { stitches: 300, rows: 41, pattern: :mazes, steps: 2503 },
  Case { stitches: 31, rows: 500, pattern: :spots, steps: 967 },
]

const core_counts: [Literal] = ["1", "2", "3", "4", "7"]

fn main() -> u8 {
  program = Env.get("PROGRAM") else panic("PROGRAM isn't set")
  for seed, case in cases {
    hat = Hat { stitches: case.stitches, rows: case.rows }
    if plan.quickest(hat, case.steps, 4).bands == 1 { panic("case {seed} needs more steps") }

    start = dish.seeded(hat, u64(seed)).shifted(-11)
    knitted = Chart(plain.grow(start, case.pattern, case.steps), case.pattern)
    line = "{hat.stitches} {hat.rows} {case.pattern.name} --limit 5 --seed {seed}"
      + " --steps {case.steps} --shift -11"
    expected = "hatchart {line}\n\n{first_chart.text(knitted, 5)}\n{lists.text(knitted, 5)}"
    for cores in core_counts {
      printed = exec.output(
        exec.any_program(program, line.words().map(word => "{word}")),
        exec.Start { settings: [exec.EnvVar { name: "STET_CORES", value: "{cores}" }] },
        timeout: 5m,
      )
      if printed != expected {
        Console.print("{line} on {cores} cores isn't the plain version's chart")
        return 1
      }
    }
  }

  0
}
