// The proof of `grow` leaves out the mail, and doesn't say that the bands finish or skip any laps.
import sim
import ./dish { Cell }
import ./samples { flickering_dish, noisy_dish }

type Stitches = Int where 1 <= it <= 70
type OneToFour = Int where 1 <= it <= 4
type Steps = Int where 0 <= it <= 20

fn fewest_rows(cut: Plan) -> Count {
  var rows: Count = 1
  while not cut.fits(rows) { rows += 1 }
  rows
}

// Plays the cores' part on one thread. Each turn lets that band try a round, and then all give up.
fn grow_in_turns(start: Dish, steps: Size, job: Job, turns: [Int]) -> (Dish, Size) {
  var boxes = mailboxes(start.hat, job.plan), grown = start
  with Mail = edit boxes, Progress = Tally(steps, job) {
    var bands = List.filled_by(job.plan.bands, index => Band(start, steps, job, index))
    for turn in turns { _ = bands[turn % job.plan.bands].try_round(job, 0) }
    bands.reverse()  // They can be handed in in any order.
    left = merge(gather(bands, job), edit grown, steps, proof_only(job.pattern))
    (grown, left)
  }
}

fn fair_turns(job: Job, rounds: Size) -> List<Int> {
  List.filled_by(rounds * job.plan.bands, turn => turn)
}

fn any_turns(count: Size) -> List<Int> { List.filled_by(count, _ => Sim.below(60)) }

test "bands grow what one core does, in any order and wherever they give up" (
  stitches: Stitches,
  spare_rows: OneToFour,
  more_bands: OneToFour,
  margin: OneToFour,
  lap: OneToFour,
  steps: Steps,
  turns: u8,
  pattern: Pattern,
  seed: u64,
) {
  job = Job { pattern, plan: Plan { bands: 1 + more_bands, margin }, lap }
  start = noisy_dish(Hat { stitches, rows: fewest_rows(job.plan) + spare_rows - 1 }, seed)
  (grown, left) = grow_in_turns(start, steps, job, any_turns(turns))
  expect growth.grow(grown, pattern, left) == growth.grow(start, pattern, steps)
}

test "bands grow what the plain version does, with every real margin and a real lap" (
  stitches: OneToFour,
  spare_rows: OneToFour,
  more_bands: OneToFour,
  steps: Steps,
  turns: u8,
  pattern: Pattern,
  seed: u64,
) {
  set_time_limit(120s)
  job = Job { pattern, plan: Plan { bands: 1 + more_bands, margin: sim.one_of(plan.margins) } }
  start = noisy_dish(Hat { stitches, rows: fewest_rows(job.plan) + spare_rows - 1 }, seed)

  // The bands get near the end of a lap together, and then go in any order until they give up.
  goal = steps_in_lap + steps
  rounds = (steps_in_lap - 12) / job.plan.margin
  (grown, left) = grow_in_turns(start, goal, job, fair_turns(job, rounds) + any_turns(turns))
  expect goal - left >= rounds * job.plan.margin
  expect grown == plain.grow(start, pattern, goal - left)
}

test "bands swap their rows whole, wherever the join falls in a vector" {
  job = Job { pattern: :mazes, plan: Plan { bands: 2, margin: 2 } }
  start = noisy_dish(Hat { stitches: each(1, 2, 30, 31, 32, 33, 64, 223), rows: 4 }, 7)
  expect grow_in_turns(start, 5, job, fair_turns(job, 3)) == (growth.grow(start, :mazes, 5), 0)
}

test "a hat hasn't settled while one of its bands still changes" {
  job = Job { pattern: :mazes, plan: Plan { bands: 3, margin: 2 }, lap: 2 }
  var cells = List.filled(60, Cell { food: 65_535, dye: 0 })
  cells[each(0, 30, 59)] = Cell { food: 32_768, dye: 20_000 }
  start = Dish { hat: Hat { stitches: 1, rows: 60 }, cells }
  expect grow_in_turns(start, 15, job, fair_turns(job, 8)) == (growth.grow(start, :mazes, 15), 0)
}

test "bands skip laps once they've all settled, and keep a flickering pattern in step" {
  job = Job { pattern: :mazes, plan: Plan { bands: 2, margin: 2 }, lap: each(2, 4, 6) }
  steps = (1 << 50) + each(0, 1)
  expect grow_in_turns(flickering_dish(), steps, job, fair_turns(job, 120))
    == (growth.grow(flickering_dish(), :mazes, steps), 0)
}

test "bands skip real laps, with every real margin" {
  job = Job { pattern: :mazes, plan: Plan { bands: 3, margin: each(plan.margins) } }
  start = dish.seeded(Hat { stitches: 2, rows: fewest_rows(job.plan) }, 1)
  settled = plain.grow(start, :mazes, 12 * steps_in_lap + 7)
  expect plain.grow(settled, :mazes, steps_in_lap) == settled
  expect settled.cells.any(cell => cell.dye > 10_000)

  turns = fair_turns(job, 16 * steps_in_lap / job.plan.margin)
  expect grow_in_turns(start, (steps_in_lap << 40) + 7, job, turns) == (settled, 0)
}

test "bands agree on when to stop, even if some are laps ahead" (margin: OneToFour, steps: Steps) {
  job = Job { pattern: :spots, plan: Plan { bands: 5, margin }, lap: 2 }
  hat = Hat { stitches: 1, rows: fewest_rows(job.plan) }
  bare = Dish { hat, cells: List.filled(hat.rows, Cell { food: 65_535, dye: 0 }) }
  turns = any_turns(40) + fair_turns(job, 12)
  expect grow_in_turns(bare, 1000 + steps, job, turns) == (bare, 0)
}

test "cores that run at once grow what one does, however soon they give up" {
  cut = Plan { bands: 3, margin: 2, patience: each(0, 300), good_run: each(1, 3) }
  job = Job { pattern: :mazes, plan: cut, lap: 4 }
  start = noisy_dish(Hat { stitches: 3, rows: fewest_rows(job.plan) }, 7)
  steps = each(0, 5, 40)
  expect simulate(only: [], () => grow(start, steps, job)) == growth.grow(start, :mazes, steps)
}

test "cores that run at once grow what the plain version does, on a real margin and lap" {
  set_time_limit(120s)
  cut = Plan { bands: 3, margin: 12, patience: each(0, 300), good_run: 24 }
  job = Job { pattern: :spots, plan: cut }
  start = noisy_dish(Hat { stitches: 2, rows: fewest_rows(cut) }, 7)
  steps = 2 * steps_in_lap + 5
  expected = plain.grow(start, :spots, steps)
  expect simulate(only: [], () => grow(start, steps, job)) == expected
}
