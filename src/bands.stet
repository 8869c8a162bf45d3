// Grows a dish on several cores, each of which keeps one band of rows.
//
// A step is over sooner than two cores can talk, so the bands overlap, and only swap rows after
// each round of several steps. A round takes microseconds, which is too short to sleep, so a band
// polls for its neighbors' rows. If they don't come, the bands give up. After a good run they just
// start again. Otherwise the machine is busy, and one core carries on, for longer each time. None
// of this timing changes the chart.
import cores
import net { ProcessCounters }
import serving
import ./dish { Count, Dish, Hat }
import ./grid { Grid, Parcel, Side }
import ./growth { steps_in_lap }
import ./model { Recipe }
import ./pattern { Pattern }
import ./plain
import ./plan { Plan }

const polls_per_look = 256

// Each band counts the rounds that it has posted. That's only a hint of when to look in a box,
// since polling the box would get in its writer's way.
const counters = serving.Counters.new(plan.most_bands)

// Two boxes lie between each pair of bands, and each call's first number picks one.
port Mail {
  post(box: Int, band: Band, side: Side)
  collect(box: Int, edit band: Band, side: Side) -> Bool
}

locked type Mailbox { parcel: Parcel, round: Size? = none }

Mailbox is Mail {
  fn post(edit self, _box: Int, band: Band, side: Side) {
    band.grid.pack(side, edit @parcel)
    @round = band.round
  }

  fn collect(self, _box: Int, edit band: Band, side: Side) -> Bool {
    if @round != band.round { return false }
    band.grid.unpack(side, @parcel)
    true
  }
}

// What the bands have to agree on. An age is a number of steps.
type Tally {
  lap: Count,
  goal: Size,             // the age to stop at
  lap_ends: List<Size>,   // each band's age at the end of its latest lap
  last_change: Size = 0,  // the end of the latest lap that changed any band
  stopped: List<Band> = [],
}

locked port Progress = Tally { end_lap, hand_in, take_bands }

type Band {
  index: Size,
  grid: Grid,
  goal: Size,  // as of this band's latest lap
  round: Size = 0,
}

pub data Job { pattern: Pattern, plan: Plan, lap: Count = steps_in_lap }

pub fn grow(take start: Dish, steps: Size, job: Job) -> Dish {
  require job.plan.fits(start.hat.rows)

  claim result.hat == old start.hat

  // It grows exactly what the plain version does, on any plan and with any timing.
  claim if is_mail_unmixed() { result == plain.grow(old start, job.pattern, steps) }

  if job.plan.bands == 1 { return growth.grow(start, job.pattern, steps, job.lap) }

  spec recipe = Recipe { start, pattern: job.pattern }
  first_steps_alone = 8 * job.plan.good_run
  var grown = start, left = steps, steps_alone = first_steps_alone
  while left > 0 {
    invariant if is_mail_unmixed() { recipe.is_on_course(steps, grown, left) }

    before = left
    bands = grow_together(grown, left, job)
    left = merge(bands, edit grown, left, proof_only(job.pattern))
    if before - left >= job.plan.good_run {
      steps_alone = first_steps_alone
    } else if left > 0 {
      alone = min(left, steps_alone)
      spec stopped = grown
      grown = growth.grow(grown, job.pattern, alone, job.lap)
      proof if is_mail_unmixed() {
        model.leaves(Recipe { start: stopped, pattern: job.pattern }, alone, grown, left - alone)
      }

      left -= alone
      steps_alone = 2 * alone
    }
  }

  proof if is_mail_unmixed() {
    model.starts_there(Recipe { start: grown, pattern: job.pattern })
    model.only_one_dish(recipe, steps, grown, plain.grow(recipe.start, job.pattern, steps))
  }

  grown
}

// What the proof has to take on trust, as it can't see inside a lock: the bands that come back
// began as this dish, and got no rows from any other. Each call makes its own boxes and bands.
pub spec fn is_mail_unmixed() -> Bool {
  every grow_together(start, _, job) returned bands {
    are_from(bands, Recipe { start, pattern: job.pattern })
  }
}

spec fn are_from(bands: [Band], recipe: Recipe) -> Bool {
  every band in bands { band.grid.origin == recipe }
}

// Grows the bands until they reach their goal or give up.
fn grow_together(start: Dish, steps: Size, job: Job) -> List<Band> {
  claim before Band.new(from, _, its_job, _) { from == start and its_job == job }

  // No other hat's rows are ever made here, so there are none for the locks to hand out.
  claim before Grid.new(its_start, its_pattern, _, _, _) {
    its_start == start and its_pattern == job.pattern
  }

  var boxes = mailboxes(start.hat, job.plan)
  with Mail = edit boxes, Progress = Tally(steps, job) {
    cores.each(job.plan.bands, index => {
      var band = Band(start, steps, job, index)
      while band.try_round(job, job.plan.patience) {}
      Progress.hand_in(band)
    })

    gather(Progress.take_bands(), job)
  }
}

// Puts the bands in order, and brings any that are behind up to the leader's age.
fn gather(take stopped: List<Band>, job: Job) -> List<Band> {
  var bands = stopped
  bands.sort_by(band => band.index)
  age = bands.map(band => band.grid.age).max() else panic("no bands")
  while bands.any(band => band.grid.age < age) {
    for edit band in bands {
      if band.grid.age < age { _ = band.try_round(job, 0) }
    }
  }

  for band in bands {
    ProcessCounters.give(counters.id(band.index), band.round + 1)
  }

  bands
}

// Puts the bands' cells in the dish, and returns how many of the steps are left. It works out for
// itself which laps can be skipped, so a wrong goal can't change the chart.
fn merge(bands: [Band], edit grown: Dish, steps: Size, pattern: ProofOnly<Pattern>) -> Size {
  spec recipe = Recipe { start: old grown, pattern }
  claim if are_from(bands, recipe) { recipe.is_on_course(steps, grown, result) }

  age = bands[0].grid.age
  var repeat = bands[0].grid.repeat, rows: Size = 0
  for band in bands {
    invariant if repeat is some(seen) { seen.to <= age }
    invariant if are_from(bands, recipe) {
      every row in 0..rows { recipe.has_row(age, grown, row) }
    }

    invariant if are_from(bands, recipe) and repeat is some(seen) {
      every row in 0..rows { recipe.has_repeated(row, seen.from, seen.to) }
    }

    if band.grid.first_row != rows or band.grid.age != age { panic("a band is out of place") }
    if band.grid.repeat != repeat { repeat = none }
    band.grid.write_cells(edit grown)
    rows += band.grid.own
  }

  if rows != grown.hat.rows { panic("a band is missing") }
  left = growth.steps_needed(steps - age, repeat)
  proof if are_from(bands, recipe) {
    prove recipe.leads_to(age, grown)
    if repeat is some(seen) {
      model.skips_periods(recipe, seen.from, seen.to, age, steps - age - left, grown)
    }

    model.leaves(recipe, steps - left, grown, left)
  }

  left
}

fn mailboxes(hat: Hat, plan: Plan) -> List<Mailbox> {
  List.filled_by(2 * (plan.bands - 1), _ => Mailbox { parcel: Parcel(hat.stitches, plan.margin) })
}

fn Tally.new(steps: Size, job: Job) -> Tally {
  Tally { lap: job.lap, goal: steps, lap_ends: List.filled(job.plan.bands, 0) }
}

// Returns the goal, which comes nearer by whole laps once there's been a lap that changed no band.
fn Tally.end_lap(edit self, band: Size, age: Size, has_changed: Bool) -> Size {
  @lap_ends[band] = age
  if has_changed { @last_change = max(@last_change, age) }
  if @lap_ends.all(lap_end => lap_end > @last_change) {
    // The leader won't hear of this until the end of its next lap.
    leader = @lap_ends.max() else age
    @goal = min(@goal, leader + @lap + @goal % @lap)
  }

  @goal
}

fn Tally.hand_in(edit self, take band: Band) { @stopped.push(band) }

fn Tally.take_bands(edit self) -> List<Band> { replace(edit @stopped, []) }

// Also posts the band's rows for the first round.
fn Band.new(start: Dish, steps: Size, job: Job, index: Size) -> Band {
  claim result.grid.origin == Recipe { start, pattern: job.pattern }

  (plan, rows) = (job.plan, start.hat.rows)
  (from, to) = (plan.first_row(index, rows), plan.first_row(index + 1, rows))
  band = Band { index, grid: Grid(start, job.pattern, from, to, plan.margin), goal: steps }
  band.post()
  band
}

// Returns false if the band is at its goal, or a neighbor's rows don't come in `patience` polls.
fn Band.try_round(edit self, job: Job, patience: Int) -> Bool {
  if @grid.age == @goal or not @collect(:below, patience) or not @collect(:above, patience) {
    return false
  }

  steps = min(job.plan.margin, min(@goal - @grid.age, job.lap - @grid.age % job.lap))
  @grid.advance(steps)
  @round += 1
  @post()
  if @grid.age % job.lap == 0 {
    @grid.end_lap()
    @goal = Progress.end_lap(@index, @grid.age, @grid.repeat is none)
  }

  true
}

fn Band.post(self) {
  for side in Side.all {
    if @grid.has_margin(side) { Mail.post(@box(side, @round), self, side) }
  }

  _ = ProcessCounters.take(counters.id(@index), 1, Int.max_value())
}

fn Band.collect(edit self, side: Side, patience: Int) -> Bool {
  if not @grid.has_margin(side) { return true }

  box = @box(side, @round + 1)
  neighbor = counters.id(if side is :below { @index - 1 } else { @index + 1 })
  for poll in 1..=patience {
    is_worth_a_look = ProcessCounters.count(neighbor) > @round or poll % polls_per_look == 0
    if is_worth_a_look and Mail.collect(box, edit self, side) { return true }
  }

  Mail.collect(box, edit self, side)
}

// The box that the band posts in for that round. Neighbors trade boxes each round, so a band only
// ever overwrites what it has just collected, and finds that box in its own cache.
fn Band.box(self, side: Side, round: Size) -> Int {
  if side is :below { 2 * @index - 2 + round % 2 } else { 2 * @index + 1 - round % 2 }
}
