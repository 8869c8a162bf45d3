// Cuts a hat into bands of rows, one for each core. Every plan grows the same chart, so the times
// here, which were measured on one Xeon, only affect the speed.
import ./dish { Count, Hat }
import ./growth { steps_in_lap }
import ./strips { lanes }

const nanos_per_vector = 4    // to step 32 stitches once
const nanos_per_round = 1500  // to post rows, and hear of the neighbors'
const nanos_per_poll = 5
const nanos_to_start = 1_000_000          // to start the threads, or to wake one up
pub const margins = [12, 10, 8, 6, 4, 2]  // Each divides a lap, so that no round is cut short.

pub const most_bands = 256  // Stet starts no more cores than this.
pub type Bands = Int where 1 <= it <= most_bands
pub type Margin = Int where 0 <= it <= steps_in_lap  // No round is longer than a lap.

pub data Plan {
  bands: Bands = 1,
  margin: Margin = 0,   // the steps in a round, and the rows that are swapped after it
  patience: Int = 0,    // how often a band polls for its neighbor's rows before it gives up
  good_run: Count = 1,  // the steps that make up for the time lost by giving up
} where (bands == 1) == (margin == 0)

pub fn quickest(hat: Hat, steps: Size, cores: Bands) -> Plan {
  claim result.fits(hat.rows)

  var best = Plan {}
  if steps == 0 { return best }

  for bands in 2..=cores {
    invariant best.fits(hat.rows)

    for margin in margins {
      plan = Plan { bands, margin }
      if plan.fits(hat.rows) and plan.step_nanos(hat, steps) < best.step_nanos(hat, steps) {
        best = plan
      }
    }
  }

  // Setting a band up can take as long as a hundred steps. One that's later has lost its core.
  step = best.vector_nanos(hat)
  longest_wait = nanos_to_start + 100 * step
  Plan { ..best, patience: longest_wait / nanos_per_poll, good_run: 3 * longest_wait / step }
}

// A band's margin has to come from its next neighbor alone.
pub fn Plan.fits(self, rows: Count) -> Bool {
  claim never panics
  claim terminates
  claim result == every band in 0..@bands { @rows_in(band, rows) >= @margin }

  for band in 0..@bands {
    if @rows_in(band, rows) < @margin { return false }
  }

  true
}

fn Plan.rows_in(self, band: Size, rows: Count) -> Int {
  @first_row(band + 1, rows) - @first_row(band, rows)
}

// Gives every band the same work. The first and last have only one margin, so they get more rows.
pub fn Plan.first_row(self, band: Size, rows: Count) -> Int {
  if band == 0 { return 0 }
  if band == @bands { return rows }
  (band * @work(rows)).ceil_div(@bands) - (2 * band - 1) * @margin_work()
}

// The work of a step in all the bands, counted in rows.
fn Plan.work(self, rows: Count) -> Int { rows + 2 * (@bands - 1) * @margin_work() }

// Half of a margin is stepped on average, and fetching it from another core costs about three rows.
fn Plan.margin_work(self) -> Int { @margin / 2 + 3 }

fn Plan.vector_nanos(self, hat: Hat) -> Int {
  nanos_per_vector * hat.stitches.ceil_div(lanes) * @work(hat.rows) / @bands
}

// The time for a step, with its share of the time that the bands spend on each other.
fn Plan.step_nanos(self, hat: Hat, steps: Size) -> Int {
  require steps > 0

  if @bands == 1 { return @vector_nanos(hat) }
  @vector_nanos(hat) + nanos_per_round / @margin + nanos_to_start / steps
}
