// Cuts a hat into bands of rows, one for each core. Every plan grows the same chart, so the times
// here, which were measured on one Xeon, only affect the speed.
import ./dish { Count, Hat }
import ./grid { lanes }

const nanos_per_vector = 4                // to step 32 stitches once
const nanos_per_round = 3000              // to hand out the bands, and hear that all are done
const nanos_to_start = 200_000            // to start the threads
const margins = [16, 12, 10, 8, 6, 4, 2]  // Each divides a lap, so that no round is cut short.

// The bands take `margin` steps in a round, and then swap that many rows with their neighbors.
pub data Plan { bands: Count = 1, margin: Size = 0 } where (bands == 1) == (margin == 0)

pub fn quickest(hat: Hat, steps: Size, cores: Count) -> Plan {
  var best = Plan {}
  if steps == 0 { return best }

  for bands in 2..=cores {
    for margin in margins {
      plan = Plan { bands, margin }
      if plan.fits(hat.rows) and plan.step_nanos(hat, steps) < best.step_nanos(hat, steps) {
        best = plan
      }
    }
  }

  best
}

// A band's margin has to come from its next neighbor alone.
pub fn Plan.fits(self, rows: Count) -> Bool {
  for band in 0..@bands {
    if @first_row(band + 1, rows) - @first_row(band, rows) < @margin { return false }
  }

  true
}

// Gives every band the same work. The first and last have only one margin, so they get more rows.
pub fn Plan.first_row(self, band: Size, rows: Count) -> Int {
  if band == 0 { return 0 }
  if band == @bands { return rows }
  (band * @work(rows)).ceil_div(@bands) - (2 * band - 1) * @margin_work()
}

// The work of a step in all the bands, counted in rows.
fn Plan.work(self, rows: Count) -> Int { rows + 2 * (@bands - 1) * @margin_work() }

// Half of a margin is stepped on average, and fetching it from another core costs about three rows.
fn Plan.margin_work(self) -> Int { @margin / 2 + 3 }

fn Plan.step_nanos(self, hat: Hat, steps: Size) -> Int {
  require steps > 0

  stepping = nanos_per_vector * hat.stitches.ceil_div(lanes) * @work(hat.rows) / @bands
  if @bands == 1 {
    stepping
  } else {
    stepping + nanos_per_round / @margin + nanos_to_start / steps
  }
}
