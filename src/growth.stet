// Grows a dish for a number of steps.
//
// The hat is cut into bands of rows, which grow on separate cores. One step is over sooner than the
// cores can meet, so the bands overlap, and only swap rows after each round of several steps.
//
// Levels are whole numbers, so a pattern that has settled often repeats exactly, every 2, 4, 6 or
// 12 steps. Once every level is what it was a lap of steps ago, further laps can't change anything,
// and they're skipped.
import parallel
import ./dish { Cell, Count, Dish }
import ./grid { Grid }
import ./pattern { Pattern }
import ./plan { Plan }

// A multiple of the usual periods. Any length gives the same chart.
const steps_in_lap = 240

type Band { grid: Grid, lap_ago: List<u16> = [], has_settled: Bool = false }

// Band n has two parcels of rows, which are the nth of `lower` and the one after that in `upper`.
// It reads them and then packs its own rows in their place, so swapping the lists delivers them
// all.
type Growth {
  bands: List<Band>,
  margin: Size,
  parcel_size: Size,
  lower: List<u16>,
  upper: List<u16>,
  age: Size = 0,  // steps taken
}

pub fn grow(
  start: Dish,
  pattern: Pattern,
  steps: Size,
  plan: Plan = Plan {},
  lap: Count = steps_in_lap,
) -> Dish {
  require plan.fits(start.hat.rows)

  var growth = Growth(start, plan)
  for _ in 0..steps / lap {
    growth.advance(pattern, lap)
    if growth.bands.all(band => band.has_settled) { break }
  }

  growth.advance(pattern, steps % lap)
  var cells = List<Cell>()
  cells.reserve(start.cells.size)
  for band in growth.bands { band.grid.append_cells(growth.age, edit cells) }
  Dish { hat: start.hat, cells }
}

fn Growth.new(start: Dish, plan: Plan) -> Growth {
  size = grid.parcel_size(start.hat.stitches, plan.margin)
  var lower = List.filled((plan.bands + 1) * size, u16(0))
  var upper = List.filled((plan.bands + 1) * size, u16(0))
  var bands = List<Band>()
  for at in 0..plan.bands {
    (from, to) = (plan.first_row(at, start.hat.rows), plan.first_row(at + 1, start.hat.rows))
    rows = Grid(start, from, to, plan.margin)

    // The parcels go straight to the neighbors.
    rows.pack(edit upper.chunk(at, size), edit lower.chunk(at + 1, size))
    bands.push(Band { grid: rows })
  }

  Growth { bands, margin: plan.margin, parcel_size: size, lower, upper }
}

// Also has each band note whether it ends as it did in the last call.
fn Growth.advance(edit self, pattern: Pattern, steps: Size) {
  (size, end) = (@parcel_size, @age + steps)
  while @age < end {
    round = if @margin == 0 { steps } else { min(end - @age, @margin) }
    @age += round
    is_last = @age == end
    edit bands = @bands[..]
    edit lower = @lower[..]
    edit upper = @upper[size..]
    parallel.each_index(bands.size, at => {
      edit band = bands[at]
      edit low = lower.chunk(at, size)
      edit high = upper.chunk(at, size)
      band.grid.unpack(low, high)
      band.grid.advance(pattern, round)
      band.grid.pack(edit low, edit high)
      if is_last { band.has_settled = band.grid.save(end, edit band.lap_ago) }
    })

    swap(edit @lower, edit @upper)
  }
}
