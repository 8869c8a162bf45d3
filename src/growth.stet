// Grows a dish for a number of steps.
//
// Levels are whole numbers, so a pattern that has settled often repeats exactly, every 2, 4, 6 or
// 12 steps. Once every level is what it was a lap of steps ago, further laps can't change anything,
// and they're skipped.
import ./dish { Count, Dish }
import ./grid { Grid }
import ./pattern { Pattern }

// A multiple of the usual periods. Any length gives the same chart.
const steps_in_lap = 240

pub fn grow(start: Dish, pattern: Pattern, steps: Size, lap: Count = steps_in_lap) -> Dish {
  var growing = Grid(start), lap_ago = List<u16>()
  for _ in 0..steps / lap {
    growing.advance(pattern, lap)
    if growing.save(edit lap_ago) { break }
  }

  growing.advance(pattern, steps % lap)
  Dish { hat: start.hat, cells: growing.cells() }
}
