// Grows a dish for a number of steps, on one core.
//
// Levels are whole numbers, so a pattern that has settled often repeats exactly, every 2, 4, 6 or
// 12 steps. Once every level is what it was a lap of steps ago, further laps can't change anything,
// and they're skipped.
import ./dish { Count, Dish }
import ./grid { Grid }
import ./pattern { Pattern }

// A multiple of the usual periods. Any length gives the same chart.
pub const steps_in_lap = 240

pub fn grow(take start: Dish, pattern: Pattern, steps: Size, lap: Count = steps_in_lap) -> Dish {
  var whole = Grid(start, 0, start.hat.rows, 0), lap_ago = List<u16>(), age: Size = 0
  for _ in 0..steps / lap {
    whole.advance(pattern, lap)
    age += lap
    if whole.save(age, edit lap_ago) { break }
  }

  whole.advance(pattern, steps % lap)
  var grown = start
  whole.write_cells(age + steps % lap, edit grown.cells[..])
  grown
}
