// Grows a dish for a number of steps, on one core.
//
// Levels are whole numbers, so a pattern that has settled often repeats exactly, every 2, 4, 6 or
// 12 steps. Once every level is what it was a lap of steps ago, further laps can't change anything,
// and they're skipped.
import ./dish { Count, Dish }
import ./grid { Grid, Repeat }
import ./model { Recipe }
import ./pattern { Pattern }
import ./plain

// A multiple of the usual periods. Any length gives the same chart.
pub const steps_in_lap = 240

pub fn grow(take start: Dish, pattern: Pattern, steps: Size, lap: Count = steps_in_lap) -> Dish {
  // It grows exactly what the plain version does.
  claim result == plain.grow(old start, pattern, steps)
  claim Recipe { start: old start, pattern }.leads_to(steps, result)

  spec recipe = Recipe { start, pattern }
  var whole = Grid(start, pattern, 0, start.hat.rows, 0)
  while whole.repeat is none and steps - whole.age >= lap {
    whole.advance(lap)
    whole.end_lap()
  }

  spec stopped_at = whole.age
  whole.advance(steps_needed(steps - whole.age, whole.repeat))
  var grown = start
  whole.write_cells(edit grown)
  prove recipe.leads_to(whole.age, grown)
  proof if whole.repeat is some(repeat) {
    model.skips_periods(recipe, repeat.from, repeat.to, whole.age, steps - whole.age, grown)
  }

  proof model.only_one_dish(recipe, steps, grown, plain.grow(recipe.start, pattern, steps))
  grown
}

// Leaves out the whole periods, if every row of the hat has repeated.
pub fn steps_needed(steps: Size, repeat: Repeat?) -> Size {
  if repeat is some(seen) { steps % (seen.to - seen.from) } else { steps }
}
