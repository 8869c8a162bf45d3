// Grows a dish for a number of steps.
import ./dish { Dish }
import ./grid { Grid }
import ./pattern { Pattern }

pub fn grow(start: Dish, pattern: Pattern, steps: Size) -> Dish {
  var growing = Grid(start)
  growing.advance(pattern, steps)
  Dish { hat: start.hat, cells: growing.cells() }
}
