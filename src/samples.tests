// Starting patterns that several modules' tests use.
import random
import ./dish { Cell, Dish, Hat }

// Has any levels at all, including those that no seed leads to.
pub fn noisy_dish(hat: Hat, seed: u64) -> Dish {
  var rng = random.new(seed), cells = List<Cell>()
  for _ in 0..hat.stitches * hat.rows {
    cells.push(Cell { food: u16(rng.below(65_536)), dye: u16(rng.below(65_536)) })
  }

  Dish { hat, cells }
}

// Grown as mazes, from step 208 on this one swaps between two sets of levels.
pub fn flickering_dish() -> Dish { dish.seeded(Hat { stitches: 9, rows: 4 }, 10) }
