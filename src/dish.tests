type Side = Int where 1 <= it <= 20

test "a seed repeats its starting pattern, and another seed gives another" {
  hat = Hat { stitches: 120, rows: 60 }
  expect seeded(hat, 1) == seeded(hat, 1)
  expect seeded(hat, 1) != seeded(hat, 2)
}

test "even the smallest hat starts with some dye" (stitches: Side, rows: Side, seed: u64) {
  expect seeded(Hat { stitches, rows }, seed).cells.any(cell => cell.dye > 0)
}

test "the stitches at the join get their share of the drops" {
  var dyed = [0; 12]
  for seed in 0..600 {
    for at, cell in seeded(Hat { stitches: 12, rows: 1 }, u64(seed)).cells {
      if cell.dye > 0 { dyed[at] += 1 }
    }
  }

  // One drop covers 4 of the 12 stitches, so each should be dyed about 200 times.
  expect dyed.all(times => 160 <= times <= 240)
}

test "a shift moves each cell around its own row" (stitches: Side, rows: Side, distance: Int) {
  cells = List.filled_by(stitches * rows, at => Cell { food: u16(at), dye: u16(at + 1) })
  moved = Dish { hat: Hat { stitches, rows }, cells }.shifted(distance)
  for at, cell in cells {
    stitch = (at + distance.floor_mod(stitches)) % stitches
    expect moved.row(at / stitches)[stitch] == cell
  }
}
