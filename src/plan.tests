type Side = Int where 1 <= it <= 3000

test "the bands cover the hat, and each can fill its neighbors' margins" (
  stitches: Side,
  rows: Side,
  steps: Size,
  cores: Bands,
) {
  plan = quickest(Hat { stitches, rows }, steps, cores)
  expect plan.bands <= cores
  expect plan.first_row(0, rows) == 0 and plan.first_row(plan.bands, rows) == rows
  for band in 0..plan.bands {
    expect plan.first_row(band + 1, rows) - plan.first_row(band, rows) >= max(plan.margin, 1)
  }
}

test "threads are only used where there's enough work for them" {
  expect quickest(Hat { stitches: 120, rows: 60 }, 20_000, 4).bands == 4
  expect quickest(Hat { stitches: 120, rows: 60 }, 100, 4).bands == 1
  expect quickest(Hat { stitches: 64, rows: 20 }, 20_000, 4).bands == 1
  expect quickest(Hat { stitches: 4000, rows: 3 }, 20_000, 4).bands == 1
}

test "the largest hats can be planned" {
  hat = each(Hat { stitches: 1 << 48, rows: 1 }, Hat { stitches: 1, rows: 1 << 48 })
  expect quickest(hat, 1 << 56, 256).fits(hat.rows)
}
