# Spotted Hat Knitting Charts

`hatchart` grows two-color knitting charts that wrap around a hat without a seam.
