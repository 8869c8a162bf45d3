// The presets. Every number is in 65,536ths.
//
// A step is two units of Gray-Scott's time, which makes the pattern repeat about every 10 stitches.
// So `feed` is 2F, and `drain` is 2(F + k). Spots with F below about 0.04 pulse, and on a small hat
// they often all die at once.
pub table Pattern | feed: u16 | drain: u16 | least_dye: u16 | most_dye: u16 {
  spots           | 6291      | 15_008     | 5900           | 26_200  // F = 0.048, k = 0.0665
  mazes           | 7864      | 16_122     | 13_800         | 65_535  // F = 0.060, k = 0.063
}

pub type Yarn = main | contrast

// A spot's middle has the most dye, and goes back to the main color, like a leopard's rosette.
pub fn Pattern.yarn(self, dye: u16) -> Yarn {
  if @least_dye <= dye <= @most_dye { :contrast } else { :main }
}

expect Pattern.spots.yarn(0) == :main
expect Pattern.spots.yarn(15_000) == :contrast
expect Pattern.spots.yarn(30_000) == :main
expect Pattern.mazes.yarn(30_000) == :contrast
