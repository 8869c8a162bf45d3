// The presets. Every number is in 65,536ths.
//
// A step is two units of Gray-Scott's time, which makes the pattern repeat about every 10 stitches.
// So `feed` is 2F, and `drain` is 2(F + k). A stitch with more dye than `threshold` is knitted in
// the contrast color.
pub table Pattern | feed: u16 | drain: u16 | threshold: u16 {
  spots           | 3932      | 11_796     | 9200    // F = 0.030, k = 0.060
  mazes           | 7864      | 16_122     | 13_800  // F = 0.060, k = 0.063
}
