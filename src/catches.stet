// Chooses the stitches at which the carried yarn is caught. It follows the needles, so every index
// here counts stitches in knitting order, as in spiral.stet.
import ./dish { Count }
import ./pattern { Yarn }

// Says for each stitch whether it's a catch.
pub fn place(order: [Yarn], stitches: Count, limit: Size) -> List<Bool> {
  var caught = List.filled(order.size, false), first: Size = 0
  for last, yarn in order {
    if last + 1 < order.size and order[last + 1] == yarn { continue }

    catch_strand(edit caught, first, last + 1, stitches, limit)
    first = last + 1
  }

  caught
}

fn catch_strand(edit caught: [Bool], first: Size, end: Size, stitches: Count, limit: Size) {
  var rest = first
  while end - rest > limit {
    at = next_catch(caught, rest, end, stitches, limit)
    caught[at] = true
    rest = at + 1
  }
}

// The stitches in `rest..end` are what's left of a strand after its last catch.
fn next_catch(caught: [Bool], rest: Size, end: Size, stitches: Count, limit: Size) -> Size {
  require end - rest > limit, end <= caught.size

  needed = (end - rest) / (limit + 1)
  aim = rest + (end - rest + 1) / (needed + 1) - 1
  nearest_unblocked(caught, rest, rest + limit + 1, aim, stitches) else aim
}

// In a tie, returns the later stitch.
fn nearest_unblocked(caught: [Bool], first: Size, end: Size, aim: Size, stitches: Count) -> Size? {
  var nearest: Size? = none
  for at in first..end {
    if at >= stitches and caught[at - stitches] { continue }
    if nearest is some(earlier) and aim - earlier < at - aim { break }

    nearest = at
  }

  nearest
}
