// Chooses the stitches at which the carried yarn is caught. It follows the needles, so every index
// here counts stitches in knitting order, as in spiral.stet.
import ./dish { Count }
import ./pattern { Yarn }
import ./spiral { is_run, is_strand }

// Says for each stitch whether it's a catch.
pub fn place(order: [Yarn], stitches: Count, limit: Size) -> List<Bool> {
  claim never panics
  claim terminates
  claim result.size == order.size

  // Wherever a knitter starts counting, more than `limit` stitches of one color include a catch.
  claim every start in 0..order.size {
    if is_run(order, start, limit + 1) { has_catch(result, start, start + limit + 1) }
  }

  // A strand within the limit has none.
  claim every start in 0..order.size {
    every length in 1..=limit {
      if is_strand(order, start, length) { not has_catch(result, start, start + length) }
    }
  }

  var caught = List.filled(order.size, false), first: Size = 0
  for last, yarn in order {
    // The strand that's being knitted began at `first`, and just those before it are dealt with.
    invariant first <= last, if last == order.size { first == last }
    invariant if first < order.size {
      is_run(order, first, last + 1 - first) and (first == 0 or order[first - 1] != order[first])
    }

    invariant not has_catch(caught, first, order.size)
    invariant every start in 0..first {
      if is_run(order, start, limit + 1) { has_catch(caught, start, start + limit + 1) }
    }

    invariant every start in 0..first {
      every length in 1..=limit {
        if is_strand(order, start, length) { not has_catch(caught, start, start + length) }
      }
    }

    if last + 1 < order.size and order[last + 1] == yarn { continue }

    catch_strand(edit caught, first, last + 1, stitches, limit)
    first = last + 1
  }

  caught
}

fn catch_strand(edit caught: [Bool], first: Size, end: Size, stitches: Count, limit: Size) {
  require first <= end <= caught.size
  claim every at in 0..caught.size {
    if at < first or at >= end or end - first <= limit { caught[at] == (old caught)[at] }
  }

  claim every start in first..end - limit { has_catch(caught, start, start + limit + 1) }

  var rest = first
  while end - rest > limit {
    invariant first <= rest <= end
    invariant every at in 0..caught.size {
      if at < first or at >= rest or end - first <= limit { caught[at] == (old caught)[at] }
    }

    invariant every start in first..rest { has_catch(caught, start, start + limit + 1) }

    at = next_catch(caught, rest, end, stitches, limit)
    caught[at] = true
    rest = at + 1
  }
}

// The stitches in `rest..end` are what's left of a strand after its last catch.
fn next_catch(caught: [Bool], rest: Size, end: Size, stitches: Count, limit: Size) -> Size {
  require end - rest > limit, end <= caught.size
  claim rest <= result <= rest + limit

  needed = (end - rest) / (limit + 1)
  aim = rest + (end - rest + 1) / (needed + 1) - 1
  nearest_unblocked(caught, rest, rest + limit + 1, aim, stitches) else aim
}

// In a tie, returns the later stitch.
fn nearest_unblocked(caught: [Bool], first: Size, end: Size, aim: Size, stitches: Count) -> Size? {
  require end <= caught.size
  claim if result is some(at) { first <= at < end }

  var nearest: Size? = none
  for at in first..end {
    if at >= stitches and caught[at - stitches] { continue }
    if nearest is some(earlier) and aim - earlier < at - aim { break }

    nearest = at
  }

  nearest
}

spec fn has_catch(caught: [Bool], first: Int, end: Int) -> Bool {
  any at in 0..caught.size { first <= at < end and caught[at] }
}
