// Finds the long strands that run from one row into the next. On the needles a hat is a spiral,
// where stitch 1 of the row above follows a row's last stitch, and nothing follows the top row.
// Every index here, including a Strand's, counts stitches in that order.
import ./dish { Count }
import ./pattern { Yarn }
import ./strands { Strand, is_in_long_run }

// The `length` stitches from `first` on are all one color.
pub spec fn is_run(order: [Yarn], first: Int, length: Int) -> Bool {
  0 <= first < first + length <= order.size
    and every at in first..first + length { order[at] == order[first] }
}

// A strand is a whole run, which can't be stretched at either end.
pub spec fn is_strand(order: [Yarn], first: Int, length: Int) -> Bool {
  is_run(order, first, length)
    and (first == 0 or order[first - 1] != order[first])
    and (first + length == order.size or order[first + length] != order[first])
}

// There are more stitches than are left in the row where they begin.
spec fn leaves_its_row(first: Int, length: Int, stitches: Count) -> Bool {
  length > stitches - first % stitches
}

pub fn knitting_order(rows: [List<Yarn>], stitches: Count) -> List<Yarn> {
  require every row in rows { row.size == stitches }
  claim result.size == rows.size * stitches
  claim every at in 0..result.size { result[at] == rows[at / stitches][at % stitches] }

  var order = List<Yarn>()
  order.reserve(rows.size * stitches)
  for row in rows { order.extend(row) }

  order
}

// Returns the strands that are longer than `limit` and have stitches in more than one row, in the
// order in which they're knitted.
pub fn long_strands_across_rows(order: [Yarn], stitches: Count, limit: Size) -> List<Strand> {
  claim never panics
  claim terminates

  // None is missed.
  claim every first in 0..order.size {
    every length in 1..=order.size {
      if is_strand(order, first, length)
          and length > limit
          and leaves_its_row(first, length, stitches) {
        any strand in result { strand.first == first and strand.length == length }
      }
    }
  }

  // Each is real, too long and in more than one row, and none is listed twice.
  claim every strand in result {
    is_strand(order, strand.first, strand.length)
      and strand.length > limit
      and leaves_its_row(strand.first, strand.length, stitches)
  }

  claim every i in 1..result.size { result[i - 1].first < result[i].first }

  var found = List<Strand>(), first: Size = 0
  for last, yarn in order {
    // The strand that's being knitted began at `first`, and all those before it are dealt with.
    invariant if first < order.size {
      is_run(order, first, last + 1 - first) and (first == 0 or order[first - 1] != order[first])
    }

    invariant every strand in found { strand.first < first }
    invariant every start in 0..first {
      every length in 1..=order.size {
        if is_strand(order, start, length)
            and length > limit
            and leaves_its_row(start, length, stitches) {
          any strand in found { strand.first == start and strand.length == length }
        }
      }
    }

    if last + 1 < order.size and order[last + 1] == yarn { continue }

    length = last + 1 - first
    if length > limit and first / stitches < last / stitches {
      found.push(Strand { first, length })
    }

    first = last + 1
  }

  found
}

// Wherever a knitter starts counting, each of more than `limit` stitches of one color is flagged in
// its row, or lies within a strand of the second list.
pub proof fn hides_no_strand(
  rows: [List<Yarn>],
  stitches: Count,
  limit: Size,
  first: Int,
  length: Int,
) {
  require every row in rows { row.size == stitches }

  spec order = knitting_order(rows, stitches)
  claim if is_run(order, first, length) and length > limit {
    every at in first..first + length {
      is_in_long_run(rows[at / stitches], limit, at % stitches)
        or any strand in long_strands_across_rows(order, stitches, limit) {
          strand.first <= at < strand.first + strand.length
        }
    }
  }

  if not is_run(order, first, length) or length <= limit { return }

  // The whole strand is listed, unless it stays in one row, where it's also a run of the ring.
  (start, whole) = strand_around(order, first, length)
  if not leaves_its_row(start, whole, stitches) {
    (row, stitch) = (start / stitches, start % stitches)

    prove every at in stitch..stitch + whole { rows[row][at] == order[start] } by {
      prove order[start + at - stitch] == rows[row][at]
    }

    prove strands.is_run(rows[row], stitch, whole)
  }
}

// Every run is part of a strand, which is found by stretching the run at both ends.
spec fn strand_around(order: [Yarn], first: Int, length: Int) -> (Int, Int) {
  require is_run(order, first, length)
  decreases order.size - length
  claim is_strand(order, result.0, result.1)
  claim result.0 <= first and first + length <= result.0 + result.1

  if first > 0 and order[first - 1] == order[first] {
    return strand_around(order, first - 1, length + 1)
  }

  if first + length < order.size and order[first + length] == order[first] {
    return strand_around(order, first, length + 1)
  }

  (first, length)
}
