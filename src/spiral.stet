// Finds the long strands that run from one row into the next. On the needles a hat is a spiral,
// where stitch 1 of the row above follows a row's last stitch, and nothing follows the top row.
// Every index here, including a Strand's, counts stitches in that order.
import ./dish { Count }
import ./pattern { Yarn }
import ./strands { Strand }

pub fn knitting_order(rows: [List<Yarn>]) -> List<Yarn> {
  var order = List<Yarn>()
  for row in rows { order.extend(row) }

  order
}

// Returns the strands that are longer than `limit` and have stitches in more than one row, in the
// order in which they're knitted.
pub fn long_crossings(order: [Yarn], stitches: Count, limit: Size) -> List<Strand> {
  var found = List<Strand>(), first: Size = 0
  for last, yarn in order {
    if last + 1 < order.size and order[last + 1] == yarn { continue }

    length = last + 1 - first
    if length > limit and first / stitches < last / stitches {
      found.push(Strand { first, length })
    }

    first = last + 1
  }

  found
}
