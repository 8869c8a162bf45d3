// Finds where the unused yarn is carried too far. A row is a ring, with its first stitch after its
// last, and the unused yarn is carried behind each run of stitches of one color.
import ./pattern { Yarn }

// Passes behind `length` stitches, beginning with the one at index `first`.
pub data Strand { first: Size, length: Size }

// How many stitches on from `first` a knitter reaches `stitch`, in a ring of `size`.
pub spec fn distance(first: Int, stitch: Int, size: Int) -> Int {
  if stitch >= first { stitch - first } else { stitch - first + size }
}

// The `length` stitches from `first` on are all one color.
pub spec fn is_run(row: [Yarn], first: Int, length: Int) -> Bool {
  0 <= first < row.size and 1 <= length <= row.size and every stitch in 0..row.size {
    if distance(first, stitch, row.size) < length { row[stitch] == row[first] }
  }
}

// A strand is a run with the other color at both ends, or else the whole row from its first stitch.
pub spec fn is_strand(row: [Yarn], first: Int, length: Int) -> Bool {
  is_run(row, first, length)
    and if length == row.size {
      first == 0
    } else {
      row[if first == 0 { row.size - 1 } else { first - 1 }] != row[first]
        and row[if first + length < row.size { first + length } else { first + length - row.size }]
          != row[first]
    }
}

// The stitch is one of more than `limit` in a row that have the same color.
pub spec fn is_in_long_run(row: [Yarn], limit: Int, stitch: Int) -> Bool {
  opaque

  any first in 0..row.size {
    any length in 1..=row.size {
      is_run(row, first, length) and length > limit and distance(first, stitch, row.size) < length
    }
  }
}

// Returns the strands that are longer than `limit`, in the order in which they begin.
pub fn long_strands(row: [Yarn], limit: Size) -> List<Strand> {
  claim never panics
  claim terminates

  // None is missed.
  claim every first in 0..row.size {
    every length in 1..=row.size {
      if is_strand(row, first, length) and length > limit {
        any strand in result { strand.first == first and strand.length == length }
      }
    }
  }

  // Each is real and too long, and none is listed twice.
  claim every strand in result {
    is_strand(row, strand.first, strand.length) and strand.length > limit
  }

  claim every i in 1..result.size { result[i - 1].first < result[i].first }

  var found = List<Strand>()
  for first in 0..row.size {
    if strand_length(row, first) is some(length) and length > limit {
      found.push(Strand { first, length })
    }
  }

  found
}

// Says for each stitch whether a strand that's longer than `limit` passes behind it.
pub fn flags(row: [Yarn], limit: Size) -> List<Bool> {
  claim result.size == row.size

  // No stitch is flagged for nothing.
  claim every stitch in 0..row.size {
    if result[stitch] {
      any strand in long_strands(row, limit) { covers(strand, stitch, row.size) }
    }
  }

  // Wherever a knitter starts counting, more than `limit` stitches of one color are all flagged,
  // and no others are.
  claim every stitch in 0..row.size { result[stitch] == is_in_long_run(row, limit, stitch) }

  found = long_strands(row, limit)
  var flagged = List.filled(row.size, false)
  for done, strand in found {
    invariant every stitch in 0..row.size {
      flagged[stitch] == any i in 0..done { covers(found[i], stitch, row.size) }
    }

    flag(edit flagged, strand)
  }

  // Each run lies in a strand that is at least as long, so that strand was found and flagged.
  prove every first in 0..row.size {
    every length in 1..=row.size {
      if is_run(row, first, length) {
        whole = strand_around(row, first, length)
        is_strand(row, whole.0, whole.1) and whole.1 >= length
      }
    }
  }

  prove every stitch in 0..row.size { flagged[stitch] == is_in_long_run(row, limit, stitch) } by {
    unfold is_in_long_run(row, limit, stitch)
  }

  flagged
}

fn flag(edit flagged: [Bool], strand: Strand) {
  require strand.first < flagged.size, strand.length <= flagged.size
  claim every stitch in 0..flagged.size {
    flagged[stitch] == ((old flagged)[stitch] or covers(strand, stitch, flagged.size))
  }

  for passed in 0..strand.length { flagged[around(strand.first + passed, flagged.size)] = true }
}

spec fn covers(strand: Strand, stitch: Int, size: Int) -> Bool {
  distance(strand.first, stitch, size) < strand.length
}

// Every run is part of a strand, which is found by stretching the run at both ends.
spec fn strand_around(row: [Yarn], first: Int, length: Int) -> (Int, Int) {
  require is_run(row, first, length)
  decreases row.size - length
  claim is_strand(row, result.0, result.1) and result.1 >= length
  claim every stitch in 0..row.size {
    if distance(first, stitch, row.size) < length {
      distance(result.0, stitch, row.size) < result.1
    }
  }

  if length == row.size { return (0, length) }
  before = if first == 0 { row.size - 1 } else { first - 1 }
  after = if first + length < row.size { first + length } else { first + length - row.size }
  if row[before] == row[first] { return strand_around(row, before, length + 1) }
  if row[after] == row[first] { return strand_around(row, first, length + 1) }
  (first, length)
}

// Returns none unless a strand begins at `first`.
fn strand_length(row: [Yarn], first: Size) -> Size? {
  require first < row.size
  claim if result is some(length) { is_strand(row, first, length) }
  claim every length in 1..=row.size {
    if is_strand(row, first, length) { result == length }
  }

  if row[around(first + row.size - 1, row.size)] == row[first] {
    return if first == 0 and row.all(yarn => yarn == row[0]) { row.size } else { none }
  }

  var length: Size = 1
  while row[around(first + length, row.size)] == row[first] {
    invariant length < row.size and is_run(row, first, length)

    length += 1
  }

  length
}

// Brings an index that has passed the join back into the row.
fn around(index: Int, size: Size) -> Size {
  require 0 <= index < 2 * size

  if index < size { index } else { index - size }
}
