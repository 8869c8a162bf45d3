import ./samples { row_of }

fn spans(symbols: Str, limit: Size) -> List<(Int, Int)> {
  long_strands(row_of(symbols), limit).map(strand => (Int(strand.first), Int(strand.length)))
}

test "a strand at the limit is fine, and a longer one isn't" {
  expect spans("#...#.", 3) == []
  expect spans("#....#.", 3) == [(1, 4)]
}

test "both yarns are carried" { expect spans("####.....", 3) == [(0, 4), (4, 5)] }

test "two short ends make one long strand across the join" {
  expect spans("..#.#..", 3) == [(5, 4)]
  expect spans("..#.#.", 3) == []
}

test "two long ends are listed once" { expect spans("....#....", 3) == [(5, 8)] }

test "a row of one color is one strand" {
  expect spans(each("....", "####"), 3) == [(0, 4)]
  expect spans("...", 3) == []
  expect spans("#", 0) == [(0, 1)]
  expect spans("", 0) == []
}

test "flags go on across the join" {
  expect flags(row_of("..#.#.."), 3) == [true, true, false, false, false, true, true]
}

// Generated rows seldom have runs that are longer than this.
type LowLimit = Int where 0 <= it <= 6

test "a stitch is flagged just if counting both ways from it passes the limit" (
  row: List<Yarn>,
  limit: LowLimit,
) {
  flagged = flags(row, limit)
  for stitch, yarn in row {
    var alike = 1
    for direction in [-1, 1] {
      var at = stitch + direction
      while alike < row.size and row[at.floor_mod(row.size)] == yarn {
        alike += 1
        at += direction
      }
    }

    expect flagged[stitch] == (alike > limit)
  }
}
