// The lemmas behind `keeps_earlier_catches`, which promise nothing of their own. They compare a
// hat's catches with --jogless and without it, by looking at where they first differ.
part of catches

// The two agree on their first `end` stitches, unless the usual hat has a catch on a stitch 1 among
// them, or its next catch is one.
proof fn agree_before(order: [Yarn], stitches: Count, limit: Size, end: Size) {
  require end <= order.size
  decreases end

  spec usual = place(order, stitches, limit, false)
  spec jogless = place(order, stitches, limit, true)
  claim usual[..end] == jogless[..end]
    or (stitches > 1 and any at in 0..order.size {
      usual[at] and at % stitches == 0 and not has_catch(usual, end - 1, at)
    })

  if end == 0 { return }

  last = end - 1
  agree_before(order, stitches, limit, last)
  if usual[..last] == jogless[..last] and usual[last] != jogless[last] {
    differ_by_a_move(order, stitches, limit, last)
  }
}

// Where they first differ, the usual hat's next catch is on a stitch 1.
proof fn differ_by_a_move(order: [Yarn], stitches: Count, limit: Size, at: Size) {
  require at < order.size

  spec usual = place(order, stitches, limit, false)
  spec jogless = place(order, stitches, limit, true)

  require usual[..at] == jogless[..at], usual[at] != jogless[at]

  spec next = first_catch(usual, at)
  spec is_at_join = stitches > 1 and next < order.size and next % stitches == 0
  claim is_at_join

  prove every first in 0..=at {
    every end in at + 1..=order.size {
      every rest in first..=at {
        if needs_catch(order, usual, first, rest, end, limit) and not has_catch(usual, rest, at) {
          is_at_join
        }
      }
    }
  } by {
    if needs_catch(order, usual, first, rest, end, limit) and not has_catch(usual, rest, at) {
      // Both go on from the same place, and the three steps leave no choice, so only a move
      // differs.
      places_next(order, stitches, limit, false, first, rest, end)
      places_next(order, stitches, limit, true, first, rest, end)
    }
  }
}

// The strand `first..end` begins at `rest` or has a catch just before it, and too much of it is
// left.
spec fn needs_catch(
  order: [Yarn],
  caught: [Bool],
  first: Int,
  rest: Int,
  end: Int,
  limit: Size,
) -> Bool {
  is_strand(order, first, end - first)
    and first <= rest < end - limit
    and (rest == first or caught.get(rest - 1) == true)
}

proof fn places_next(
  order: [Yarn],
  stitches: Count,
  limit: Size,
  is_jogless: Bool,
  first: Size,
  rest: Size,
  end: Size,
) {
  spec caught = place(order, stitches, limit, is_jogless)

  require needs_catch(order, caught, first, rest, end, limit)

  spec next = first_catch(caught, rest)
  claim next <= rest + limit
  claim is_placed(caught[..rest], next, end - rest, stitches, limit, is_jogless)
}

// Returns the end of the hat if there's none from `start` on.
spec fn first_catch(caught: [Bool], start: Int) -> Int {
  require 0 <= start <= caught.size
  decreases caught.size - start
  claim start <= result <= caught.size, not has_catch(caught, start, result)
  claim result == caught.size or caught[result]

  if start == caught.size or caught[start] { start } else { first_catch(caught, start + 1) }
}
