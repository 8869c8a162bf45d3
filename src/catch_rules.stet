// Where a catch has to go, and three theorems about a whole hat's catches that README.md relies on.
// The tool runs nothing here. Keep it apart from the code, however alike they look, or one slip
// would change both.
part of catches

spec fn has_catch(caught: [Bool], first: Int, end: Int) -> Bool {
  any at in 0..caught.size { first <= at < end and caught[at] }
}

spec fn is_blocked(caught: [Bool], at: Int, stitches: Count) -> Bool {
  0 <= at - stitches < caught.size and caught[at - stitches]
}

// The next two functions each judge one stitch, and `earlier` has all the stitches before it.
spec fn is_next_catch(
  order: [Yarn],
  earlier: [Bool],
  stitches: Count,
  limit: Size,
  is_jogless: Bool,
) -> Bool {
  any first in 0..=earlier.size {
    any end in earlier.size + 1..=order.size {
      is_strand(order, first, end - first)
        and follows_steps(earlier, first, end, stitches, limit, is_jogless)
    }
  }
}

// It's chosen from what's left of the strand `first..end` after that strand's last catch.
spec fn follows_steps(
  earlier: [Bool],
  first: Size,
  end: Int,
  stitches: Count,
  limit: Size,
  is_jogless: Bool,
) -> Bool {
  any rest in first..=earlier.size {
    (rest == first or earlier.get(rest - 1) == true)
      and not has_catch(earlier, rest, earlier.size)
      and is_placed(earlier[..rest], earlier.size, end - rest, stitches, limit, is_jogless)
  }
}

// From here on, `done` has the stitches before the `left` that remain of a strand.
spec fn is_placed(
  done: [Bool],
  at: Int,
  left: Int,
  stitches: Count,
  limit: Size,
  is_jogless: Bool,
) -> Bool {
  any planned in done.size..=done.size + limit {
    is_chosen(done, planned, left, stitches, limit)
      and if is_jogless and planned % stitches == 0 {
        is_moved(done, at, planned, stitches, limit)
      } else {
        at == planned
      }
  }
}

// The three steps in README.md choose `at`.
spec fn is_chosen(done: [Bool], at: Int, left: Int, stitches: Count, limit: Size) -> Bool {
  rest = done.size
  if left <= limit or at > rest + limit { return false }

  aim = rest - 1 + (left + 1) / (left / (limit + 1) + 1)
  if is_blocked(done, at, stitches) {
    at == aim and every other in rest..=rest + limit { is_blocked(done, other, stitches) }
  } else {
    every other in rest..=rest + limit {
      is_blocked(done, other, stitches) or is_as_good(at, other, aim)
    }
  }
}

// A catch that's planned for a stitch 1 takes stitch 2 if it can, or else the nearest that it can.
spec fn is_moved(done: [Bool], at: Int, planned: Int, stitches: Count, limit: Size) -> Bool {
  if can_move_to(done, planned + 1, stitches, limit) { return at == planned + 1 }

  (at == planned or can_move_to(done, at, stitches, limit))
    and every other in done.size..=done.size + limit {
      if can_move_to(done, other, stitches, limit) {
        at != planned and is_as_good(at, other, planned)
      }
    }
}

spec fn can_move_to(done: [Bool], at: Int, stitches: Count, limit: Size) -> Bool {
  at % stitches != 0 and keeps_rules(done, at, stitches, limit)
}

// A catch at `at` comes in time, and is only stacked if it would be on any stitch that does.
spec fn keeps_rules(done: [Bool], at: Int, stitches: Count, limit: Size) -> Bool {
  done.size <= at <= done.size + limit
    and if is_blocked(done, at, stitches) {
      every other in done.size..=done.size + limit { is_blocked(done, other, stitches) }
    } else {
      true
    }
}

spec fn is_as_good(at: Int, other: Int, aim: Int) -> Bool {
  (near, far) = (max(at - aim, aim - at), max(other - aim, aim - other))
  near < far or (near == far and at >= other)
}

// The stitches that could have taken the catch at `at` are the first `limit + 1` from `rest`, where
// its strand begins or goes on after the catch before.
spec fn is_counted_from(order: [Yarn], caught: [Bool], at: Int, rest: Int, limit: Size) -> Bool {
  is_run(order, rest, limit + 1)
    and (rest == 0 or order[rest - 1] != order[rest] or caught.get(rest - 1) == true)
    and not has_catch(caught, rest, at)
}

// A catch is only stacked if every stitch that could have taken it is above a catch too.
pub proof fn stacks_only_if_forced(
  order: [Yarn],
  stitches: Count,
  limit: Size,
  is_jogless: Bool,
  at: Size,
) {
  require at < order.size

  spec caught = place(order, stitches, limit, is_jogless)
  claim if caught[at] and is_blocked(caught, at, stitches) {
    any rest in max(at - limit, 0)..=at {
      is_counted_from(order, caught, at, rest, limit)
        and every other in rest..=rest + limit { is_blocked(caught, other, stitches) }
    }
  }
}

// A jogless hat only has a catch on a stitch 1 if every other stitch that would come in time is a
// stitch 1 too, or would have stacked a catch that now isn't.
pub proof fn stays_only_if_forced(order: [Yarn], stitches: Count, limit: Size, at: Size) {
  require at < order.size

  spec caught = place(order, stitches, limit, true)
  claim if caught[at] and at % stitches == 0 {
    any rest in max(at - limit, 0)..=at {
      is_counted_from(order, caught, at, rest, limit) and every other in rest..=rest + limit {
        other % stitches == 0
          or (is_blocked(caught[..rest], other, stitches) and not is_blocked(caught, at, stitches))
      }
    }
  }
}

// A jogless hat has every catch that's knitted before the usual hat's first on a stitch 1. If there
// is none, or the hat is one stitch around, it has just the usual catches.
pub proof fn keeps_earlier_catches(order: [Yarn], stitches: Count, limit: Size) {
  spec usual = place(order, stitches, limit, false)
  spec jogless = place(order, stitches, limit, true)
  claim every at in 0..order.size {
    if usual[at] and not has_join_catch(usual, stitches, at + 1) { jogless[at] }
  }

  claim if stitches == 1 or not has_join_catch(usual, stitches, order.size) { jogless == usual }

  prove every at in 0..order.size {
    if usual[at] and not has_join_catch(usual, stitches, at + 1) { jogless[at] }
  } by {
    agree_before(order, stitches, limit, at + 1)
  }

  agree_before(order, stitches, limit, order.size)
}

// One of the first `end` stitches is a catch on a stitch 1.
spec fn has_join_catch(caught: [Bool], stitches: Count, end: Int) -> Bool {
  any at in 0..caught.size { at < end and at % stitches == 0 and caught[at] }
}
