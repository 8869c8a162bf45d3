// Chooses the stitches at which the carried yarn is caught. It follows the needles, so every index
// here counts stitches in knitting order, as in spiral.stet.
part proofs/catches

import ./dish { Count }
import ./pattern { Yarn }
import ./spiral { is_run, is_strand }

// Says for each stitch whether it's a catch.
pub fn place(order: [Yarn], stitches: Count, limit: Size, is_jogless: Bool) -> List<Bool> {
  claim never panics
  claim terminates
  claim result.size == order.size

  // Wherever a knitter starts counting, more than `limit` stitches of one color include a catch.
  claim every start in 0..order.size {
    if is_run(order, start, limit + 1) { has_catch(result, start, start + limit + 1) }
  }

  // A strand within the limit has none.
  claim every start in 0..order.size {
    every length in 1..=limit {
      if is_strand(order, start, length) { not has_catch(result, start, start + length) }
    }
  }

  // Each catch is where the three steps put it, or where --jogless moves it from there.
  claim every at in 0..order.size {
    if result[at] {
      is_next_catch(order, result[..at], stitches, limit, is_jogless)
    }
  }

  var caught = List.filled(order.size, false), first: Size = 0
  for last, yarn in order {
    // The strand that's being knitted began at `first`, and just those before it are dealt with.
    invariant first <= last, if last == order.size { first == last }
    invariant if first < order.size {
      is_run(order, first, last + 1 - first) and (first == 0 or order[first - 1] != order[first])
    }

    invariant not has_catch(caught, first, order.size)
    invariant every start in 0..first {
      if is_run(order, start, limit + 1) { has_catch(caught, start, start + limit + 1) }
    }

    if last + 1 < order.size and order[last + 1] == yarn { continue }

    catch_strand(edit caught, first, last + 1, stitches, limit, is_jogless)
    first = last + 1
  }

  caught
}

fn catch_strand(
  edit caught: [Bool],
  first: Size,
  end: Size,
  stitches: Count,
  limit: Size,
  is_jogless: Bool,
) {
  require first <= end <= caught.size
  proved require not has_catch(caught, first, end)
  claim every at in 0..caught.size {
    if at < first or at >= end or end - first <= limit { caught[at] == (old caught)[at] }
  }

  claim every start in first..end - limit { has_catch(caught, start, start + limit + 1) }
  claim every at in first..end {
    if caught[at] {
      follows_steps(caught[..at], first, end, stitches, limit, is_jogless)
    }
  }

  var rest = first
  while end - rest > limit {
    invariant first <= rest <= end
    invariant every at in 0..caught.size {
      if at < first or at >= rest or end - first <= limit { caught[at] == (old caught)[at] }
    }

    invariant every start in first..rest { has_catch(caught, start, start + limit + 1) }
    invariant every at in first..rest {
      if caught[at] {
        follows_steps(caught[..at], first, end, stitches, limit, is_jogless)
      }
    }

    invariant rest == first or caught[rest - 1]

    var at = next_catch(caught, rest, end, stitches, limit)
    if is_jogless and at % stitches == 0 {
      at = off_first_stitch(caught, rest, at, stitches, limit)
    }

    caught[at] = true
    rest = at + 1
  }
}

// The stitches in `rest..end` are what's left of a strand after its last catch.
fn next_catch(caught: [Bool], rest: Size, end: Size, stitches: Count, limit: Size) -> Size {
  require end - rest > limit, end <= caught.size
  proved require not has_catch(caught, rest, end)
  claim rest <= result <= rest + limit
  claim is_chosen(caught[..rest], result, end - rest, stitches, limit)

  needed = (end - rest) / (limit + 1)
  aim = rest + (end - rest + 1) / (needed + 1) - 1
  nearest_where(rest, rest + limit + 1, aim, at => not would_stack(caught, at, stitches)) else aim
}

// Moves a catch that's planned for a stitch 1. It goes to stitch 2, which is the nearest, unless
// the yarn would then pass behind too many stitches or the catch would be stacked needlessly.
fn off_first_stitch(
  caught: [Bool],
  rest: Size,
  planned: Size,
  stitches: Count,
  limit: Size,
) -> Size {
  require rest + limit < caught.size, planned % stitches == 0
  proved require not has_catch(caught, rest, rest + limit + 1)
  proved require keeps_rules(caught[..rest], planned, stitches, limit)
  claim rest <= result <= rest + limit
  claim is_moved(caught[..rest], result, planned, stitches, limit)

  // A catch is only planned for a blocked stitch if they're all blocked.
  must_stack = would_stack(caught, planned, stitches)
  prove if can_move_to(caught[..rest], planned + 1, stitches, limit) {
    must_stack or not would_stack(caught, planned + 1, stitches)
  }

  nearest_where(rest, rest + limit + 1, planned, at => {
    at % stitches != 0 and (must_stack or not would_stack(caught, at, stitches))
  }) else planned
}

fn would_stack(caught: [Bool], at: Size, stitches: Count) -> Bool {
  caught.get(at - stitches) == true
}

// In a tie, returns the later stitch.
fn nearest_where(first: Size, end: Size, aim: Size, is_allowed: fn(Size) -> Bool) -> Size? {
  claim if result is some(at) { first <= at < end and is_allowed(at) }
  claim every other in first..end {
    not is_allowed(other) or (result is some(at) and is_as_good(at, other, aim))
  }

  var nearest: Size? = none
  for at in first..end {
    invariant if nearest is some(best) { first <= best < at and is_allowed(best) }

    // It's the best so far, so the first stitch that's farther from the aim can end the search.
    invariant every other in first..at {
      not is_allowed(other) or (nearest is some(best) and is_as_good(best, other, aim))
    }

    if not is_allowed(at) { continue }
    if nearest is some(earlier) and aim - earlier < at - aim { break }

    nearest = at
  }

  nearest
}

spec fn has_catch(caught: [Bool], first: Int, end: Int) -> Bool {
  any at in 0..caught.size { first <= at < end and caught[at] }
}

spec fn is_blocked(caught: [Bool], at: Int, stitches: Count) -> Bool {
  0 <= at - stitches < caught.size and caught[at - stitches]
}

// The next two functions each judge one stitch, and `earlier` has all the stitches before it.
spec fn is_next_catch(
  order: [Yarn],
  earlier: [Bool],
  stitches: Count,
  limit: Size,
  is_jogless: Bool,
) -> Bool {
  any first in 0..=earlier.size {
    any end in earlier.size + 1..=order.size {
      is_strand(order, first, end - first)
        and follows_steps(earlier, first, end, stitches, limit, is_jogless)
    }
  }
}

// It's chosen from what's left of the strand `first..end` after that strand's last catch.
spec fn follows_steps(
  earlier: [Bool],
  first: Size,
  end: Int,
  stitches: Count,
  limit: Size,
  is_jogless: Bool,
) -> Bool {
  any rest in first..=earlier.size {
    (rest == first or earlier.get(rest - 1) == true)
      and not has_catch(earlier, rest, earlier.size)
      and is_placed(earlier[..rest], earlier.size, end - rest, stitches, limit, is_jogless)
  }
}

// From here on, `done` has the stitches before the `left` that remain of a strand.
spec fn is_placed(
  done: [Bool],
  at: Int,
  left: Int,
  stitches: Count,
  limit: Size,
  is_jogless: Bool,
) -> Bool {
  any planned in done.size..=done.size + limit {
    is_chosen(done, planned, left, stitches, limit)
      and if is_jogless and planned % stitches == 0 {
        is_moved(done, at, planned, stitches, limit)
      } else {
        at == planned
      }
  }
}

// The three steps in README.md choose `at`.
spec fn is_chosen(done: [Bool], at: Int, left: Int, stitches: Count, limit: Size) -> Bool {
  rest = done.size
  if left <= limit or at > rest + limit { return false }

  aim = rest - 1 + (left + 1) / (left / (limit + 1) + 1)
  if is_blocked(done, at, stitches) {
    at == aim and every other in rest..=rest + limit { is_blocked(done, other, stitches) }
  } else {
    every other in rest..=rest + limit {
      is_blocked(done, other, stitches) or is_as_good(at, other, aim)
    }
  }
}

// A catch that's planned for a stitch 1 takes stitch 2 if it can, or else the nearest that it can.
spec fn is_moved(done: [Bool], at: Int, planned: Int, stitches: Count, limit: Size) -> Bool {
  if can_move_to(done, planned + 1, stitches, limit) { return at == planned + 1 }

  (at == planned or can_move_to(done, at, stitches, limit))
    and every other in done.size..=done.size + limit {
      if can_move_to(done, other, stitches, limit) {
        at != planned and is_as_good(at, other, planned)
      }
    }
}

spec fn can_move_to(done: [Bool], at: Int, stitches: Count, limit: Size) -> Bool {
  at % stitches != 0 and keeps_rules(done, at, stitches, limit)
}

// A catch at `at` comes in time, and is only stacked if it would be on any stitch that does.
spec fn keeps_rules(done: [Bool], at: Int, stitches: Count, limit: Size) -> Bool {
  done.size <= at <= done.size + limit
    and if is_blocked(done, at, stitches) {
      every other in done.size..=done.size + limit { is_blocked(done, other, stitches) }
    } else {
      true
    }
}

spec fn is_as_good(at: Int, other: Int, aim: Int) -> Bool {
  (near, far) = (max(at - aim, aim - at), max(other - aim, aim - other))
  near < far or (near == far and at >= other)
}

// A catch is only stacked if every stitch that could have taken it is above a catch too. Those are
// the first `limit + 1` from `rest`, where its strand begins or goes on after the catch before.
pub proof fn stacks_only_if_forced(
  order: [Yarn],
  stitches: Count,
  limit: Size,
  is_jogless: Bool,
  at: Size,
) {
  require at < order.size

  spec caught = place(order, stitches, limit, is_jogless)
  claim if caught[at] and is_blocked(caught, at, stitches) {
    any rest in max(at - limit, 0)..=at {
      is_run(order, rest, limit + 1)
        and (rest == 0 or order[rest - 1] != order[rest] or caught[rest - 1])
        and not has_catch(caught, rest, at)
        and every other in rest..=rest + limit { is_blocked(caught, other, stitches) }
    }
  }
}

// A jogless hat only has a catch on a stitch 1 if every other stitch that would come in time is a
// stitch 1 too, or would have stacked a catch that now isn't.
pub proof fn stays_only_if_forced(order: [Yarn], stitches: Count, limit: Size, at: Size) {
  require at < order.size

  spec caught = place(order, stitches, limit, true)
  claim if caught[at] and at % stitches == 0 {
    any rest in max(at - limit, 0)..=at {
      is_run(order, rest, limit + 1)
        and (rest == 0 or order[rest - 1] != order[rest] or caught[rest - 1])
        and not has_catch(caught, rest, at)
        and every other in rest..=rest + limit {
          other % stitches == 0
            or (is_blocked(caught[..rest], other, stitches)
              and not is_blocked(caught, at, stitches))
        }
    }
  }
}

// A jogless hat has every catch that's knitted before the usual hat's first on a stitch 1. If there
// is none, or the hat is one stitch around, it has just the usual catches.
pub proof fn keeps_earlier_catches(order: [Yarn], stitches: Count, limit: Size) {
  spec usual = place(order, stitches, limit, false)
  spec jogless = place(order, stitches, limit, true)
  claim every at in 0..order.size {
    if usual[at] and not has_join_catch(usual, stitches, at + 1) { jogless[at] }
  }

  claim if stitches == 1 or not has_join_catch(usual, stitches, order.size) { jogless == usual }

  prove every at in 0..order.size {
    if usual[at] and not has_join_catch(usual, stitches, at + 1) { jogless[at] }
  } by {
    agree_before(order, stitches, limit, at + 1)
  }

  agree_before(order, stitches, limit, order.size)
}

// One of the first `end` stitches is a catch on a stitch 1.
spec fn has_join_catch(caught: [Bool], stitches: Count, end: Int) -> Bool {
  any at in 0..caught.size { at < end and at % stitches == 0 and caught[at] }
}
