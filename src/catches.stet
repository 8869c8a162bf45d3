// Chooses the stitches at which the carried yarn is caught. It follows the needles, so every index
// here counts stitches in knitting order, as in spiral.stet.
//
// This file has the code. catch_rules.stet says what's promised of it, and has the terms that its
// claims use. proofs/catches.stet has lemmas that only the prover needs.
part catch_rules, proofs/catches

import ./dish { Count }
import ./pattern { Yarn }
import ./spiral { is_run, is_strand }

// Says for each stitch whether it's a catch.
pub fn place(order: [Yarn], stitches: Count, limit: Size, is_jogless: Bool) -> List<Bool> {
  claim never panics
  claim terminates
  claim result.size == order.size

  // Wherever a knitter starts counting, more than `limit` stitches of one color include a catch.
  claim every start in 0..order.size {
    if is_run(order, start, limit + 1) { has_catch(result, start, start + limit + 1) }
  }

  // A strand within the limit has none.
  claim every start in 0..order.size {
    every length in 1..=limit {
      if is_strand(order, start, length) { not has_catch(result, start, start + length) }
    }
  }

  // Each catch is where the three steps put it, or where --jogless moves it from there.
  claim every at in 0..order.size {
    if result[at] {
      is_next_catch(order, result[..at], stitches, limit, is_jogless)
    }
  }

  var caught = List.filled(order.size, false), first: Size = 0
  for last, yarn in order {
    // The strand that's being knitted began at `first`, and just those before it are dealt with.
    invariant first <= last, if last == order.size { first == last }
    invariant if first < order.size {
      is_run(order, first, last + 1 - first) and (first == 0 or order[first - 1] != order[first])
    }

    invariant not has_catch(caught, first, order.size)
    invariant every start in 0..first {
      if is_run(order, start, limit + 1) { has_catch(caught, start, start + limit + 1) }
    }

    if last + 1 < order.size and order[last + 1] == yarn { continue }

    catch_strand(edit caught, first, last + 1, stitches, limit, is_jogless)
    first = last + 1
  }

  caught
}

fn catch_strand(
  edit caught: [Bool],
  first: Size,
  end: Size,
  stitches: Count,
  limit: Size,
  is_jogless: Bool,
) {
  require first <= end <= caught.size
  proved require not has_catch(caught, first, end)
  claim every at in 0..caught.size {
    if at < first or at >= end or end - first <= limit { caught[at] == (old caught)[at] }
  }

  claim every start in first..end - limit { has_catch(caught, start, start + limit + 1) }
  claim every at in first..end {
    if caught[at] {
      follows_steps(caught[..at], first, end, stitches, limit, is_jogless)
    }
  }

  var rest = first
  while end - rest > limit {
    invariant first <= rest <= end
    invariant every at in first..rest {
      if caught[at] {
        follows_steps(caught[..at], first, end, stitches, limit, is_jogless)
      }
    }

    invariant rest == first or caught[rest - 1]

    var at = next_catch(caught, rest, end, stitches, limit)
    if is_jogless and at % stitches == 0 {
      at = off_first_stitch(caught, rest, at, stitches, limit)
    }

    caught[at] = true
    rest = at + 1
  }
}

// The stitches in `rest..end` are what's left of a strand after its last catch.
fn next_catch(caught: [Bool], rest: Size, end: Size, stitches: Count, limit: Size) -> Size {
  require end - rest > limit, end <= caught.size
  proved require not has_catch(caught, rest, end)
  claim rest <= result <= rest + limit
  claim is_chosen(caught[..rest], result, end - rest, stitches, limit)

  needed = (end - rest) / (limit + 1)
  aim = rest + (end - rest + 1) / (needed + 1) - 1
  nearest_where(rest, rest + limit + 1, aim, at => not would_stack(caught, at, stitches)) else aim
}

// Moves a catch that's planned for a stitch 1. It goes to stitch 2, which is the nearest, unless
// the yarn would then pass behind too many stitches or the catch would be stacked needlessly.
fn off_first_stitch(
  caught: [Bool],
  rest: Size,
  planned: Size,
  stitches: Count,
  limit: Size,
) -> Size {
  require rest + limit < caught.size, planned % stitches == 0
  proved require not has_catch(caught, rest, rest + limit + 1)
  proved require keeps_rules(caught[..rest], planned, stitches, limit)
  claim rest <= result <= rest + limit
  claim is_moved(caught[..rest], result, planned, stitches, limit)

  // A catch is only planned for a blocked stitch if they're all blocked.
  must_stack = would_stack(caught, planned, stitches)
  prove if can_move_to(caught[..rest], planned + 1, stitches, limit) {
    must_stack or not would_stack(caught, planned + 1, stitches)
  }

  nearest_where(rest, rest + limit + 1, planned, at => {
    at % stitches != 0 and (must_stack or not would_stack(caught, at, stitches))
  }) else planned
}

fn would_stack(caught: [Bool], at: Size, stitches: Count) -> Bool {
  caught.get(at - stitches) == true
}

// In a tie, returns the later stitch.
fn nearest_where(first: Size, end: Size, aim: Size, is_allowed: fn(Size) -> Bool) -> Size? {
  claim if result is some(at) { first <= at < end and is_allowed(at) }
  claim every other in first..end {
    not is_allowed(other) or (result is some(at) and is_as_good(at, other, aim))
  }

  var nearest: Size? = none
  for at in first..end {
    invariant if nearest is some(best) { first <= best < at and is_allowed(best) }

    // It's the best so far, so the first stitch that's farther from the aim can end the search.
    invariant every other in first..at {
      not is_allowed(other) or (nearest is some(best) and is_as_good(best, other, aim))
    }

    if not is_allowed(at) { continue }
    if nearest is some(earlier) and aim - earlier < at - aim { break }

    nearest = at
  }

  nearest
}
