// Runs long streams of several shapes through a large capture, checks what's read back, and prints
// how long each took. An argument sets the number of items in each stream.
import capture { Capture, Flag, Limits, Marker, Piece }

type Shape =
  | quiet
  | rare_flags
  | all_tied
  | all_rising
  | all_scattered
  | scattered_windows
  | all_heavy        // The windows have no share, so every spare item is heavy.
  | behind_windows   // The oldest spare item comes after many windows.
  | far_reach        // Each flag reaches a great many spare items, and is given up at once.
  | all_different    // As all_scattered, but every flag has a kind of its own.
  | one_rising_kind  // As all_rising, but every window is of the same kind.
  | all_repeats      // After the first of each kind, every item is a repeat.

data Mismatch { shape: Text, check: Text }

const heaviest = 3
const repeated_kinds = 1000

fn limits_for(shape: Shape, budget: Size) -> Limits {
  usual = Limits { budget, head: budget / 10, tail: budget / 10, before: 20, after: 20 }
  match shape {
    :all_heavy => Limits { ..usual, head: budget / 2, tail: budget - budget / 2 }
    :far_reach => Limits { ..usual, tail: budget / 4, before: budget / 4 }
    else => usual
  }
}

fn priority_at(shape: Shape, position: Int, budget: Size) -> Int? {
  scattered = position * 7919 % 10_007
  match shape {
    :quiet | :all_heavy => none
    :rare_flags => if position % 1000 == 0 { scattered } else { none }
    :all_tied | :all_repeats => 1
    :all_rising | :one_rising_kind => position
    :all_scattered | :all_different => scattered
    :scattered_windows => if position % 50 == 0 { scattered } else { none }
    :behind_windows => if position < budget / 4 { 1 } else { none }

    // The low flags only get part of what they reach, so they stop in time for all to be given up.
    :far_reach if 2 * budget <= position < 4 * budget => 1
    :far_reach => if position == budget { 2 } else { none }
  }
}

fn kind_at(shape: Shape, position: Int) -> Int? {
  match shape {
    :all_different => position *% 6_364_136_223_846_793_005  // These are spread out like hashes.
    :one_rising_kind => 7
    :all_repeats => position % repeated_kinds
    else => none
  }
}

// Whether the pieces are true, and leave no room for another item.
fn reads_back(trace: Capture<Int>, count: Int, budget: Int) -> Bool {
  var next = 0, weight = 0
  for piece in trace.pieces() {
    match piece {
      :kept(items) => for item in items {
        if item.position != next or item.value != -next { return false }
        next += 1
        weight += item.weight
      }
      :elided(marker) => {
        if marker.position != next { return false }
        next += marker.count
      }
    }
  }

  next == count and weight == trace.kept_weight() and budget - heaviest < weight <= budget
}

// Whether the positions from `start` up to `end` are all in one stretch.
fn has_stretch(pieces: [Piece<Int>], start: Int, end: Int) -> Bool {
  pieces.any(
    piece => piece is :kept(items)
      and items[0].position <= start
      and end <= items[0].position + items.size
  )
}

// Whether it has the start, the finish and the worst flag, and every held window is whole.
fn keeps_what_matters(trace: Capture<Int>, shape: Shape, limits: Limits) -> Bool {
  count = trace.appended()
  var worst: Flag? = none
  for position in 0..count {
    priority = priority_at(shape, position, limits.budget) else continue
    if worst is some(flag) and flag.priority >= priority { continue }
    worst = Flag { position, priority }
  }

  pieces = trace.pieces()
  flags = trace.held_flags()
  if worst is some(flag)
      and not flags.any(held => held.position == flag.position and held.priority == flag.priority) {
    return false
  }

  has_stretch(pieces, 0, limits.head / heaviest)
    and has_stretch(pieces, count - limits.tail / heaviest, count)
    and flags.all(
      flag => has_stretch(
        pieces,
        max(flag.position - limits.before, 0),
        min(flag.position + limits.after + 1, count),
      )
    )
}

// Whether each marker tells of the flags that it hides, and each held flag of its repeats.
fn reports_every_flag(trace: Capture<Int>, shape: Shape, budget: Size) -> Bool {
  for piece in trace.pieces() {
    :elided(marker) = piece else continue
    var flagged = 0, highest: Int? = none
    for position in marker.position..marker.position + marker.count {
      priority = priority_at(shape, position, budget) else continue
      flagged += 1
      highest = max(priority, highest else priority)
    }

    if marker.flagged != flagged or marker.highest_priority != highest { return false }
  }

  trace.held_flags().all(flag => {
    later = trace.appended() - 1 - flag.position
    repeats = if shape is :all_repeats { later / repeated_kinds } else { 0 }
    flag.kind == kind_at(shape, flag.position)
      and flag.repeats == repeats
      and flag.latest_repeat
        == if repeats == 0 { none } else { flag.position + repeats * repeated_kinds }
  })
}

// A piece's positions, from its start up to but not including its end.
fn span_of(piece: Piece<Int>) -> (Int, Int) {
  match piece {
    :kept(items) => (items[0].position, items[0].position + items.size)
    :elided(marker) => (marker.position, marker.position + marker.count)
  }
}

// What a range should be, worked out from a full read.
fn cut(full_read: [Piece<Int>], start: Int, end: Int) -> List<Piece<Int>> {
  first = full_read.partition_point(piece => span_of(piece).1 <= start)
  past = full_read.partition_point(piece => span_of(piece).0 < end)
  full_read[first..past].map(piece => {
    (piece_start, piece_end) = span_of(piece)
    (from, to) = (max(piece_start, start), min(piece_end, end))
    match piece {
      :kept(items) => Piece<Int>.kept(copy items[from - piece_start..to - piece_start])
      :elided(marker) if marker.flagged > 0 => :elided(marker)
      :elided(_) => :elided(Marker { position: from, count: to - from })
    }
  })
}

// It tries three ranges that make up the stream, ranges all along each stretch, and each gap's end.
fn ranges_match_full_read(trace: Capture<Int>) -> Bool {
  full_read = trace.pieces()
  half = trace.appended() / 2
  var ranges: List<(Int, Int)> = [(0, 1), (1, half), (half, 1 << 56)]
  for piece in full_read {
    (start, end) = span_of(piece)
    match piece {
      :kept(_) => for first in start..end by 251 { ranges.push((first, min(first + 600, end))) }
      :elided(_) => ranges.push((end - 1, end))
    }
  }

  ranges.all(((start, end)) => trace.pieces_in(start, end) == cut(full_read, start, end))
}

fn check(shape: Shape, name: Str, holds: Bool) {
  if not holds { fail Mismatch { shape: shape.name, check: name } }
}

fn main() {
  count = match Env.args() {
    [number] => number.to_int() else panic("the argument is a number of items")
    else => 1_000_000
  }

  budget = Size(count / 5)
  for shape in Shape.all {
    limits = limits_for(shape, budget)
    start = Clock.monotonic()
    var trace = Capture<Int>.new(limits)
    for position in 0..count {
      priority = priority_at(shape, position, budget)
      trace.append(-position, 1 + position % heaviest, priority, kind_at(shape, position))
    }

    check(shape, "reads_back", reads_back(trace, count, budget))
    Console.print("{shape.name}: {count} items in {Clock.monotonic() - start}")
    check(shape, "keeps_what_matters", keeps_what_matters(trace, shape, limits))
    check(shape, "reports_every_flag", reports_every_flag(trace, shape, budget))
    check(shape, "ranges_match_full_read", ranges_match_full_read(trace))
  }
}
