// Checks that a range's time goes by what it returns, and not by what lies outside it.
import capture { Capture, Limits }

type Shape =
  | rare_flags
  | many_gaps  // Each range starts inside one of a million gaps.

  // Each of these has nearly all of its kept items in one place.
  | all_head
  | all_tail
  | one_window
  | light_spares
  | heavy_spares

data TooSlow { shape: Text, width: Size, full_read: Duration }

const budget = 1_000_000
const steps = 1000

// The best of several tries counts, since the machine may be busy.
const tries = 5

fn limits_for(shape: Shape) -> Limits {
  no_ends = Limits { budget, head: 0, tail: 0, before: 0, after: 0 }
  match shape {
    :rare_flags => Limits { budget, head: 100_000, tail: 100_000, before: 2, after: 2 }
    :many_gaps | :light_spares => no_ends
    :all_head | :heavy_spares => Limits { ..no_ends, head: budget }
    :all_tail => Limits { ..no_ends, tail: budget }
    :one_window => Limits { ..no_ends, after: budget }
  }
}

fn recorded(shape: Shape) -> Capture<Int> {
  var trace = Capture<Int>.new(limits_for(shape))
  for position in 0..if shape is :many_gaps { 3_000_000 } else { 2_000_000 } {
    is_flagged = match shape {
      :rare_flags => position % 1000 == 0
      :many_gaps => position % 3 == 1
      :one_window => position == 0
      else => false
    }

    // The second item closes the head, which leaves its room to the others.
    weight = if shape is :heavy_spares and position == 1 { budget } else { 1 }
    trace.append(position, weight, if is_flagged { 1 } else { none })
  }

  trace
}

fn time_of_full_read(trace: Capture<Int>) -> Duration {
  start = Clock.monotonic()
  if trace.pieces().is_empty() { panic("the stream isn't empty") }
  Clock.monotonic() - start
}

// Reads `width` positions from the start of each step. It stops early once it's over the limit.
fn time_of_ranges(trace: Capture<Int>, width: Size, limit: Duration) -> Duration {
  start = Clock.monotonic()
  for step in 0..steps {
    first = trace.appended() / steps * step
    if trace.pieces_in(first, first + width).is_empty() != (width == 0) {
      panic("only an empty range has no pieces")
    }

    if Clock.monotonic() - start > limit { break }
  }

  Clock.monotonic() - start
}

fn check_ranges(shape: Shape, trace: Capture<Int>, width: Size, most_full_reads: Int) {
  var full_read = time_of_full_read(trace)
  for _ in 0..tries {
    full_read = min(full_read, time_of_full_read(trace))
    limit = full_read * most_full_reads
    ranges = time_of_ranges(trace, width, limit)
    if ranges <= limit {
      return Console.print(
        "{shape.name}: {steps} ranges of {width} in {ranges}, and a full read in {full_read}"
      )
    }
  }

  fail TooSlow { shape: shape.name, width, full_read }
}

fn main() {
  for shape in Shape.all {
    trace = recorded(shape)
    check_ranges(shape, trace, width: trace.appended() / steps, most_full_reads: 3)

    // These return next to nothing, so they'd only take this long if each looked at a thousand
    // items or gaps.
    for width in [0, 2] { check_ranges(shape, trace, width, most_full_reads: 1) }
  }
}
