// Checks that reading a large capture in ranges doesn't take much longer than one full read.
import capture { Capture, Limits }

type Shape = rare_flags | many_gaps

data TooSlow { shape: Text, full_read: Duration }

const budget = 1_000_000
const steps = 1000

// The best of several tries counts, since the machine may be busy.
const tries = 5

fn recorded(shape: Shape) -> Capture<Int> {
  (limits, count) = match shape {
    :rare_flags => (Limits { budget, head: 100_000, tail: 100_000, before: 2, after: 2 }, 2_000_000)
    :many_gaps => (Limits { budget, head: 0, tail: 0, before: 0, after: 0 }, 3_000_000)
  }

  var trace = Capture<Int>.new(limits)
  for position in 0..count {
    is_flagged = match shape {
      :rare_flags => position % 1000 == 0
      :many_gaps => position % 3 == 1
    }

    trace.append(position, 1, if is_flagged { 1 } else { none })
  }

  trace
}

fn time_of_full_read(trace: Capture<Int>) -> Duration {
  start = Clock.monotonic()
  if trace.pieces().is_empty() { panic("the stream isn't empty") }
  Clock.monotonic() - start
}

// Reads `width` positions from the start of each step. It stops early once it's over the limit.
fn time_of_ranges(trace: Capture<Int>, width: Size, limit: Duration) -> Duration {
  start = Clock.monotonic()
  for step in 0..steps {
    first = trace.appended() / steps * step
    if trace.pieces_in(first, first + width).is_empty() != (width == 0) {
      panic("only an empty range has no pieces")
    }

    if Clock.monotonic() - start > limit { break }
  }

  Clock.monotonic() - start
}

fn check_ranges(shape: Shape, trace: Capture<Int>, width: Size, most_full_reads: Int) {
  var full_read = time_of_full_read(trace)
  for _ in 0..tries {
    full_read = min(full_read, time_of_full_read(trace))
    limit = full_read * most_full_reads
    ranges = time_of_ranges(trace, width, limit)
    if ranges <= limit {
      return Console.print(
        "{shape.name}: {steps} ranges of {width} in {ranges}, and a full read in {full_read}"
      )
    }
  }

  fail TooSlow { shape: shape.name, full_read }
}

fn main() {
  for shape in Shape.all {
    trace = recorded(shape)
    check_ranges(shape, trace, width: trace.appended() / steps, most_full_reads: 3)
  }
}
