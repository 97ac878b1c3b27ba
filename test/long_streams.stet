// Runs long streams of several shapes through a large capture, checks what's read back, and prints
// how long each took. An argument sets the number of items in each stream.
import capture { Capture, Limits }

type Shape = quiet | rare_flags | all_tied | all_rising | all_scattered | scattered_windows

data Mismatch { shape: Text }

fn priority_at(shape: Shape, position: Int) -> Int? {
  scattered = position * 7919 % 10_007
  match shape {
    :quiet => none
    :rare_flags => if position % 1000 == 0 { scattered } else { none }
    :all_tied => 1
    :all_rising => position
    :all_scattered => scattered
    :scattered_windows => if position % 50 == 0 { scattered } else { none }
  }
}

fn reads_back(trace: Capture<Int>, count: Int, budget: Int) -> Bool {
  var next = 0, weight = 0
  for piece in trace.pieces() {
    match piece {
      :kept(items) => for item in items {
        if item.position != next or item.value != -next { return false }
        next += 1
        weight += item.weight
      }
      :elided(marker) => next += marker.count
    }
  }

  next == count and weight == trace.kept_weight() and weight <= budget
}

fn main() {
  count = match Env.args() {
    [number] => number.to_int() else panic("the argument is a number of items")
    else => 1_000_000
  }

  budget = Size(count / 5)
  limits = Limits { budget, head: budget / 10, tail: budget / 10, before: 20, after: 20 }
  for shape in Shape.all {
    start = Clock.monotonic()
    var trace = Capture<Int>.new(limits)
    for position in 0..count {
      trace.append(-position, 1 + position % 3, priority_at(shape, position))
    }

    if not reads_back(trace, count, budget) { fail Mismatch { shape: shape.name } }
    Console.print("{shape.name}: {count} items in {Clock.monotonic() - start}")
  }
}
