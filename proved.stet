// Laws about a whole stream, as its user sees it. This file is only here for its proofs.
import ./capture { Capture, Flag, Item, Limits, Piece, Weight }
import ./pieces { kept_items, length }
import ./store
import ./windows { outranks }

pub data Event { value: Int, weight: Weight, priority: Int? }

// The one panic that `append` is let off can't happen before the stream has 2^56 items.
pub fn count_below_limit(appended: Size) -> Size {
  require appended < 1 << 56
  claim never panics

  store.count_one_more(appended)
}

// Whatever is read back was appended at that position, and the totals are right.
pub fn record(limits: Limits, stream: [Event]) -> List<Piece<Int>> {
  claim if succeeds { result.sum(piece => length(piece)) == stream.size }
  claim if succeeds { kept_items(result).sum(item => item.weight) <= limits.budget }
  claim if succeeds {
    every item in kept_items(result) { is_from(stream, item) }
  }

  var log = Capture<Int>.new(limits)
  for at, event in stream {
    invariant log.appended() == at and log.limits() == limits
    invariant every item in log.kept() { is_from(stream, item) }

    log.append(event.value, event.weight, event.priority)
  }

  log.pieces()
}

// However many flags come before or after it, the first of the highest priority is never lost.
pub fn record_with_worst(limits: Limits, stream: [Event], worst: Flag) -> List<Piece<Int>> {
  require worst.position < stream.size and stream[worst.position].priority == worst.priority
  require stream[worst.position].weight <= limits.budget - limits.head - limits.tail
  require every at, event in stream {
    if event.priority is some(level) {
      if at < worst.position { level < worst.priority } else { level <= worst.priority }
    }
  }

  claim if succeeds {
    any item in kept_items(result) { item.position == worst.position }
  }

  var log = Capture<Int>.new(limits)
  for at, event in stream {
    invariant log.appended() == at and log.limits() == limits
    invariant every item in log.kept() { is_from(stream, item) }
    invariant every flag in log.flags() {
      flag.position < at and stream[flag.position].priority == flag.priority
    }

    invariant if at > worst.position { log.flags().has(worst) }
    invariant if at > worst.position {
      any item in log.kept() { item.position == worst.position }
    }

    log.append(event.value, event.weight, event.priority)

    // Only a flag that outranks it could have been held in its place, and there's none.
    prove every flag in log.flags() {
      flag.position <= at and stream[flag.position].priority == flag.priority
    }

    prove if at >= worst.position { log.flags().size > 0 and not outranks(log.flags()[0], worst) }
    prove if at >= worst.position { log.flags().has(worst) }
  }

  log.pieces()
}

spec fn is_from(stream: [Event], item: Item<Int>) -> Bool {
  item.position < stream.size
    and stream[item.position]
      == Event { value: item.value, weight: item.weight, priority: item.priority }
}
