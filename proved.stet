// Laws about a whole stream, as its user sees it. This file is only here for its proofs.
import ./capture { Capture, Flag, Item, Limits, Piece }
import ./pieces { includes, kept_items, length }
import ./store
import ./windows { outranks }

pub data Reading { pieces: List<Piece<Int>>, flags: List<Flag> }

// Records any stream, which is given as its items under the positions that they'll get.
pub fn record(limits: Limits, stream: [Item<Int>]) -> Reading {
  proved require is_numbered(stream)

  // Whatever is read back was appended at that position, and the totals are right.
  claim if succeeds { result.pieces.sum(piece => length(piece)) == stream.size }
  claim if succeeds {
    kept_items(result.pieces).sum(item => item.weight) <= limits.budget
  }

  claim if succeeds { are_from(stream, kept_items(result.pieces)) }
  claim if succeeds {
    every flag in result.flags { is_flag_of(stream, flag) }
  }

  // However many flags come before or after it, the first of the highest priority is never lost.
  claim if succeeds {
    every worst: Flag {
      if is_worst(stream, worst) {
        result.flags.has(worst)
          and (result.has(stream[worst.position])
            or stream[worst.position].weight > window_share(limits))
      }
    }
  }

  log = replay(limits, stream)
  Reading { pieces: log.pieces(), flags: log.held_flags() }
}

fn replay(limits: Limits, stream: [Item<Int>]) -> Capture<Int> {
  proved require is_numbered(stream)
  claim if succeeds {
    follows(result, limits, stream) and result.appended() == stream.size
  }

  claim if succeeds { keeps_worst(result, stream) }

  var log = Capture<Int>.new(limits)
  for at, item in stream {
    invariant follows(log, limits, stream) and log.appended() == at
    invariant keeps_worst(log, stream)

    log.append(item.value, item.weight, item.priority)
    prove follows(log, limits, stream)

    // Only a flag that outranks it could have been held in its place, and there's none.
    prove every worst: Flag {
      if is_worst(stream, worst) and worst.position <= at { log.flags().has(worst) }
    } by {
      prove log.flags().size > 0 and not outranks(log.flags()[0], worst)
    }
  }

  log
}

// The one panic that `append` is let off can't happen before the stream has 2^56 items.
pub fn count_below_limit(appended: Size) -> Size {
  require appended < 1 << 56
  claim never panics

  store.count_one_more(appended)
}

// The laws are written in terms of these definitions, which only look at the stream and the limits.

spec fn Reading.has(self, item: Item<Int>) -> Bool { includes(kept_items(@pieces), item) }

spec fn window_share(limits: Limits) -> Int { limits.budget - limits.head - limits.tail }

spec fn is_numbered(stream: [Item<Int>]) -> Bool {
  every at, item in stream { item.position == at }
}

spec fn are_from(stream: [Item<Int>], items: [Item<Int>]) -> Bool {
  every item in items {
    item.position < stream.size and stream[item.position] == item
  }
}

spec fn is_flag_of(stream: [Item<Int>], flag: Flag) -> Bool {
  flag.position < stream.size and stream[flag.position].priority == flag.priority
}

spec fn is_worst(stream: [Item<Int>], flag: Flag) -> Bool {
  is_flag_of(stream, flag) and every at, item in stream {
    if item.priority is some(level) {
      if at < flag.position { level < flag.priority } else { level <= flag.priority }
    }
  }
}

// These say that the laws hold of the part of a stream that has been appended so far.

spec fn follows(log: Capture<Int>, limits: Limits, stream: [Item<Int>]) -> Bool {
  log.limits() == limits
    and are_from(stream, log.kept())
    and every flag in log.flags() { is_flag_of(stream, flag) }
}

spec fn keeps_worst(log: Capture<Int>, stream: [Item<Int>]) -> Bool {
  every worst: Flag {
    if is_worst(stream, worst) and worst.position < log.appended() {
      log.flags().has(worst)
        and (includes(log.kept(), stream[worst.position])
          or stream[worst.position].weight > window_share(log.limits()))
    }
  }
}
