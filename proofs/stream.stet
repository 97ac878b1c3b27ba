// Shows that each append keeps the laws in proved.stet.
part of proved

// These say that the laws hold of the part of a stream that has been appended so far.

spec fn follows(log: Capture<Int>, limits: Limits, stream: [Item<Int>]) -> Bool {
  log.limits() == limits
    and are_from(stream, log.kept())
    and every flag in log.flags() { is_flag_of(stream, flag) }
}

spec fn keeps_worst(log: Capture<Int>, stream: [Item<Int>]) -> Bool {
  every worst: Flag {
    if is_worst(stream, worst) and worst.position < log.appended() {
      log.flags().has(worst)
        and (includes(log.kept(), stream[worst.position])
          or stream[worst.position].weight > window_share(log.limits()))
    }
  }
}

spec fn keeps_start(stored: Store<Int>, stream: [Item<Int>]) -> Bool {
  (not stored.has_closed_head() or every item in stream {
    item.position < stored.appended or not is_early(stream, stored.limits, item)
  })
    and every item in stream {
      if item.position < stored.appended and is_early(stream, stored.limits, item) {
        includes(stored.head_items(), item)
      }
    }
}

spec fn keeps_finish(stored: Store<Int>, stream: [Item<Int>]) -> Bool {
  every item in stream {
    if item.position < stored.appended and is_recent(stream, stored.limits, item, stored.appended) {
      includes(stored.head_items(), item) or includes(stored.tail_items(), item)
    }
  }
}

// What `append` claims of the head and the tail, when it's given the stream's next item.
spec fn is_next(earlier: Store<Int>, later: Store<Int>, stream: [Item<Int>]) -> Bool {
  is_numbered(stream)
    and are_from(stream, earlier.kept())
    and are_from(stream, later.kept())
    and later.limits == earlier.limits
    and earlier.appended + 1 == later.appended <= stream.size
    and later.ends_follow(earlier, stream[earlier.appended])
}

// If some of a range's items overflow a share, the range doesn't fit in it.
proof fn overflows(
  stream: [Item<Int>],
  start: Int,
  end: Int,
  share: Int,
  kept: [Item<Int>],
  extra: Item<Int>,
) {
  require kept.all_distinct(item => item.position)
    and every item in kept { item.position != extra.position }
  require are_from(stream, kept) and includes(stream, extra)
  require every item in kept { start <= item.position < end and item.weight <= share }
  require start <= extra.position < end and extra.weight <= share
  require weight_of(kept) + extra.weight > share
  claim not fit(stream, start, end, share)

  part_weighs_no_more(kept + [extra], rivals(stream, start, end, share))
}

proof fn start_is_kept(earlier: Store<Int>, later: Store<Int>, stream: [Item<Int>]) {
  require is_next(earlier, later, stream) and keeps_start(earlier, stream)
  claim keeps_start(later, stream)

  if later.has_closed_head() and not earlier.has_closed_head() {
    prove every item in stream {
      if item.position >= earlier.appended { not is_early(stream, later.limits, item) }
    } by {
      overflows(
        stream,
        0,
        item.position + 1,
        later.limits.head,
        earlier.head_items(),
        stream[earlier.appended],
      )
    }
  }
}

proof fn finish_is_kept(earlier: Store<Int>, later: Store<Int>, stream: [Item<Int>]) {
  require is_next(earlier, later, stream) and keeps_finish(earlier, stream)
  claim keeps_finish(later, stream)

  limits = later.limits
  prove every item in stream {
    if is_recent(stream, limits, item, later.appended) {
      is_recent(stream, limits, item, earlier.appended)
    }
  } by {
    part_weighs_no_more(
      rivals(stream, item.position, earlier.appended, limits.tail),
      rivals(stream, item.position, later.appended, limits.tail),
    )
  }

  offered = earlier.tail_items() + [stream[earlier.appended]]
  dropped = offered.size - later.tail_items().size
  prove every at, item in earlier.tail_items() {
    if not includes(later.tail_items(), item) {
      not is_recent(stream, limits, item, later.appended)
    }
  } by {
    prove at < dropped < offered.size and identical(later.tail_items(), offered[dropped..])
    overflows(
      stream,
      item.position,
      later.appended,
      limits.tail,
      later.tail_items(),
      offered[dropped - 1],
    )
  }
}
