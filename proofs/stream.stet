// Shows that each append keeps the laws in proved.stet.
part of proved

// These say that the laws hold of the part of a stream that has been appended so far.

spec fn is_record_of(log: Capture<Int>, limits: Limits, stream: [Item<Int>]) -> Bool {
  log.limits() == limits
    and are_from(stream, log.kept())
    and every window in log.windows().held() { is_window_of(stream, window) }
}

spec fn keeps_all(log: Capture<Int>, stream: [Item<Int>]) -> Bool {
  log.appended() <= stream.size
    and log.kept_weight() == weight_of(stream[..log.appended()])
    and every item in stream {
      if item.position < log.appended() { log.store().holds(item) }
    }
}

spec fn keeps_worst(log: Capture<Int>, stream: [Item<Int>]) -> Bool {
  every worst: Window {
    if is_worst(stream, worst) and worst.position < log.appended() {
      log.windows().held().has(worst)
        and (includes(log.kept(), stream[worst.position])
          or stream[worst.position].weight > window_share(log.limits()))
    }
  }
}

spec fn keeps_start(store: Store<Int>, stream: [Item<Int>]) -> Bool {
  (not store.has_closed_head() or every item in stream {
    item.position < store.appended or not is_early(stream, store.limits, item)
  })
    and every item in stream {
      if item.position < store.appended and is_early(stream, store.limits, item) {
        includes(store.head_items(), item)
      }
    }
}

spec fn keeps_finish(store: Store<Int>, stream: [Item<Int>]) -> Bool {
  every item in stream {
    if item.position < store.appended and is_recent(stream, store.limits, item, store.appended) {
      store.has_at_an_end(item)
    }
  }
}

spec fn keeps_windows(log: Capture<Int>, stream: [Item<Int>]) -> Bool {
  every window in log.windows().held() {
    every item in stream {
      if item.position < log.appended() and is_owed(stream, log.limits(), window, item) {
        log.store().holds(item)
      }
    }
  }
}

// What `append` claims of the head and the tail, when it's given the stream's next item.
spec fn is_next(earlier: Store<Int>, later: Store<Int>, stream: [Item<Int>]) -> Bool {
  is_numbered(stream)
    and are_from(stream, earlier.kept())
    and are_from(stream, later.kept())
    and later.limits == earlier.limits
    and earlier.appended + 1 == later.appended <= stream.size
    and later.ends_follow(earlier, stream[earlier.appended])
}

// If some of a range's items overflow a share, the range doesn't fit in it.
proof fn overflows(
  stream: [Item<Int>],
  start: Int,
  end: Int,
  share: Int,
  kept: [Item<Int>],
  extra: Item<Int>,
) {
  require kept.all_distinct(item => item.position)
    and every item in kept { item.position != extra.position }
  require are_from(stream, kept) and includes(stream, extra)
  require every item in kept { start <= item.position < end and item.weight <= share }
  require start <= extra.position < end and extra.weight <= share
  require weight_of(kept) + extra.weight > share
  claim not fit(stream, start, end, share)

  part_weighs_no_more(kept + [extra], rivals(stream, start, end, share))
}

// If a range fits in a share, so does each of its items, and each range within it.
proof fn parts_fit(stream: [Item<Int>], start: Int, end: Int, share: Int) {
  require is_numbered(stream) and 0 <= start <= end <= stream.size
  claim if weight_of(stream[start..end]) <= share {
    every at in start..end { stream[at].weight <= share }
  }

  claim every from: Int, to: Int {
    if weight_of(stream[start..end]) <= share
        and start <= max(from, 0)
        and min(to, stream.size) <= end {
      fit(stream, from, to, share)
    }
  } by {
    part_weighs_no_more(rivals(stream, from, to, share), stream[start..end])
  }
}

proof fn start_is_kept(earlier: Store<Int>, later: Store<Int>, stream: [Item<Int>]) {
  require is_next(earlier, later, stream) and keeps_start(earlier, stream)
  claim keeps_start(later, stream)

  if later.has_closed_head() and not earlier.has_closed_head() {
    prove every item in stream {
      if item.position >= earlier.appended { not is_early(stream, later.limits, item) }
    } by {
      overflows(
        stream,
        0,
        item.position + 1,
        later.limits.head,
        earlier.head_items(),
        stream[earlier.appended],
      )
    }
  }
}

proof fn finish_is_kept(earlier: Store<Int>, later: Store<Int>, stream: [Item<Int>]) {
  require is_next(earlier, later, stream) and keeps_finish(earlier, stream)
  claim keeps_finish(later, stream)

  limits = later.limits
  prove every item in stream {
    if is_recent(stream, limits, item, later.appended) {
      is_recent(stream, limits, item, earlier.appended)
    }
  } by {
    part_weighs_no_more(
      rivals(stream, item.position, earlier.appended, limits.tail),
      rivals(stream, item.position, later.appended, limits.tail),
    )
  }

  offered = earlier.tail_items() + [stream[earlier.appended]]
  dropped = offered.size - later.tail_items().size
  prove every at, item in earlier.tail_items() {
    if not includes(later.tail_items(), item) {
      not is_recent(stream, limits, item, later.appended)
    }
  } by {
    prove at < dropped < offered.size and identical(later.tail_items(), offered[dropped..])
    overflows(
      stream,
      item.position,
      later.appended,
      limits.tail,
      later.tail_items(),
      offered[dropped - 1],
    )
  }
}

proof fn windows_are_kept(earlier: Capture<Int>, later: Capture<Int>, stream: [Item<Int>]) {
  require is_next(earlier.store(), later.store(), stream)
  require keeps_finish(earlier.store(), stream) and keeps_windows(earlier, stream)
  require every window in later.windows().held() {
    earlier.windows().held().has(window) or window.position == earlier.appended()
  }

  require was_trimmed_least(
    earlier.kept() + [stream[earlier.appended()]],
    later.store(),
    later.windows(),
  )
  claim keeps_windows(later, stream)

  candidates = earlier.kept() + [stream[earlier.appended()]]
  prove every window in later.windows().held() {
    every item in stream {
      if item.position < later.appended() and is_owed(stream, later.limits(), window, item) {
        later.store().holds(item)
      }
    }
  } by {
    // A new window finds the item in the head or the tail, and an older one already had it.
    prove item.position == earlier.appended() or earlier.store().holds(item)
    owed_item_is_not_trimmed(later, candidates, stream, window, item)
  }
}

// A window is only cut where its nearer items overflow the share, which is beyond all that's owed.
proof fn owed_item_is_not_trimmed(
  log: Capture<Int>,
  candidates: [Item<Int>],
  stream: [Item<Int>],
  window: Window,
  item: Item<Int>,
) {
  require are_from(stream, candidates) and are_from(stream, log.store().inner_items())
  require was_trimmed_least(candidates, log.store(), log.windows()) and includes(candidates, item)
  require log.windows().held().has(window) and is_owed(stream, log.limits(), window, item)
  claim log.store().holds(item)

  store = log.store()
  distance = max(item.position - window.position, window.position - item.position)
  start = window.position - min(distance, store.limits.before)
  end = window.position + min(distance, store.limits.after) + 1
  store.inner_adds_up()
  prove every edge in candidates {
    if was_cut_at(edge, candidates, store, log.windows()) { store.holds(item) }
  } by {
    if not store.holds(item) {
      overflows(stream, start, end, window_share(store.limits), store.inner_items(), edge)
    }
  }
}
