// Shows that an append loses nothing near a flag, if there's room for all of the stream's windows.
part of proved

spec fn keeps_surroundings(log: Capture<Int>, stream: [Item<Int>], groups: [Group?]) -> Bool {
  are_of_the_new_flags(log.windows().held(), stream, groups, log.appended())
    and every item in surroundings(stream, groups, log.limits()) {
      if item.position < log.appended() { log.store().holds(item) }
    }
}

// The stream has room, and these are some of its new flags and its items.
spec fn is_roomy(
  stream: [Item<Int>],
  groups: [Group?],
  store: Store<Int>,
  held: [Window],
  items: [Item<Int>],
) -> Bool {
  is_numbered(stream)
    and has_room(stream, groups, store.limits)
    and are_from(stream, items)
    and items.all_distinct(item => item.position)
    and every window in held {
      is_window_of(stream, window) and is_new(stream, groups, window.position)
    }
}

// Any light items that are near flags fit beside the head and the tail.
proof fn leave_room(stream: [Item<Int>], groups: [Group?], store: Store<Int>, items: [Item<Int>]) {
  require is_roomy(stream, groups, store, [], items)
  require every item in items {
    item.weight <= window_share(store.limits) and is_near_flag(stream, groups, store.limits, item)
  }

  claim store.ends_weight() + weight_of(items) <= store.limits.budget

  part_weighs_no_more(items, surroundings(stream, groups, store.limits))
}

proof fn no_window_has_to_go(
  stream: [Item<Int>],
  groups: [Group?],
  store: Store<Int>,
  offered: [Window],
  candidates: [Item<Int>],
  window: Window,
) {
  require is_roomy(stream, groups, store, offered, candidates)
  require offered.all_distinct(each => each.position)
  claim not had_to_go(window, offered, candidates, store)

  pigeonhole(offered, each => Int(each.position), new_positions(stream, groups))
  leave_room(stream, groups, store, needed_down_to(window, offered, candidates, store))
}

proof fn no_window_is_cut(
  stream: [Item<Int>],
  groups: [Group?],
  log: Capture<Int>,
  candidates: [Item<Int>],
  edge: Item<Int>,
) {
  require is_roomy(stream, groups, log.store(), log.windows().held(), candidates)
    and includes(candidates, edge)
  require are_from(stream, log.store().inner_items())
  claim not was_cut_at(edge, candidates, log.store(), log.windows())

  store = log.store()
  store.inner_adds_up()
  if was_cut_at(edge, candidates, store, log.windows()) {
    leave_room(stream, groups, store, store.inner_items() + [edge])
  }
}

// A flag that's still to come, and reaches the item, reaches all of the items after it too.
proof fn is_not_crowded_out(
  stream: [Item<Int>],
  groups: [Group?],
  store: Store<Int>,
  offered: [Window],
  candidates: [Item<Int>],
  item: Item<Int>,
  coming: Item<Int>,
) {
  require is_roomy(stream, groups, store, offered, candidates)
  require includes(stream, coming) and is_new(stream, groups, coming.position)
  require item.weight <= window_share(store.limits)
  require coming.position <= item.position + store.limits.before
  require every each in candidates { each.position < coming.position }
  claim not was_crowded_out(item, offered, candidates, store)

  leave_room(stream, groups, store, crowd(item, offered, candidates, store))
}

proof fn surroundings_are_kept(
  earlier: Capture<Int>,
  later: Capture<Int>,
  stream: [Item<Int>],
  groups: [Group?],
) {
  require is_next(earlier.store(), later.store(), stream)
    and has_room(stream, groups, later.limits())
  require is_record_of(earlier, later.limits(), stream)
    and is_record_of(later, later.limits(), stream)
  require keeps_surroundings(earlier, stream, groups)
  require groups.size == stream.size and has_groups(earlier.windows(), groups)

  spec store = later.store()
  spec candidates = earlier.kept() + [stream[earlier.appended()]]
  spec next = earlier.appended()
  spec offered = earlier.windows().offered(next, stream[next].priority, groups[next])

  require every window in later.windows().held() { offered.has(window) }

  // These are what `append` claims of each way to lose an item.
  require every window in offered {
    later.windows().held().has(window) or had_to_go(window, offered, candidates, store)
  }

  require was_trimmed_least(candidates, store, later.windows())
  require every item in candidates {
    if not store.holds(item) { was_crowded_out(item, offered, candidates, store) }
  }

  claim keeps_surroundings(later, stream, groups)

  new_flags_are_offered(earlier.windows(), stream, groups, next)
  earlier.store().keeps_each_once()
  prove is_roomy(stream, groups, store, offered, candidates)
  prove every each in candidates { each.position <= next }

  prove every window in offered { later.windows().held().has(window) } by {
    no_window_has_to_go(stream, groups, store, offered, candidates, window)
  }

  prove every edge in candidates { not was_cut_at(edge, candidates, store, later.windows()) } by {
    no_window_is_cut(stream, groups, later, candidates, edge)
  }

  prove every item in surroundings(stream, groups, store.limits) {
    if item.position < later.appended() { store.holds(item) }
  } by {
    prove item == stream[earlier.appended()] or earlier.store().holds(item)
    prove includes(candidates, item)
    prove item.weight <= window_share(store.limits)
    prove every other in stream {
      if is_new(stream, groups, other.position)
          and -store.limits.before <= item.position - other.position <= store.limits.after {
        store.holds(item)
      }
    } by {
      if other.position >= later.appended() {
        is_not_crowded_out(stream, groups, store, offered, candidates, item, other)
      } else if other.priority is some(priority) {
        prove later.windows().held().has(Window { position: other.position, priority })
      }
    }
  }
}
