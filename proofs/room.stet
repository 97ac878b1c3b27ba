// The lemmas about making room.
part of room

// An item is crowded out if a store that has nothing but its crowd is over budget.
proof fn crowds_out<T: Owned>(
  item: Item<T>,
  crowded: Store<T>,
  offered: [Window],
  candidates: [Item<T>],
  store: Store<T>,
) {
  require crowded.has_same_ends(store)
  require every each in crowded.inner_items() {
    includes(candidates, each) and is_in_crowd(item, offered, each, store)
  }

  claim if crowded.weight() > store.limits.budget {
    was_crowded_out(item, offered, candidates, store)
  }

  part_weighs_no_more(crowded.inner_items(), crowd(item, offered, candidates, store))
}

// If one window is over budget by itself, any of its items can be said to be crowded out.
proof fn all_are_crowded_out<T: Owned>(store: Store<T>, windows: Windows) {
  require store.agrees_with(windows) and store.has_only(windows)
  require store.weight() > store.limits.budget
  claim every item in store.inner_items() {
    was_crowded_out(item, windows.held(), store.inner_items(), store)
  } by {
    crowds_out(item, store, windows.held(), store.inner_items(), store)
  }
}

// The held windows are the lowest one and those that outrank it, and they're too much.
proof fn lowest_has_to_go<T: Owned>(store: Store<T>, windows: Windows) {
  require store.agrees_with(windows)
  require windows.count() > store.limits.budget
    or (store.weight() > store.limits.budget and store.has_only(windows))
  claim every window in windows.held() {
    if is_lowest(window, windows.held()) {
      had_to_go(window, windows.held(), store.inner_items(), store)
    }
  } by {
    if windows.count() <= store.limits.budget {
      // Every item between the ends is needed, so what's needed is over budget too.
      needed = needed_down_to(window, windows.held(), store.inner_items(), store)
      prove every item in store.inner_items() {
        is_needed_down_to(window, windows.held(), item, store)
      }

      store.inner_adds_up()
      part_weighs_no_more(store.inner_items(), needed)
    }
  }
}

// Two fair steps make one.
proof fn steps_add_up<T: Owned>(
  first: Store<T>,
  first_windows: Windows,
  second: Store<T>,
  second_windows: Windows,
  store: Store<T>,
  windows: Windows,
) {
  require second.has_same_ends(first) and store.has_same_ends(second)
  require second.agrees_with(second_windows) and store.agrees_with(windows)
  require second_windows.count() <= first.limits.budget or identical(second_windows, first_windows)
  require gave_way_fairly(second, second_windows, first, first_windows)
  require gave_way_fairly(store, windows, second, second_windows)
  claim gave_way_fairly(store, windows, first, first_windows)
  claim if lost_only_spares(second, second_windows, first, first_windows)
      and lost_only_spares(store, windows, second, second_windows) {
    lost_only_spares(store, windows, first, first_windows)
  }

  offered = first_windows.held()
  candidates = first.inner_items()
  losses_add_up(offered, candidates, second, second_windows.held(), second.inner_items(), store)
  prove every window in second_windows.held() {
    if not windows.held().has(window) { had_to_go(window, offered, candidates, first) }
  } by {
    had_to_go_of_more(window, second_windows.held(), second, offered, candidates, first)
  }

  prove every item in second.inner_items() {
    if not store.holds(item) { was_crowded_out(item, offered, candidates, first) }
  } by {
    crowded_out_of_more(item, second_windows.held(), second, offered, candidates, first)
  }
}

// More candidates make no difference, if the windows lack none of them.
pub proof fn trimmed_least_of_more<T: Owned>(
  fewer: [Item<T>],
  more: [Item<T>],
  store: Store<T>,
  windows: Windows,
) {
  require was_trimmed_least(fewer, store, windows)
  require every item in fewer { includes(more, item) }
  require every item in more {
    if is_lacking(item, store, windows) { includes(fewer, item) }
  }

  claim was_trimmed_least(more, store, windows)
}

// A window that didn't fit in a crowded store doesn't fit with more candidates either.
pub proof fn had_to_go_of_more<T: Owned>(
  window: Window,
  opened: [Window],
  crowded: Store<T>,
  offered: [Window],
  more: [Item<T>],
  store: Store<T>,
) {
  require every each in opened { offered.has(each) }
  require opened.size <= store.limits.budget or is_permutation(opened, offered)
  require had_to_go(window, opened, crowded.inner_items(), crowded) and store.has_same_ends(crowded)
  require every item in crowded.inner_items() { includes(more, item) }
  claim had_to_go(window, offered, more, store)

  crowded.inner_adds_up()
  part_weighs_no_more(
    needed_down_to(window, opened, crowded.inner_items(), crowded),
    needed_down_to(window, offered, more, store),
  )
}

// The same goes for an item that was crowded out, and for more windows.
pub proof fn crowded_out_of_more<T: Owned>(
  item: Item<T>,
  opened: [Window],
  crowded: Store<T>,
  offered: [Window],
  more: [Item<T>],
  store: Store<T>,
) {
  require every window in opened { offered.has(window) }
  require was_crowded_out(item, opened, crowded.inner_items(), crowded)
  require store.has_same_ends(crowded)
  require every each in crowded.inner_items() { includes(more, each) }
  claim was_crowded_out(item, offered, more, store)

  crowded.inner_adds_up()
  part_weighs_no_more(
    crowd(item, opened, crowded.inner_items(), crowded),
    crowd(item, offered, more, store),
  )
}

// An item that outweighs the whole budget is crowded out by itself.
pub proof fn too_heavy_is_crowded_out<T: Owned>(
  item: Item<T>,
  offered: [Window],
  candidates: [Item<T>],
  store: Store<T>,
) {
  require includes(candidates, item) and not store.holds(item)
  require item.weight > store.limits.budget
  claim was_crowded_out(item, offered, candidates, store)
}

// What held of an earlier store's losses still holds after a step that lost more, if it holds of
// that step's own flags and candidates.
pub proof fn losses_add_up<T: Owned>(
  offered: [Window],
  candidates: [Item<T>],
  earlier: Store<T>,
  opened: [Window],
  fewer: [Item<T>],
  store: Store<T>,
) {
  require store.has_same_ends(earlier) and every window in opened { offered.has(window) }
  require every item in store.inner_items() { includes(earlier.inner_items(), item) }
  require every item in earlier.inner_items() { includes(fewer, item) }
  require every item in fewer { includes(candidates, item) }
  claim if lost_in_order(offered, candidates, earlier) and lost_in_order(opened, fewer, store) {
    lost_in_order(offered, candidates, store)
  }

  claim if has_no_room_for_one_of(fewer, store)
      or (has_no_room_for_one_of(candidates, earlier) and store.weight() == earlier.weight()) {
    has_no_room_for_one_of(candidates, store)
  }

  claim if has_only_items_of(offered, earlier) or has_only_items_of(opened, store) {
    has_only_items_of(offered, store)
  }
}
