// The rules about making room, in the order of its three stages.
//
// The `candidates` are the items that compete for the room: those that were kept until now, and the
// new one. Making room never takes from the head or the tail, so a list may leave out their items.
// The `offered` windows compete in the same way: those that were held until now, and any new one.
part of room

// What every stage keeps to, in getting from an earlier store and its windows to these.
pub spec fn gave_way_fairly<T: Owned>(
  store: Store<T>,
  windows: Windows,
  earlier: Store<T>,
  earlier_windows: Windows,
) -> Bool {
  budget = earlier.limits.budget
  offered = earlier_windows.held()
  candidates = earlier.inner_items()

  // Spare items go only until the rest fits, and before any window goes for weight.
  gave_up_none_for_weight =
    windows.count() == earlier_windows.count() or earlier_windows.count() > budget
  lost_no_more_than_enough = if earlier.weight() <= budget {
    gave_up_none_for_weight
      and store.weight() == earlier.weight()
      and every item in candidates { includes(store.inner_items(), item) }
  } else {
    (store.weight() > budget or has_no_room_for_one_of(candidates, store))
      and (gave_up_none_for_weight or has_only_items_of(offered, store))
  }

  // Nothing goes that would have fitted beside all that has a better right to the room.
  lost_only_what_had_to_go = (every item in candidates {
    store.holds(item) or was_crowded_out(item, offered, candidates, earlier)
  })
    and every window in offered {
      windows.held().has(window) or had_to_go(window, offered, candidates, earlier)
    }

  lost_no_more_than_enough
    and lost_only_what_had_to_go
    and gave_up_lowest(offered, windows.held())
    and every item in store.inner_items() { includes(candidates, item) }
}

// First, spare items are shed.

// The windows that are still held have lost nothing, and the other items went in their order.
spec fn lost_only_spares<T: Owned>(
  store: Store<T>,
  windows: Windows,
  earlier: Store<T>,
  earlier_windows: Windows,
) -> Bool {
  lost_in_order(earlier_windows.held(), earlier.inner_items(), store)
    and every item in earlier.inner_items() {
      if store.belongs_in_window(item, windows) { includes(store.inner_items(), item) }
    }
}

// The item doesn't fit beside the head, the tail, the offered windows and the spare items that go
// after it.
pub spec fn was_crowded_out<T: Owned>(
  item: Item<T>,
  offered: [Window],
  candidates: [Item<T>],
  store: Store<T>,
) -> Bool {
  opaque
  store.ends_weight() + weight_of(crowd(item, offered, candidates, store)) > store.limits.budget
}

// The candidates between the ends that are in the offered windows, or don't go before `first`.
pub spec fn crowd<T: Owned>(
  first: Item<T>,
  offered: [Window],
  candidates: [Item<T>],
  store: Store<T>,
) -> List<Item<T>> {
  candidates.filter(item => is_in_crowd(first, offered, item, store))
}

spec fn is_in_crowd<T: Owned>(
  first: Item<T>,
  offered: [Window],
  item: Item<T>,
  store: Store<T>,
) -> Bool {
  not store.has_at_an_end(item)
    and (not is_shed_before(item, first, window_share(store.limits))
      or is_in_any_window(item, offered, store.limits))
}

// A candidate is only lost while another stays if it's the earlier of the two to go, or if the
// other is in an offered window that it isn't in.
pub spec fn lost_in_order<T: Owned>(
  offered: [Window],
  candidates: [Item<T>],
  store: Store<T>,
) -> Bool {
  every lost in candidates {
    store.holds(lost)
      or every kept in store.inner_items() { may_outlast(kept, lost, offered, store.limits) }
  }
}

spec fn may_outlast<T: Owned>(
  kept: Item<T>,
  lost: Item<T>,
  offered: [Window],
  limits: Limits,
) -> Bool {
  opaque
  is_shed_before(lost, kept, window_share(limits)) or any window in offered {
    is_in_window(kept, window.position, limits) and not is_in_window(lost, window.position, limits)
  }
}

// One of the candidates is lost, and wouldn't fit in the room that's left.
pub spec fn has_no_room_for_one_of<T: Owned>(candidates: [Item<T>], store: Store<T>) -> Bool {
  any lost in candidates {
    not store.holds(lost) and store.weight() + lost.weight > store.limits.budget
  }
}

// Then windows are given up.

// Every window that's held outranks every one that was given up, and the last never goes.
pub spec fn gave_up_lowest(offered: [Window], held: [Window]) -> Bool {
  (offered.size == 0 or held.size > 0)
    and (every window in held { offered.has(window) })
    and every window in offered {
      held.has(window) or every other in held { outranks(other, window) }
    }
}

// A flag's window can't be held along with the offered ones that outrank it. Either there would be
// too many windows, or their candidates wouldn't fit beside the store's head and tail.
pub spec fn had_to_go<T: Owned>(
  window: Window,
  offered: [Window],
  candidates: [Item<T>],
  store: Store<T>,
) -> Bool {
  (offered.size > store.limits.budget and is_lowest(window, offered))
    or store.ends_weight() + weight_of(needed_down_to(window, offered, candidates, store))
      > store.limits.budget
}

pub spec fn needed_down_to<T: Owned>(
  lowest: Window,
  offered: [Window],
  candidates: [Item<T>],
  store: Store<T>,
) -> List<Item<T>> {
  candidates.filter(item => is_needed_down_to(lowest, offered, item, store))
}

// Whether the windows would need an item, if `lowest` and all that outrank it were held.
spec fn is_needed_down_to<T: Owned>(
  lowest: Window,
  offered: [Window],
  item: Item<T>,
  store: Store<T>,
) -> Bool {
  not store.has_at_an_end(item) and any window in offered {
    not outranks(lowest, window) and is_in_window(item, window.position, store.limits)
  }
}

// Nothing is left that was already spare when these windows were offered.
pub spec fn has_only_items_of<T: Owned>(offered: [Window], store: Store<T>) -> Bool {
  every kept in store.inner_items() { is_in_any_window(kept, offered, store.limits) }
}

// Last, the only window that's left is trimmed.

// Whether making room has to leave an item alone. Only a window that's held by itself can lose an
// item, and even then not the flagged one.
pub spec fn is_protected<T: Owned>(item: Item<T>, store: Store<T>, windows: Windows) -> Bool {
  store.belongs_in_window(item, windows)
    and (windows.count() > 1 or any window in windows.held() { window.position == item.position })
}

// A held window lacks none of the candidates, unless it's the only one and is over budget. Then it
// has those that are nearest to its flag, up to the first that doesn't fit.
pub spec fn was_trimmed_least<T: Owned>(
  candidates: [Item<T>],
  store: Store<T>,
  windows: Windows,
) -> Bool {
  (every item in candidates { not is_lacking(item, store, windows) })
    or any edge in candidates { was_cut_at(edge, candidates, store, windows) }
}

// There's one window, and the edge is the nearest of the candidates that it lacks. The edge doesn't
// fit, and nothing that's farther from the flag was kept in its place.
pub spec fn was_cut_at<T: Owned>(
  edge: Item<T>,
  candidates: [Item<T>],
  store: Store<T>,
  windows: Windows,
) -> Bool {
  if windows.held().size != 1 { return false }
  center = windows.held()[0].position
  is_lacking(edge, store, windows)
    and store.weight() + edge.weight > store.limits.budget
    and store.has_only(windows)
    and (every kept in store.inner_items() { is_nearer(kept.position, edge.position, center) })
    and every item in candidates {
      if is_lacking(item, store, windows) { not is_nearer(item.position, edge.position, center) }
    }
}

pub spec fn is_lacking<T: Owned>(item: Item<T>, store: Store<T>, windows: Windows) -> Bool {
  store.belongs_in_window(item, windows) and not store.holds(item)
}
