// The rules about making room, in the order of its three stages.
part of room

// What every stage keeps to, in getting from an earlier store and its windows to these.
pub spec fn gave_way_fairly<T: Owned>(
  stored: Store<T>,
  held: Windows,
  earlier: Store<T>,
  opened: Windows,
) -> Bool {
  budget = earlier.limits.budget
  offered = opened.flags()
  candidates = earlier.inner_items()

  // Spare items go only until the rest fits, and before any window goes for weight.
  gave_up_none_for_weight = held.count() == opened.count() or opened.count() > budget
  lost_no_more_than_enough = if earlier.weight() <= budget {
    gave_up_none_for_weight
      and stored.weight() == earlier.weight()
      and every item in candidates { includes(stored.inner_items(), item) }
  } else {
    (stored.weight() > budget or has_no_room_for_one_of(candidates, stored))
      and (gave_up_none_for_weight or has_only_items_of(offered, stored))
  }

  // Nothing goes that would have fitted beside all that has a better right to the room.
  lost_only_what_had_to_go = (every item in candidates {
    stored.holds(item) or was_crowded_out(item, offered, candidates, earlier)
  })
    and every flag in offered {
      held.flags().has(flag) or had_to_go(flag, offered, candidates, earlier)
    }

  lost_no_more_than_enough
    and lost_only_what_had_to_go
    and gave_up_lowest(offered, held.flags())
    and every item in stored.inner_items() { includes(candidates, item) }
}

// First, spare items are shed.

// The windows that are still held have lost nothing, and the other items went in their order.
spec fn lost_only_spares<T: Owned>(
  stored: Store<T>,
  held: Windows,
  earlier: Store<T>,
  opened: Windows,
) -> Bool {
  lost_in_order(opened.flags(), earlier.inner_items(), stored)
    and every item in earlier.inner_items() {
      if stored.belongs_in_window(item, held) { includes(stored.inner_items(), item) }
    }
}

// The item doesn't fit beside the head, the tail, the offered windows and the spare items that go
// after it.
pub spec fn was_crowded_out<T: Owned>(
  item: Item<T>,
  offered: [Flag],
  candidates: [Item<T>],
  stored: Store<T>,
) -> Bool {
  opaque
  stored.ends_weight() + weight_of(crowd(item, offered, candidates, stored)) > stored.limits.budget
}

// The candidates between the ends that are in the offered windows, or don't go before `first`.
pub spec fn crowd<T: Owned>(
  first: Item<T>,
  offered: [Flag],
  candidates: [Item<T>],
  stored: Store<T>,
) -> List<Item<T>> {
  candidates.filter(item => is_in_crowd(first, offered, item, stored))
}

pub spec fn is_in_crowd<T: Owned>(
  first: Item<T>,
  offered: [Flag],
  item: Item<T>,
  stored: Store<T>,
) -> Bool {
  not includes(stored.head_items(), item)
    and not includes(stored.tail_items(), item)
    and (not goes_before(
      item,
      first,
      stored.limits.budget - stored.limits.head - stored.limits.tail,
    ) or any flag in offered { is_in_window(item, flag, stored.limits) })
}

// A candidate is only lost while another stays if it's the earlier of the two to go, or if the
// other is in an offered window that it isn't in.
pub spec fn lost_in_order<T: Owned>(
  offered: [Flag],
  candidates: [Item<T>],
  stored: Store<T>,
) -> Bool {
  every lost in candidates {
    stored.holds(lost)
      or every kept in stored.inner_items() { may_outlast(kept, lost, offered, stored.limits) }
  }
}

spec fn may_outlast<T: Owned>(
  kept: Item<T>,
  lost: Item<T>,
  offered: [Flag],
  limits: Limits,
) -> Bool {
  opaque
  goes_before(lost, kept, limits.budget - limits.head - limits.tail) or any flag in offered {
    is_in_window(kept, flag, limits) and not is_in_window(lost, flag, limits)
  }
}

// One of the candidates is lost, and wouldn't fit in the room that's left.
pub spec fn has_no_room_for_one_of<T: Owned>(candidates: [Item<T>], stored: Store<T>) -> Bool {
  any lost in candidates {
    not stored.holds(lost) and stored.weight() + lost.weight > stored.limits.budget
  }
}

// Then windows are given up.

// Every window that's held outranks every one that was given up, and the last never goes.
pub spec fn gave_up_lowest(offered: [Flag], held: [Flag]) -> Bool {
  (offered.size == 0 or held.size > 0)
    and (every flag in held { offered.has(flag) })
    and every flag in offered {
      held.has(flag) or every other in held { outranks(other, flag) }
    }
}

// A flag's window can't be held along with the offered ones that outrank it. Either there would be
// too many windows, or their candidates wouldn't fit beside the store's head and tail.
pub spec fn had_to_go<T: Owned>(
  flag: Flag,
  offered: [Flag],
  candidates: [Item<T>],
  stored: Store<T>,
) -> Bool {
  (offered.size > stored.limits.budget and is_lowest(flag, offered))
    or stored.ends_weight() + weight_of(needed_down_to(flag, offered, candidates, stored))
      > stored.limits.budget
}

pub spec fn needed_down_to<T: Owned>(
  lowest: Flag,
  offered: [Flag],
  candidates: [Item<T>],
  stored: Store<T>,
) -> List<Item<T>> {
  candidates.filter(item => is_needed_down_to(lowest, offered, item, stored))
}

// Whether the windows would need an item, if `lowest` and all that outrank it were held.
spec fn is_needed_down_to<T: Owned>(
  lowest: Flag,
  offered: [Flag],
  item: Item<T>,
  stored: Store<T>,
) -> Bool {
  limits = stored.limits
  not includes(stored.head_items(), item)
    and not includes(stored.tail_items(), item)
    and item.weight <= limits.budget - limits.head - limits.tail
    and any flag in offered {
      not outranks(lowest, flag) and -limits.before <= item.position - flag.position <= limits.after
    }
}

// Nothing is left that was already spare when these windows were offered.
pub spec fn has_only_items_of<T: Owned>(offered: [Flag], stored: Store<T>) -> Bool {
  every kept in stored.inner_items() {
    any flag in offered { is_in_window(kept, flag, stored.limits) }
  }
}

// Last, the only window that's left is trimmed.

// Whether making room has to leave an item alone. Only a window that's held by itself can lose an
// item, and even then not the flagged one.
pub spec fn is_protected<T: Owned>(item: Item<T>, stored: Store<T>, held: Windows) -> Bool {
  stored.belongs_in_window(item, held)
    and (held.count() > 1 or any flag in held.flags() { flag.position == item.position })
}

// A held window lacks none of the candidates, unless it's the only one and is over budget. Then it
// has those that are nearest to its flag, up to the first that doesn't fit.
pub spec fn was_trimmed_least<T: Owned>(
  candidates: [Item<T>],
  stored: Store<T>,
  held: Windows,
) -> Bool {
  (every item in candidates { not is_lacking(item, stored, held) })
    or any edge in candidates { was_cut_at(edge, candidates, stored, held) }
}

// There's one window, and the edge is the nearest of the candidates that it lacks. The edge doesn't
// fit, and nothing that's farther from the flag was kept in its place.
pub spec fn was_cut_at<T: Owned>(
  edge: Item<T>,
  candidates: [Item<T>],
  stored: Store<T>,
  held: Windows,
) -> Bool {
  if held.flags().size != 1 { return false }
  center = held.flags()[0].position
  is_lacking(edge, stored, held)
    and stored.weight() + edge.weight > stored.limits.budget
    and stored.has_only(held)
    and (every kept in stored.inner_items() { is_nearer(kept.position, edge.position, center) })
    and every item in candidates {
      if is_lacking(item, stored, held) { not is_nearer(item.position, edge.position, center) }
    }
}

pub spec fn is_lacking<T: Owned>(item: Item<T>, stored: Store<T>, held: Windows) -> Bool {
  stored.belongs_in_window(item, held) and not stored.holds(item)
}
