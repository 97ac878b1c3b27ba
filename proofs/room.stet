// The lemmas about making room.
part of room

// An item is crowded out if a store that has nothing but its crowd is over budget.
proof fn crowds_out<T: Owned>(
  item: Item<T>,
  crowded: Store<T>,
  offered: [Flag],
  candidates: [Item<T>],
  stored: Store<T>,
) {
  require crowded.has_same_ends(stored)
  require every each in crowded.inner_items() {
    includes(candidates, each) and is_in_crowd(item, offered, each, stored)
  }

  claim if crowded.weight() > stored.limits.budget {
    was_crowded_out(item, offered, candidates, stored)
  }

  part_weighs_no_more(crowded.inner_items(), crowd(item, offered, candidates, stored))
}

// If one window is over budget by itself, any of its items can be said to be crowded out.
proof fn all_are_crowded_out<T: Owned>(stored: Store<T>, held: Windows) {
  require stored.agrees_with(held) and stored.has_only(held)
  require stored.weight() > stored.limits.budget
  claim every item in stored.inner_items() {
    was_crowded_out(item, held.flags(), stored.inner_items(), stored)
  } by {
    crowds_out(item, stored, held.flags(), stored.inner_items(), stored)
  }
}

// The held windows are the lowest one and those that outrank it, and they're too much.
proof fn lowest_has_to_go<T: Owned>(stored: Store<T>, held: Windows) {
  require stored.agrees_with(held)
  require held.count() > stored.limits.budget
    or (stored.weight() > stored.limits.budget and stored.has_only(held))
  claim every flag in held.flags() {
    if is_lowest(flag, held.flags()) { had_to_go(flag, held.flags(), stored.inner_items(), stored) }
  } by {
    if held.count() <= stored.limits.budget {
      needed = needed_down_to(flag, held.flags(), stored.inner_items(), stored)
      prove every item in stored.inner_items() {
        is_needed_down_to(flag, held.flags(), item, stored)
      }

      stored.inner_adds_up()
      part_weighs_no_more(stored.inner_items(), needed)
    }
  }
}

// Two fair steps make one.
proof fn steps_add_up<T: Owned>(
  first: Store<T>,
  first_held: Windows,
  second: Store<T>,
  second_held: Windows,
  stored: Store<T>,
  held: Windows,
) {
  require second.has_same_ends(first) and stored.has_same_ends(second)
  require second.agrees_with(second_held) and stored.agrees_with(held)
  require second_held.count() <= first.limits.budget or identical(second_held, first_held)
  require gave_way_fairly(second, second_held, first, first_held)
  require gave_way_fairly(stored, held, second, second_held)
  claim gave_way_fairly(stored, held, first, first_held)
  claim if lost_only_spares(second, second_held, first, first_held)
      and lost_only_spares(stored, held, second, second_held) {
    lost_only_spares(stored, held, first, first_held)
  }

  offered = first_held.flags()
  candidates = first.inner_items()
  losses_add_up(offered, candidates, second, second_held.flags(), second.inner_items(), stored)
  prove every flag in second_held.flags() {
    if not held.flags().has(flag) { had_to_go(flag, offered, candidates, first) }
  } by {
    had_to_go_of_more(flag, second_held.flags(), second, offered, candidates, first)
  }

  prove every item in second.inner_items() {
    if not stored.holds(item) { was_crowded_out(item, offered, candidates, first) }
  } by {
    crowded_out_of_more(item, second_held.flags(), second, offered, candidates, first)
  }
}

// More candidates make no difference, if the windows lack none of them.
pub proof fn trimmed_least_of_more<T: Owned>(
  fewer: [Item<T>],
  more: [Item<T>],
  stored: Store<T>,
  held: Windows,
) {
  require was_trimmed_least(fewer, stored, held)
  require every item in fewer { includes(more, item) }
  require every item in more {
    if is_lacking(item, stored, held) { includes(fewer, item) }
  }

  claim was_trimmed_least(more, stored, held)
}

// A window that didn't fit in a crowded store doesn't fit with more candidates either.
pub proof fn had_to_go_of_more<T: Owned>(
  flag: Flag,
  opened: [Flag],
  crowded: Store<T>,
  offered: [Flag],
  more: [Item<T>],
  stored: Store<T>,
) {
  require every each in opened { offered.has(each) }
  require opened.size <= stored.limits.budget or is_permutation(opened, offered)
  require had_to_go(flag, opened, crowded.inner_items(), crowded) and stored.has_same_ends(crowded)
  require every item in crowded.inner_items() { includes(more, item) }
  claim had_to_go(flag, offered, more, stored)

  crowded.inner_adds_up()
  part_weighs_no_more(
    needed_down_to(flag, opened, crowded.inner_items(), crowded),
    needed_down_to(flag, offered, more, stored),
  )
}

// The same goes for an item that was crowded out, and for more windows.
pub proof fn crowded_out_of_more<T: Owned>(
  item: Item<T>,
  opened: [Flag],
  crowded: Store<T>,
  offered: [Flag],
  more: [Item<T>],
  stored: Store<T>,
) {
  require every flag in opened { offered.has(flag) }
  require was_crowded_out(item, opened, crowded.inner_items(), crowded)
  require stored.has_same_ends(crowded)
  require every each in crowded.inner_items() { includes(more, each) }
  claim was_crowded_out(item, offered, more, stored)

  crowded.inner_adds_up()
  part_weighs_no_more(
    crowd(item, opened, crowded.inner_items(), crowded),
    crowd(item, offered, more, stored),
  )
}

// An item that outweighs the whole budget is crowded out by itself.
pub proof fn too_heavy_is_crowded_out<T: Owned>(
  item: Item<T>,
  offered: [Flag],
  candidates: [Item<T>],
  stored: Store<T>,
) {
  require includes(candidates, item) and not stored.holds(item)
  require item.weight > stored.limits.budget
  claim was_crowded_out(item, offered, candidates, stored)
}

// What held of an earlier store's losses still holds after a step that lost more, if it holds of
// that step's own flags and candidates.
pub proof fn losses_add_up<T: Owned>(
  offered: [Flag],
  candidates: [Item<T>],
  earlier: Store<T>,
  opened: [Flag],
  fewer: [Item<T>],
  stored: Store<T>,
) {
  require stored.has_same_ends(earlier) and every flag in opened { offered.has(flag) }
  require every item in stored.inner_items() { includes(earlier.inner_items(), item) }
  require every item in earlier.inner_items() { includes(fewer, item) }
  require every item in fewer { includes(candidates, item) }
  claim if lost_in_order(offered, candidates, earlier) and lost_in_order(opened, fewer, stored) {
    lost_in_order(offered, candidates, stored)
  }

  claim if has_no_room_for_one_of(fewer, stored)
      or (has_no_room_for_one_of(candidates, earlier) and stored.weight() == earlier.weight()) {
    has_no_room_for_one_of(candidates, stored)
  }

  claim if has_only_items_of(offered, earlier) or has_only_items_of(opened, stored) {
    has_only_items_of(offered, stored)
  }
}
