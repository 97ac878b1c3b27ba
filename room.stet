// Brings a capture back within its budget, by shedding spare items, giving up windows, and then
// trimming the last one.
part definitions/room, proofs/room

import ./definitions/common { is_in_any_window, is_in_window, window_share }
import ./leftovers { is_shed_before }
import ./limits { Limits }
import ./pieces { Item, includes, part_weighs_no_more, weight_of }
import ./store { Store }
import ./windows { Window, Windows, is_lowest, is_nearer, outranks }

pub fn make_room<T: Owned>(edit store: Store<T>, edit windows: Windows) {
  proved require store.limits.problem() is none and windows.count() <= store.limits.budget + 1
  proved require store.agrees_with(windows)
  spec candidates = (old store).inner_items()
  claim store.agrees_with(windows) and store.has_same_ends(old store)
  claim store.weight() <= store.limits.budget and windows.count() <= store.limits.budget
  claim windows.has_same_counts(old windows)
  claim gave_way_fairly(store, windows, old store, old windows)
  claim store.has_only(windows) or lost_in_order(old windows.held(), candidates, store)
  claim was_trimmed_least(candidates, store, windows)
  claim every item in candidates {
    if is_protected(item, store, windows) { includes(store.inner_items(), item) }
  }

  budget = store.limits.budget
  shed(edit store, windows)

  // A window whose items were all too heavy weighs nothing, so windows are counted as well.
  while windows.count() > 1 and (store.weight() > budget or windows.count() > budget) {
    invariant store.agrees_with(windows) and (store.weight() <= budget or store.has_only(windows))
    invariant gave_way_fairly(store, windows, old store, old windows)
    invariant lost_only_spares(store, windows, old store, old windows)
    decreases windows.count()

    spec crowded = store
    spec crowded_windows = windows
    give_up_window(edit store, edit windows)
    proof steps_add_up(old store, old windows, crowded, crowded_windows, store, windows)
  }

  // The last window is the most important of the whole stream, so part of it is better than none.
  if store.weight() > budget {
    spec crowded = store
    trim(edit store, windows)
    proof steps_add_up(old store, old windows, crowded, windows, store, windows)
    proof trimmed_least_of_more(crowded.inner_items(), candidates, store, windows)
  }
}

// Drops spare items in their order, until the rest fits the budget or none is left. It's inline
// because nearly every append sheds, and a call would slow each by 5%.
inline fn shed<T: Owned>(edit store: Store<T>, windows: Windows) {
  proved require store.agrees_with(windows)
  spec candidates = (old store).inner_items()
  claim store.agrees_with(windows) and store.has_same_ends(old store)
  claim store.weight() <= store.limits.budget or store.has_only(windows)
  claim if (old store).weight() <= store.limits.budget { identical(store, old store) }
  claim identical(store, old store) or has_no_room_for_one_of(candidates, store)
  claim gave_way_fairly(store, windows, old store, windows)
  claim lost_only_spares(store, windows, old store, windows)

  while store.weight() > store.limits.budget {
    invariant lost_only_spares(store, windows, old store, windows) and store.agrees_with(windows)
    invariant every kept in store.inner_items() { includes(candidates, kept) }
    decreases store.weight()

    spec crowded = store
    dropped = store.drop_first_spare(windows) else return
    proof crowds_out(dropped, crowded, windows.held(), candidates, old store)
  }
}

// Gives up the lowest window, and sheds as many of its items as it takes to fit the budget.
fn give_up_window<T: Owned>(edit store: Store<T>, edit windows: Windows) {
  // A program that adds the package needs this to be a plain `require`, to rule out the `never`.
  require windows.count() > 1
  proved require store.agrees_with(windows) and windows.count() <= store.limits.budget + 1
  proved require if store.weight() > store.limits.budget {
    store.has_only(windows)
  } else {
    windows.count() > store.limits.budget
  }

  // This has a line to itself, so that an importer can see that giving up windows ends.
  claim windows.count() == (old windows).count() - 1

  claim store.agrees_with(windows) and store.has_same_ends(old store)
  claim windows.has_same_counts(old windows)
  claim store.weight() <= store.limits.budget or store.has_only(windows)
  claim gave_way_fairly(store, windows, old store, old windows)
  claim lost_only_spares(store, windows, old store, old windows)

  proof lowest_has_to_go(store, windows)
  store.release(windows.give_up_lowest() else never)
  spec released = store
  shed(edit store, windows)
  proof steps_add_up(old store, old windows, released, windows, store, windows)
}

// Drops the edges of the only window, until what's left fits the budget.
fn trim<T: Owned>(edit store: Store<T>, windows: Windows) {
  proved require store.limits.problem() is none and store.weight() > store.limits.budget
  proved require store.agrees_with(windows) and windows.count() == 1 and store.has_only(windows)
  spec candidates = (old store).inner_items()
  claim store.agrees_with(windows) and store.has_same_ends(old store)
  claim store.weight() <= store.limits.budget
  claim gave_way_fairly(store, windows, old store, windows)
  claim any edge in candidates { was_cut_at(edge, candidates, store, windows) }
  claim every earlier in candidates {
    earlier.position != windows.held()[0].position or includes(store.inner_items(), earlier)
  }

  proof all_are_crowded_out(store, windows)
  center = windows.only_held().position
  loop {
    invariant every kept in store.inner_items() { includes(candidates, kept) }
    invariant every earlier in candidates {
      includes(store.inner_items(), earlier)
        or every kept in store.inner_items() { is_nearer(kept.position, earlier.position, center) }
    }

    decreases store.weight()

    edge = store.drop_farthest_from(center, windows)
    if store.weight() <= store.limits.budget {
      prove is_lacking(edge, store, windows)
      prove was_cut_at(edge, candidates, store, windows)
      return
    }
  }
}
