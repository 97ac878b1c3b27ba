// Brings a capture back within its budget, by shedding spare items, giving up windows, and then
// trimming the last one.
part proofs/candidates

import ./pieces { Item, includes, part_weighs_no_more, weight_of }
import ./store { Store, crowd, crowds_out, was_crowded_out }
import ./windows { Flag, Windows, is_lowest, outranks }

pub fn make_room<T: Owned>(edit stored: Store<T>, edit held: Windows) {
  proved require stored.limits.problem() is none and held.count() <= stored.limits.budget + 1
  proved require stored.follows(held, stored.appended) and stored.accounts_for_all()
  claim stored.accounts_for_all() and held.has_same_counts(old held)
  claim stored.has_same_ends(old stored) and stored.follows(held, stored.appended)
  claim held.before == old held.before and held.after == old held.after
  claim stored.weight() <= stored.limits.budget and held.count() <= stored.limits.budget
  claim gave_up_lowest(old held.flags(), held.flags())
  claim every flag in old held.flags() {
    held.flags().has(flag)
      or had_to_go(flag, old held.flags(), (old stored).inner_items(), old stored)
  }

  claim if (old stored).weight() <= stored.limits.budget
      and (old held).count() <= stored.limits.budget {
    held.count() == (old held).count()
  }

  claim if (old stored).weight() <= stored.limits.budget {
    stored.weight() == (old stored).weight()
      and every item in (old stored).inner_items() { includes(stored.inner_items(), item) }
  }

  claim every item in stored.inner_items() { includes((old stored).inner_items(), item) }

  claim every item in (old stored).inner_items() {
    if is_protected(item, stored, held) { includes(stored.inner_items(), item) }
  }

  claim was_trimmed_least((old stored).inner_items(), stored, held)
  claim every item in (old stored).inner_items() {
    if not stored.holds(item) {
      was_crowded_out(item, old held.flags(), (old stored).inner_items(), old stored)
    }
  }

  claim stored.has_only(held) or stored.lost_in_order(old held.flags(), (old stored).inner_items())
  claim (old stored).weight() <= stored.limits.budget
    or stored.has_no_room_for_one_of((old stored).inner_items())
  claim held.count() == (old held).count()
    or (old held).count() > stored.limits.budget
    or stored.has_only_items_of(old held.flags())

  budget = stored.limits.budget
  stored.shed(held)

  // A window whose items were all too heavy weighs nothing, so windows are counted as well.
  while held.count() > 1 and (stored.weight() > budget or held.count() > budget) {
    invariant gave_up_lowest(old held.flags(), held.flags())
    invariant stored.has_same_ends(old stored) and held.has_same_counts(old held)
    invariant held.before == old held.before and held.after == old held.after
    invariant held.count() <= budget or identical(held, old held)
    invariant stored.follows(held, stored.appended) and stored.accounts_for_all()
    invariant every item in stored.inner_items() { includes((old stored).inner_items(), item) }
    invariant if (old stored).weight() <= budget {
      stored.weight() == (old stored).weight()
        and every item in (old stored).inner_items() { includes(stored.inner_items(), item) }
    }

    invariant stored.weight() <= budget or stored.has_only(held)
    invariant every item in (old stored).inner_items() {
      if not stored.holds(item) {
        was_crowded_out(item, old held.flags(), (old stored).inner_items(), old stored)
      }
    }

    invariant every flag in old held.flags() {
      held.flags().has(flag)
        or had_to_go(flag, old held.flags(), (old stored).inner_items(), old stored)
    }

    invariant every item in (old stored).inner_items() {
      if stored.belongs_in_window(item, held) { includes(stored.inner_items(), item) }
    }

    invariant (old stored).weight() <= budget
      or stored.weight() > budget
      or stored.has_no_room_for_one_of((old stored).inner_items())
    invariant held.count() == (old held).count()
      or (old held).count() > budget
      or stored.has_only_items_of(old held.flags())

    decreases held.count()

    // The held windows are the lowest one and those that outrank it, and they're too much.
    prove every flag in held.flags() {
      if is_lowest(flag, held.flags()) {
        had_to_go(flag, old held.flags(), (old stored).inner_items(), old stored)
      }
    } by {
      if stored.weight() > budget {
        needed = needed_down_to(flag, old held.flags(), (old stored).inner_items(), old stored)
        prove every item in stored.inner_items() {
          is_needed_down_to(flag, old held.flags(), item, old stored)
        }

        stored.inner_adds_up()
        part_weighs_no_more(stored.inner_items(), needed)
      }
    }

    prove if stored.weight() > budget { stored.has_only_items_of(old held.flags()) }
    spec earlier = stored
    stored.release(held.give_up_lowest() else never)
    spec released = stored
    stored.shed(held)
    proof losses_add_up(
      old held.flags(),
      (old stored).inner_items(),
      earlier,
      held.flags(),
      released.inner_items(),
      stored,
    )
    prove every item in released.inner_items() {
      if not stored.holds(item) {
        was_crowded_out(item, old held.flags(), (old stored).inner_items(), old stored)
      }
    } by {
      crowded_out_of_more(
        item,
        held.flags(),
        released,
        old held.flags(),
        (old stored).inner_items(),
        old stored,
      )
    }
  }

  // The last window is the most important of the whole stream, so part of it is better than none.
  if stored.weight() > budget {
    spec untrimmed = stored.inner_items()
    prove every item in untrimmed {
      was_crowded_out(item, old held.flags(), (old stored).inner_items(), old stored)
    } by {
      crowds_out(item, stored, old held.flags(), (old stored).inner_items(), old stored)
    }

    stored.trim(held)
    proof trimmed_least_of_more(untrimmed, (old stored).inner_items(), stored, held)
  }
}

// Every window that's held outranks every one that was given up, and the last never goes.
pub spec fn gave_up_lowest(offered: [Flag], held: [Flag]) -> Bool {
  (offered.size == 0 or held.size > 0)
    and (every flag in held { offered.has(flag) })
    and every flag in offered {
      held.has(flag) or every other in held { outranks(other, flag) }
    }
}

// A flag's window can't be held along with the offered ones that outrank it. Either there would be
// too many windows, or their candidates wouldn't fit beside the store's head and tail.
pub spec fn had_to_go<T: Owned>(
  flag: Flag,
  offered: [Flag],
  candidates: [Item<T>],
  stored: Store<T>,
) -> Bool {
  (offered.size > stored.limits.budget and is_lowest(flag, offered))
    or stored.ends_weight() + weight_of(needed_down_to(flag, offered, candidates, stored))
      > stored.limits.budget
}

pub spec fn needed_down_to<T: Owned>(
  lowest: Flag,
  offered: [Flag],
  candidates: [Item<T>],
  stored: Store<T>,
) -> List<Item<T>> {
  candidates.filter(item => is_needed_down_to(lowest, offered, item, stored))
}

// Whether the windows would need an item, if `lowest` and all that outrank it were held.
spec fn is_needed_down_to<T: Owned>(
  lowest: Flag,
  offered: [Flag],
  item: Item<T>,
  stored: Store<T>,
) -> Bool {
  limits = stored.limits
  not includes(stored.head_items(), item)
    and not includes(stored.tail_items(), item)
    and item.weight <= limits.budget - limits.head - limits.tail
    and any flag in offered {
      not outranks(lowest, flag) and -limits.before <= item.position - flag.position <= limits.after
    }
}

// Whether making room has to leave an item alone. Only a window that's held by itself can lose an
// item, and even then not the flagged one.
pub spec fn is_protected<T: Owned>(item: Item<T>, stored: Store<T>, held: Windows) -> Bool {
  stored.belongs_in_window(item, held)
    and (held.count() > 1 or any flag in held.flags() { flag.position == item.position })
}

// A held window lacks none of the candidates, unless it's the only one and is over budget. Then it
// has those that are nearest to its flag, up to the first that doesn't fit.
pub spec fn was_trimmed_least<T: Owned>(
  candidates: [Item<T>],
  stored: Store<T>,
  held: Windows,
) -> Bool {
  (every item in candidates { not stored.lacks(item, held) })
    or any edge in candidates { stored.was_cut_at(edge, candidates, held) }
}
