// Brings a capture back within its budget, by shedding spare items, giving up windows, and then
// trimming the last one.
part definitions/room, proofs/room

import ./leftovers { goes_before }
import ./limits { Limits }
import ./pieces { Item, includes, part_weighs_no_more, weight_of }
import ./store { Store, is_in_window }
import ./windows { Flag, Windows, is_lowest, is_nearer, outranks }

pub fn make_room<T: Owned>(edit stored: Store<T>, edit held: Windows) {
  proved require stored.limits.problem() is none and held.count() <= stored.limits.budget + 1
  proved require stored.follows(held, stored.appended) and stored.accounts_for_all()
  claim stored.accounts_for_all() and held.has_same_counts(old held)
  claim stored.has_same_ends(old stored) and stored.follows(held, stored.appended)
  claim held.before == old held.before and held.after == old held.after
  claim stored.weight() <= stored.limits.budget and held.count() <= stored.limits.budget
  claim gave_up_lowest(old held.flags(), held.flags())
  claim every flag in old held.flags() {
    held.flags().has(flag)
      or had_to_go(flag, old held.flags(), (old stored).inner_items(), old stored)
  }

  claim if (old stored).weight() <= stored.limits.budget
      and (old held).count() <= stored.limits.budget {
    held.count() == (old held).count()
  }

  claim if (old stored).weight() <= stored.limits.budget {
    stored.weight() == (old stored).weight()
      and every item in (old stored).inner_items() { includes(stored.inner_items(), item) }
  }

  claim every item in stored.inner_items() { includes((old stored).inner_items(), item) }

  claim every item in (old stored).inner_items() {
    if is_protected(item, stored, held) { includes(stored.inner_items(), item) }
  }

  claim was_trimmed_least((old stored).inner_items(), stored, held)
  claim every item in (old stored).inner_items() {
    if not stored.holds(item) {
      was_crowded_out(item, old held.flags(), (old stored).inner_items(), old stored)
    }
  }

  claim stored.has_only(held) or lost_in_order(old held.flags(), (old stored).inner_items(), stored)
  claim (old stored).weight() <= stored.limits.budget
    or has_no_room_for_one_of((old stored).inner_items(), stored)
  claim held.count() == (old held).count()
    or (old held).count() > stored.limits.budget
    or has_only_items_of(old held.flags(), stored)

  budget = stored.limits.budget
  shed(edit stored, held)

  // A window whose items were all too heavy weighs nothing, so windows are counted as well.
  while held.count() > 1 and (stored.weight() > budget or held.count() > budget) {
    invariant gave_up_lowest(old held.flags(), held.flags())
    invariant stored.has_same_ends(old stored) and held.has_same_counts(old held)
    invariant held.before == old held.before and held.after == old held.after
    invariant held.count() <= budget or identical(held, old held)
    invariant stored.follows(held, stored.appended) and stored.accounts_for_all()
    invariant every item in stored.inner_items() { includes((old stored).inner_items(), item) }
    invariant if (old stored).weight() <= budget {
      stored.weight() == (old stored).weight()
        and every item in (old stored).inner_items() { includes(stored.inner_items(), item) }
    }

    invariant stored.weight() <= budget or stored.has_only(held)
    invariant every item in (old stored).inner_items() {
      if not stored.holds(item) {
        was_crowded_out(item, old held.flags(), (old stored).inner_items(), old stored)
      }
    }

    invariant every flag in old held.flags() {
      held.flags().has(flag)
        or had_to_go(flag, old held.flags(), (old stored).inner_items(), old stored)
    }

    invariant every item in (old stored).inner_items() {
      if stored.belongs_in_window(item, held) { includes(stored.inner_items(), item) }
    }

    invariant (old stored).weight() <= budget
      or stored.weight() > budget
      or has_no_room_for_one_of((old stored).inner_items(), stored)
    invariant held.count() == (old held).count()
      or (old held).count() > budget
      or has_only_items_of(old held.flags(), stored)

    decreases held.count()

    // The held windows are the lowest one and those that outrank it, and they're too much.
    prove every flag in held.flags() {
      if is_lowest(flag, held.flags()) {
        had_to_go(flag, old held.flags(), (old stored).inner_items(), old stored)
      }
    } by {
      if stored.weight() > budget {
        needed = needed_down_to(flag, old held.flags(), (old stored).inner_items(), old stored)
        prove every item in stored.inner_items() {
          is_needed_down_to(flag, old held.flags(), item, old stored)
        }

        stored.inner_adds_up()
        part_weighs_no_more(stored.inner_items(), needed)
      }
    }

    prove if stored.weight() > budget { has_only_items_of(old held.flags(), stored) }
    spec earlier = stored
    stored.release(held.give_up_lowest() else never)
    spec released = stored
    shed(edit stored, held)
    proof losses_add_up(
      old held.flags(),
      (old stored).inner_items(),
      earlier,
      held.flags(),
      released.inner_items(),
      stored,
    )
    prove every item in released.inner_items() {
      if not stored.holds(item) {
        was_crowded_out(item, old held.flags(), (old stored).inner_items(), old stored)
      }
    } by {
      crowded_out_of_more(
        item,
        held.flags(),
        released,
        old held.flags(),
        (old stored).inner_items(),
        old stored,
      )
    }
  }

  // The last window is the most important of the whole stream, so part of it is better than none.
  if stored.weight() > budget {
    spec untrimmed = stored.inner_items()
    prove every item in untrimmed {
      was_crowded_out(item, old held.flags(), (old stored).inner_items(), old stored)
    } by {
      crowds_out(item, stored, old held.flags(), (old stored).inner_items(), old stored)
    }

    trim(edit stored, held)
    proof trimmed_least_of_more(untrimmed, (old stored).inner_items(), stored, held)
  }
}

// Drops spare items in their order, until the rest fits the budget or none is left.
fn shed<T: Owned>(edit stored: Store<T>, held: Windows) {
  proved require stored.follows(held, stored.appended) and stored.accounts_for_all()
  spec unshed = (old stored).inner_items()
  claim stored.has_same_ends(old stored) and stored.follows(held, stored.appended)
  claim stored.weight() <= stored.limits.budget or stored.has_only(held)
  claim if (old stored).weight() <= stored.limits.budget { identical(stored, old stored) }
  claim every kept in stored.inner_items() { includes(unshed, kept) }
  claim every earlier in unshed {
    includes(stored.inner_items(), earlier)
      or (not stored.belongs_in_window(earlier, held)
        and was_crowded_out(earlier, held.flags(), unshed, old stored))
  }

  claim lost_in_order(held.flags(), unshed, stored)
  claim identical(stored, old stored) or has_no_room_for_one_of(unshed, stored)
  claim stored.accounts_for_all()

  while stored.weight() > stored.limits.budget {
    invariant lost_in_order(held.flags(), unshed, stored) and stored.accounts_for_all()
    invariant every kept in stored.inner_items() { includes(unshed, kept) }
    decreases stored.weight()

    spec crowded = stored
    dropped = stored.drop_first_spare(held) else return
    proof crowds_out(dropped, crowded, held.flags(), unshed, old stored)
  }
}

// Drops the edges of the only window, until what's left fits the budget.
fn trim<T: Owned>(edit stored: Store<T>, held: Windows) {
  proved require stored.limits.problem() is none and stored.weight() > stored.limits.budget
  proved require held.count() == 1 and stored.has_only(held)
  proved require stored.follows(held, stored.appended) and stored.accounts_for_all()
  spec untrimmed = (old stored).inner_items()
  claim stored.has_same_ends(old stored) and stored.weight() <= stored.limits.budget
  claim stored.follows(held, stored.appended) and stored.accounts_for_all()
  claim every kept in stored.inner_items() { includes(untrimmed, kept) }
  claim any edge in untrimmed { was_cut_at(edge, untrimmed, stored, held) }
  claim every earlier in untrimmed {
    earlier.position != held.flags()[0].position or includes(stored.inner_items(), earlier)
  }

  center = held.only_flag().position
  loop {
    invariant stored.weight() > stored.limits.budget and stored.accounts_for_all()
    invariant every kept in stored.inner_items() { includes(untrimmed, kept) }
    invariant every earlier in untrimmed {
      includes(stored.inner_items(), earlier)
        or every kept in stored.inner_items() { is_nearer(kept.position, earlier.position, center) }
    }

    decreases stored.weight()

    edge = stored.drop_farthest_from(center, held)
    if stored.weight() <= stored.limits.budget {
      prove is_lacking(edge, stored, held)
      prove was_cut_at(edge, untrimmed, stored, held)
      return
    }
  }
}
