// Brings a capture back within its budget, by shedding spare items, giving up windows, and then
// trimming the last one.
part definitions/room, proofs/room

import ./leftovers { goes_before }
import ./limits { Limits }
import ./pieces { Item, includes, part_weighs_no_more, weight_of }
import ./store { Store, is_in_window }
import ./windows { Flag, Windows, is_lowest, is_nearer, outranks }

pub fn make_room<T: Owned>(edit stored: Store<T>, edit held: Windows) {
  proved require stored.limits.problem() is none and held.count() <= stored.limits.budget + 1
  proved require stored.agrees_with(held)
  spec candidates = (old stored).inner_items()
  claim stored.agrees_with(held) and stored.has_same_ends(old stored)
  claim stored.weight() <= stored.limits.budget and held.count() <= stored.limits.budget
  claim held.has_same_counts(old held)
  claim gave_way_fairly(stored, held, old stored, old held)
  claim stored.has_only(held) or lost_in_order(old held.flags(), candidates, stored)
  claim was_trimmed_least(candidates, stored, held)
  claim every item in candidates {
    if is_protected(item, stored, held) { includes(stored.inner_items(), item) }
  }

  budget = stored.limits.budget
  shed(edit stored, held)

  // A window whose items were all too heavy weighs nothing, so windows are counted as well.
  while held.count() > 1 and (stored.weight() > budget or held.count() > budget) {
    invariant stored.agrees_with(held) and (stored.weight() <= budget or stored.has_only(held))
    invariant gave_way_fairly(stored, held, old stored, old held)
    invariant lost_only_spares(stored, held, old stored, old held)
    decreases held.count()

    spec crowded = stored
    spec opened = held
    give_up_window(edit stored, edit held)
    proof steps_add_up(old stored, old held, crowded, opened, stored, held)
  }

  // The last window is the most important of the whole stream, so part of it is better than none.
  if stored.weight() > budget {
    spec crowded = stored
    trim(edit stored, held)
    proof steps_add_up(old stored, old held, crowded, held, stored, held)
    proof trimmed_least_of_more(crowded.inner_items(), candidates, stored, held)
  }
}

// Drops spare items in their order, until the rest fits the budget or none is left.
fn shed<T: Owned>(edit stored: Store<T>, held: Windows) {
  proved require stored.agrees_with(held)
  spec candidates = (old stored).inner_items()
  claim stored.agrees_with(held) and stored.has_same_ends(old stored)
  claim stored.weight() <= stored.limits.budget or stored.has_only(held)
  claim if (old stored).weight() <= stored.limits.budget { identical(stored, old stored) }
  claim identical(stored, old stored) or has_no_room_for_one_of(candidates, stored)
  claim gave_way_fairly(stored, held, old stored, held)
  claim lost_only_spares(stored, held, old stored, held)

  while stored.weight() > stored.limits.budget {
    invariant lost_only_spares(stored, held, old stored, held) and stored.agrees_with(held)
    invariant every item in candidates {
      stored.holds(item) or was_crowded_out(item, held.flags(), candidates, old stored)
    }

    invariant every kept in stored.inner_items() { includes(candidates, kept) }
    decreases stored.weight()

    spec crowded = stored
    dropped = stored.drop_first_spare(held) else return
    proof crowds_out(dropped, crowded, held.flags(), candidates, old stored)
  }
}

// Gives up the lowest window, and sheds as many of its items as it takes to fit the budget.
fn give_up_window<T: Owned>(edit stored: Store<T>, edit held: Windows) {
  proved require stored.agrees_with(held) and 1 < held.count() <= stored.limits.budget + 1
  proved require if stored.weight() > stored.limits.budget {
    stored.has_only(held)
  } else {
    held.count() > stored.limits.budget
  }

  claim stored.agrees_with(held) and stored.has_same_ends(old stored)
  claim held.count() == (old held).count() - 1 and held.has_same_counts(old held)
  claim stored.weight() <= stored.limits.budget or stored.has_only(held)
  claim gave_way_fairly(stored, held, old stored, old held)
  claim lost_only_spares(stored, held, old stored, old held)

  proof lowest_has_to_go(stored, held)
  stored.release(held.give_up_lowest() else never)
  spec released = stored
  shed(edit stored, held)
  proof steps_add_up(old stored, old held, released, held, stored, held)
}

// Drops the edges of the only window, until what's left fits the budget.
fn trim<T: Owned>(edit stored: Store<T>, held: Windows) {
  proved require stored.limits.problem() is none and stored.weight() > stored.limits.budget
  proved require stored.agrees_with(held) and held.count() == 1 and stored.has_only(held)
  spec candidates = (old stored).inner_items()
  claim stored.agrees_with(held) and stored.has_same_ends(old stored)
  claim stored.weight() <= stored.limits.budget
  claim gave_way_fairly(stored, held, old stored, held)
  claim any edge in candidates { was_cut_at(edge, candidates, stored, held) }
  claim every earlier in candidates {
    earlier.position != held.flags()[0].position or includes(stored.inner_items(), earlier)
  }

  proof all_are_crowded_out(stored, held)
  center = held.only_flag().position
  loop {
    invariant stored.weight() > stored.limits.budget and stored.agrees_with(held)
    invariant every kept in stored.inner_items() { includes(candidates, kept) }
    invariant every earlier in candidates {
      includes(stored.inner_items(), earlier)
        or every kept in stored.inner_items() { is_nearer(kept.position, earlier.position, center) }
    }

    decreases stored.weight()

    edge = stored.drop_farthest_from(center, held)
    if stored.weight() <= stored.limits.budget {
      prove is_lacking(edge, stored, held)
      prove was_cut_at(edge, candidates, stored, held)
      return
    }
  }
}
