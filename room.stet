// Brings a capture back within its budget, by giving up windows and then trimming the last one.
import ./pieces { Item, includes }
import ./store { Store }
import ./windows { Flag, Windows, is_nearer, outranks }

pub fn make_room<T: Owned>(edit stored: Store<T>, edit held: Windows) {
  proved require stored.limits.problem() is none
  proved require every item in stored.middle_items() { held.is_covered(item.position) }
  claim stored.has_same_ends(old stored)
  claim held.before == old held.before and held.after == old held.after
  claim stored.weight() <= stored.limits.budget and held.count() <= stored.limits.budget
  claim gave_up_lowest(old held.flags(), held.flags())
  claim if (old stored).weight() <= stored.limits.budget
      and (old held).count() <= stored.limits.budget {
    held.count() == (old held).count() and identical(stored, old stored)
  }

  claim every item in stored.middle_items() {
    includes((old stored).middle_items(), item) and held.is_covered(item.position)
  }

  claim every item in (old stored).middle_items() {
    if is_spared(item, stored, held) { includes(stored.middle_items(), item) }
  }

  claim was_trimmed_least((old stored).middle_items(), stored, held)

  budget = stored.limits.budget

  // A window whose items were all too heavy weighs nothing, so windows are counted as well.
  while held.count() > 1 and (stored.weight() > budget or held.count() > budget) {
    invariant gave_up_lowest(old held.flags(), held.flags())
    invariant if (old stored).weight() <= budget and (old held).count() <= budget {
      held.count() == (old held).count() and identical(stored, old stored)
    }

    invariant every item in (old stored).middle_items() {
      if held.is_covered(item.position) { includes(stored.middle_items(), item) }
    }

    decreases held.count()

    stored.release(held.give_up_lowest() else never)
  }

  // The last window is the most important of the whole stream, so part of it is better than none.
  if stored.weight() > budget {
    spec untrimmed = stored.middle_items()
    stored.trim(held)
    proof trimmed_least_of_more(untrimmed, (old stored).middle_items(), stored, held)
  }
}

// Every window that's held outranks every one that was given up, and the last never goes.
pub spec fn gave_up_lowest(offered: [Flag], held: [Flag]) -> Bool {
  (offered.size == 0 or held.size > 0)
    and (every flag in held { offered.has(flag) })
    and every flag in offered {
      held.has(flag) or every other in held { outranks(other, flag) }
    }
}

// Whether making room has to leave an item alone. Only a window that's held by itself can lose an
// item, and even then not the flagged one.
pub spec fn is_spared<T: Owned>(item: Item<T>, stored: Store<T>, held: Windows) -> Bool {
  stored.belongs_in_window(item, held)
    and (held.count() > 1 or any flag in held.flags() { flag.position == item.position })
}

// A held window lacks none of the candidates, unless it's the only one and is over budget. Then it
// has those that are nearest to its flag, up to the first that doesn't fit.
pub spec fn was_trimmed_least<T: Owned>(
  candidates: [Item<T>],
  stored: Store<T>,
  held: Windows,
) -> Bool {
  (every item in candidates { not stored.lacks(item, held) })
    or any edge in candidates { stored.was_cut_at(edge, candidates, held) }
}

// More candidates make no difference, if the windows lack none of them.
pub proof fn trimmed_least_of_more<T: Owned>(
  fewer: [Item<T>],
  more: [Item<T>],
  stored: Store<T>,
  held: Windows,
) {
  require was_trimmed_least(fewer, stored, held)
  require every item in fewer { includes(more, item) }
  require every item in more {
    if stored.lacks(item, held) { includes(fewer, item) }
  }

  claim was_trimmed_least(more, stored, held)

  prove every edge in fewer {
    if stored.was_cut_at(edge, fewer, held) { stored.was_cut_at(edge, more, held) }
  }
}
