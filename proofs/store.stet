// The lemmas about a store.
part of store

pub proof fn Store.inner_adds_up(self) {
  claim @weight() == @ends_weight() + weight_of(@inner_items())
  claim @inner_items().all_distinct(item => item.position)
}

pub proof fn Store.keeps_each_once(self) {
  claim @kept().all_distinct(item => item.position)
  claim every item in @kept() { item.position < @appended }
}

// Everything is still accounted for if nothing has gone, and the next item is kept or in a gap.
proof fn Store.accounts_for_next(self, next: Item<T>, is_kept: Bool, earlier: Store<T>) {
  require earlier.accounts_for_all() and next.position == earlier.appended == @appended - 1
  require @gaps.priorities == earlier.gaps.priorities + [next.priority]
  require every item in @kept() { (is_kept and identical(item, next)) or earlier.holds(item) }
  require (not is_kept or @holds(next)) and every item in earlier.kept() { @holds(item) }
  require every position: Int {
    @gaps.has(position)
      == ((position == next.position and not is_kept) or earlier.gaps.has(position))
  }

  claim @accounts_for_all()

  prove every item in earlier.kept() { includes(@kept(), item) }
  prove every item in @kept() { identical(item, next) or includes(earlier.kept(), item) }
}

// It also is if just one item has gone, and that's now in a gap.
proof fn Store.accounts_for_loss(self, lost: Item<T>, earlier: Store<T>) {
  require earlier.accounts_for_all() and @has_lost_just(lost, earlier)
  require every position: Int {
    @gaps.has(position) == (position == lost.position or earlier.gaps.has(position))
  }

  claim @accounts_for_all()
}
