// Shows that an append loses nothing near a flag, if there's room for all of the stream's windows.
part of proved

spec fn keeps_surroundings(log: Capture<Int>, stream: [Item<Int>], groups: [Group?]) -> Bool {
  are_the_new_flags(log.held().flags(), stream, groups, log.appended())
    and every item in surroundings(stream, groups, log.limits()) {
      if item.position < log.appended() { log.stored().holds(item) }
    }
}

// The stream has room, and these are some of its new flags and its items.
spec fn is_roomy(
  stream: [Item<Int>],
  groups: [Group?],
  stored: Store<Int>,
  flags: [Flag],
  items: [Item<Int>],
) -> Bool {
  is_numbered(stream)
    and has_room(stream, groups, stored.limits)
    and are_from(stream, items)
    and items.all_distinct(item => item.position)
    and every flag in flags {
      is_flag_of(stream, flag) and is_new(stream, groups, flag.position)
    }
}

// Any light items that are near flags fit beside the head and the tail.
proof fn leave_room(stream: [Item<Int>], groups: [Group?], stored: Store<Int>, items: [Item<Int>]) {
  require is_roomy(stream, groups, stored, [], items)
  require every item in items {
    item.weight <= window_share(stored.limits) and is_near_flag(stream, groups, stored.limits, item)
  }

  claim stored.ends_weight() + weight_of(items) <= stored.limits.budget

  part_weighs_no_more(items, surroundings(stream, groups, stored.limits))
}

proof fn no_window_has_to_go(
  stream: [Item<Int>],
  groups: [Group?],
  stored: Store<Int>,
  offered: [Flag],
  candidates: [Item<Int>],
  flag: Flag,
) {
  require is_roomy(stream, groups, stored, offered, candidates)
  require offered.all_distinct(each => each.position)
  claim not had_to_go(flag, offered, candidates, stored)

  pigeonhole(offered, each => Int(each.position), new_positions(stream, groups))
  leave_room(stream, groups, stored, needed_down_to(flag, offered, candidates, stored))
}

proof fn no_window_is_cut(
  stream: [Item<Int>],
  groups: [Group?],
  log: Capture<Int>,
  candidates: [Item<Int>],
  edge: Item<Int>,
) {
  require is_roomy(stream, groups, log.stored(), log.held().flags(), candidates)
    and includes(candidates, edge)
  require are_from(stream, log.stored().inner_items())
  claim not was_cut_at(edge, candidates, log.stored(), log.held())

  stored = log.stored()
  stored.inner_adds_up()
  if was_cut_at(edge, candidates, stored, log.held()) {
    leave_room(stream, groups, stored, stored.inner_items() + [edge])
  }
}

// A flag that's still to come, and reaches the item, reaches all of the items after it too.
proof fn is_not_crowded_out(
  stream: [Item<Int>],
  groups: [Group?],
  stored: Store<Int>,
  offered: [Flag],
  candidates: [Item<Int>],
  item: Item<Int>,
  coming: Item<Int>,
) {
  require is_roomy(stream, groups, stored, offered, candidates)
  require includes(stream, coming) and is_new(stream, groups, coming.position)
  require item.weight <= window_share(stored.limits)
  require coming.position <= item.position + stored.limits.before
  require every each in candidates { each.position < coming.position }
  claim not was_crowded_out(item, offered, candidates, stored)

  leave_room(stream, groups, stored, crowd(item, offered, candidates, stored))
}

proof fn surroundings_are_kept(
  earlier: Capture<Int>,
  later: Capture<Int>,
  stream: [Item<Int>],
  groups: [Group?],
) {
  require is_next(earlier.stored(), later.stored(), stream)
    and has_room(stream, groups, later.limits())
  require follows(earlier, later.limits(), stream) and follows(later, later.limits(), stream)
  require keeps_surroundings(earlier, stream, groups)
  require groups.size == stream.size and has_groups(earlier.held(), groups)

  spec stored = later.stored()
  spec candidates = earlier.kept() + [stream[earlier.appended()]]
  spec next = earlier.appended()
  spec offered = earlier.held().offered(next, stream[next].priority, groups[next])

  require every flag in later.held().flags() { offered.has(flag) }

  // These are what `append` claims of each way to lose an item.
  require every flag in offered {
    later.held().flags().has(flag) or had_to_go(flag, offered, candidates, stored)
  }

  require was_trimmed_least(candidates, stored, later.held())
  require every item in candidates {
    if not stored.holds(item) { was_crowded_out(item, offered, candidates, stored) }
  }

  claim keeps_surroundings(later, stream, groups)

  new_flags_are_offered(earlier.held(), stream, groups, next)
  earlier.stored().keeps_each_once()
  prove is_roomy(stream, groups, stored, offered, candidates)
  prove every each in candidates { each.position <= next }

  prove every flag in offered { later.held().flags().has(flag) } by {
    no_window_has_to_go(stream, groups, stored, offered, candidates, flag)
  }

  prove every edge in candidates { not was_cut_at(edge, candidates, stored, later.held()) } by {
    no_window_is_cut(stream, groups, later, candidates, edge)
  }

  prove every item in surroundings(stream, groups, stored.limits) {
    if item.position < later.appended() { stored.holds(item) }
  } by {
    prove item == stream[earlier.appended()] or earlier.stored().holds(item)
    prove includes(candidates, item)
    prove item.weight <= window_share(stored.limits)
    prove every other in stream {
      if is_new(stream, groups, other.position)
          and -stored.limits.before <= item.position - other.position <= stored.limits.after {
        stored.holds(item)
      }
    } by {
      if other.position >= later.appended() {
        is_not_crowded_out(stream, groups, stored, offered, candidates, item, other)
      } else if other.priority is some(priority) {
        prove later.held().flags().has(Flag { position: other.position, priority })
      }
    }
  }
}
