// Laws about a whole stream, as its user sees it. This file is only here for its proofs.
part proofs/stream, proofs/surroundings, proofs/repeats

import ./capture { Capture, Item, Limits, Piece }
import ./definitions/common { window_share }
import ./groups { Group, HeldFlag }
import ./pieces { has_exact_markers, includes, kept_items, length, part_weighs_no_more, weight_of }
import ./room {
  crowd, gave_up_lowest, had_to_go, needed_down_to, was_crowded_out, was_cut_at, was_trimmed_least,
}
import ./store { Store }
import ./windows { Window, Windows, outranks }

pub data Reading { pieces: List<Piece<Int>>, held: List<HeldFlag> }

// Records any stream, which is given as its items under the positions that they'll get, and
// the kind that each is appended with.
pub fn record(limits: Limits, stream: [Item<Int>], kinds: [Int?]) -> Reading {
  proved require is_numbered(stream) and kinds.size == stream.size
  spec groups = groups_of(stream, kinds, limits)

  // Whatever is read back was appended at that position, and the totals are right.
  claim if succeeds { result.pieces.sum(piece => length(piece)) == stream.size }
  claim if succeeds {
    kept_items(result.pieces).sum(item => item.weight) <= limits.budget
  }

  claim if succeeds { are_from(stream, kept_items(result.pieces)) }
  claim if succeeds {
    every window in result.windows() { is_window_of(stream, window) }
  }

  // No flag vanishes unreported.
  claim if succeeds {
    has_exact_markers(result.pieces, stream.map(item => item.priority))
  }

  // A held flag tells of just its own repeats, and the same trouble is never held twice.
  claim if succeeds {
    every flag in result.held {
      has_exact_count(stream, groups, flag, stream.size) and flag.kind == kinds[flag.position]
    }
  }

  claim if succeeds { has_no_repeat(groups, result.windows()) }

  // A light flag is only counted on a light one, which is read back, and a heavy on a heavy one.
  claim if succeeds {
    every flag in result.held {
      if flag.latest_repeat is some(at) {
        flag.position < at < stream.size
          and if stream[at].weight <= window_share(limits) {
            stream[flag.position].weight <= window_share(limits)
              and result.has(stream[flag.position])
          } else {
            stream[flag.position].weight > window_share(limits)
          }
      }
    }
  } by {
    latest_repeat_is_alike(stream, kinds, limits, flag)
    parts_fit(stream, flag.position, flag.position + 1, window_share(limits))
    prove result.windows().has(flag.window())
    prove stream[flag.position].weight > window_share(limits)
      or is_owed(stream, limits, flag.window(), stream[flag.position])
  }

  // The start and the finish are there, whatever was flagged.
  claim if succeeds {
    every item in stream {
      if is_early(stream, limits, item) or is_recent(stream, limits, item, stream.size) {
        result.has(item)
      }
    }
  }

  // Each window that's still held has its surroundings.
  claim if succeeds {
    every window in result.windows() {
      every item in stream {
        if is_owed(stream, limits, window, item) { result.has(item) }
      }
    }
  }

  // However many flags come before or after it, the first of the highest priority is never lost,
  // and nor are its surroundings.
  claim if succeeds {
    every worst: Window {
      if is_worst(stream, worst) {
        result.windows().has(worst) and every item in stream {
          if is_owed(stream, limits, worst, item)
              or (item.position == worst.position and item.weight <= window_share(limits)) {
            result.has(item)
          }
        }
      }
    }
  }

  read_back(replay(limits, stream, kinds))
}

// The commonest case, stated without `is_owed`, so that a slip there can't hollow out the law. The
// worst flag's window is read back whole if it fits its share, and its earlier items fit the tail.
pub fn record_with_worst(
  limits: Limits,
  stream: [Item<Int>],
  kinds: [Int?],
  worst: Window,
) -> Reading {
  proved require is_numbered(stream) and kinds.size == stream.size and is_worst(stream, worst)
  spec start = max(worst.position - limits.before, 0)
  spec end = min(worst.position + limits.after + 1, stream.size)
  claim if succeeds
      and weight_of(stream[start..worst.position]) <= limits.tail
      and weight_of(stream[start..end]) <= limits.budget - limits.head - limits.tail {
    every at in start..end { result.has(stream[at]) }
  }

  proof parts_fit(stream, start, worst.position, limits.tail)
  proof parts_fit(stream, start, end, window_share(limits))
  record(limits, stream, kinds)
}

// Trouble is only cut short for lack of room. If the surroundings of all of the new flags fit in
// the windows' share, they're all read back, however many repeats the stream has and however small
// the tail is. Those are just the flags that are held. Heavy items are passed over.
pub fn record_with_room(limits: Limits, stream: [Item<Int>], kinds: [Int?]) -> Reading {
  proved require is_numbered(stream) and kinds.size == stream.size
  spec groups = groups_of(stream, kinds, limits)
  claim if succeeds and has_room(stream, groups, limits) {
    every item in surroundings(stream, groups, limits) { result.has(item) }
  }

  claim if succeeds and has_room(stream, groups, limits) {
    every window: Window {
      result.windows().has(window)
        == (is_window_of(stream, window) and is_new(stream, groups, window.position))
    }
  }

  read_back(replay(limits, stream, kinds))
}

// A stream that fits in the budget is read back whole, whatever the other limits and the flags are.
pub fn record_within_budget(limits: Limits, stream: [Item<Int>], kinds: [Int?]) -> Reading {
  proved require is_numbered(stream) and kinds.size == stream.size
  claim if succeeds and weight_of(stream) <= limits.budget {
    every item in stream { result.has(item) }
  }

  read_back(replay(limits, stream, kinds))
}

fn read_back(log: Capture<Int>) -> Reading {
  spec windows = log.windows()
  claim every window: Window { result.windows().has(window) == windows.held().has(window) }
  claim every flag in result.held {
    windows.held().has(flag.window()) and windows.flag_of(flag.window()) == flag
  }

  claim every item: Item<Int> { result.has(item) == log.store().holds(item) }

  held = log.held_flags()
  prove every flag in held {
    windows.held().has(flag.window()) and windows.flag_of(flag.window()) == flag
  } by {
    if windows.held().first_where(each => windows.flag_of(each) == flag) is some(window) {
      prove windows.held().has(window) and windows.flag_of(window).window() == window
    }
  }

  prove every window in windows.held() { held.map(flag => flag.window()).has(window) } by {
    told = windows.flag_of(window)
    prove log.flags().has(told) and told.window() == window
  }

  Reading { pieces: log.pieces(), held }
}

fn replay(limits: Limits, stream: [Item<Int>], kinds: [Int?]) -> Capture<Int> {
  proved require is_numbered(stream) and kinds.size == stream.size
  spec groups = groups_of(stream, kinds, limits)
  claim if succeeds {
    is_record_of(result, limits, stream) and result.appended() == stream.size
  }

  claim if succeeds {
    keeps_start(result.store(), stream) and keeps_finish(result.store(), stream)
  }

  claim if succeeds {
    keeps_worst(result, stream) and keeps_windows(result, stream)
  }

  claim if succeeds {
    has_groups(result.windows(), groups)
      and keeps_counts(result.windows(), stream, groups, stream.size)
  }

  claim if succeeds { result.priorities() == stream.map(item => item.priority) }
  claim if succeeds and has_room(stream, groups, limits) {
    keeps_surroundings(result, stream, groups)
  }

  claim if succeeds and weight_of(stream) <= limits.budget { keeps_all(result, stream) }

  var log = Capture<Int>.new(limits)
  for at, item in stream {
    invariant is_record_of(log, limits, stream) and log.appended() == at
    invariant has_groups(log.windows(), groups) and keeps_counts(log.windows(), stream, groups, at)
    invariant log.priorities() == stream[..at].map(each => each.priority)

    // Each law holds of the part of the stream that has been appended.
    invariant keeps_start(log.store(), stream) and keeps_finish(log.store(), stream)
    invariant keeps_worst(log, stream) and keeps_windows(log, stream)
    invariant if has_room(stream, groups, limits) { keeps_surroundings(log, stream, groups) }
    invariant if weight_of(stream) <= limits.budget { keeps_all(log, stream) }

    spec earlier = log
    proof part_weighs_no_more(stream[..at + 1], stream)
    log.append(item.value, item.weight, item.priority, kinds[at])
    prove is_record_of(log, limits, stream) and has_groups(log.windows(), groups)
    proof start_is_kept(earlier.store(), log.store(), stream)
    proof finish_is_kept(earlier.store(), log.store(), stream)
    proof windows_are_kept(earlier, log, stream)
    proof counts_are_kept(earlier.windows(), log.windows(), stream, groups, at)
    proof if has_room(stream, groups, limits) {
      surroundings_are_kept(earlier, log, stream, groups)
    }

    // Only a flag that outranks it could have been held in its place, and there's none.
    prove every worst: Window {
      if is_worst(stream, worst) and worst.position <= at { log.windows().held().has(worst) }
    } by {
      prove log.windows().held().size > 0 and not outranks(log.windows().held()[0], worst)
    }
  }

  log
}

// The one panic that `append` is let off can't happen before the stream has 2^56 items.
pub fn count_below_limit(appended: Size) -> Size {
  require appended < 1 << 56
  claim never panics

  store.count_one_more(appended)
}

// The laws are written in terms of these definitions, which only look at the stream and the limits.

spec fn Reading.has(self, item: Item<Int>) -> Bool { includes(kept_items(@pieces), item) }

spec fn Reading.windows(self) -> List<Window> { @held.map(flag => flag.window()) }

spec fn is_numbered(stream: [Item<Int>]) -> Bool {
  every at, item in stream { item.position == at }
}

spec fn are_from(stream: [Item<Int>], items: [Item<Int>]) -> Bool {
  every item in items {
    item.position < stream.size and stream[item.position] == item
  }
}

spec fn is_window_of(stream: [Item<Int>], window: Window) -> Bool {
  window.position < stream.size and stream[window.position].priority == window.priority
}

spec fn is_worst(stream: [Item<Int>], window: Window) -> Bool {
  is_window_of(stream, window) and every at, item in stream {
    if item.priority is some(level) {
      if at < window.position { level < window.priority } else { level <= window.priority }
    }
  }
}

// The group of each item that has a kind. Flags that outweigh the windows' share are in one group,
// and the others of their kind are in another.
spec fn groups_of(stream: [Item<Int>], kinds: [Int?], limits: Limits) -> List<Group?> {
  range_list(0, min(stream.size, kinds.size)).map(at => match kinds[at] {
    some(kind) => Group { kind, is_heavy: stream[at].weight > window_share(limits) }
    none => none
  })
}

// The priority of the item at a position, if it's flagged and of this group.
spec fn level_of(stream: [Item<Int>], groups: [Group?], group: Group?, at: Int) -> Int? {
  if group is not none and 0 <= at < min(stream.size, groups.size) and groups[at] == group {
    stream[at].priority
  } else {
    none
  }
}

// The item at a position is flagged, and higher than every earlier flag of its group, if it has
// one.
spec fn is_new(stream: [Item<Int>], groups: [Group?], position: Int) -> Bool {
  opaque
  0 <= position < min(stream.size, groups.size)
    and stream[position].priority is some(priority)
    and every at in 0..position {
      if level_of(stream, groups, groups[position], at) is some(level) { level < priority }
    }
}

// A higher flag of the same group came after this one, and before `end`.
spec fn is_surpassed(
  stream: [Item<Int>],
  groups: [Group?],
  window: Window,
  group: Group?,
  end: Int,
) -> Bool {
  opaque
  any at in window.position + 1..end {
    level_of(stream, groups, group, at) is some(level) and level > window.priority
  }
}

// The positions before `end` that are counted on a flag that's held throughout. They're the later
// flags of its group, until a higher one comes, whose window outlasts this one's.
spec fn repeats_of(
  stream: [Item<Int>],
  groups: [Group?],
  window: Window,
  group: Group?,
  end: Int,
) -> List<Int> {
  opaque
  range_list(window.position + 1, end).filter(
    at => level_of(stream, groups, group, at) is not none
      and not is_surpassed(stream, groups, window, group, at + 1)
  )
}

spec fn has_exact_count(stream: [Item<Int>], groups: [Group?], flag: HeldFlag, end: Int) -> Bool {
  if flag.position >= groups.size { return false }
  repeats = repeats_of(stream, groups, flag.window(), groups[flag.position], end)
  flag.repeats == repeats.size and flag.latest_repeat == repeats.last()
}

// Of two flags of one group, the later has the higher priority.
spec fn has_no_repeat(groups: [Group?], held: [Window]) -> Bool {
  every a in held {
    every b in held {
      if a.position < b.position < groups.size
          and groups[a.position] is not none
          and groups[a.position] == groups[b.position] {
        a.priority < b.priority
      }
    }
  }
}

spec fn is_near_flag(
  stream: [Item<Int>],
  groups: [Group?],
  limits: Limits,
  item: Item<Int>,
) -> Bool {
  any other in stream {
    is_new(stream, groups, other.position)
      and -limits.before <= item.position - other.position <= limits.after
  }
}

spec fn surroundings(stream: [Item<Int>], groups: [Group?], limits: Limits) -> List<Item<Int>> {
  stream.filter(
    item => item.weight <= window_share(limits) and is_near_flag(stream, groups, limits, item)
  )
}

spec fn new_positions(stream: [Item<Int>], groups: [Group?]) -> List<Int> {
  range_list(0, stream.size).filter(at => is_new(stream, groups, at))
}

// Only heavy flags can make too many windows, since each light one's item is in the surroundings.
spec fn has_room(stream: [Item<Int>], groups: [Group?], limits: Limits) -> Bool {
  weight_of(surroundings(stream, groups, limits)) <= window_share(limits)
    and new_positions(stream, groups).size <= limits.budget
}

// The items from `start` up to `end`, apart from those that a share passes over as too heavy.
spec fn rivals(stream: [Item<Int>], start: Int, end: Int, share: Int) -> List<Item<Int>> {
  stream.filter(item => start <= item.position < end and item.weight <= share)
}

spec fn fit(stream: [Item<Int>], start: Int, end: Int, share: Int) -> Bool {
  opaque
  weight_of(rivals(stream, start, end, share)) <= share
}

// The item fits in the head, along with all before it.
spec fn is_early(stream: [Item<Int>], limits: Limits, item: Item<Int>) -> Bool {
  item.weight <= limits.head and fit(stream, 0, item.position + 1, limits.head)
}

// The item fits in the tail, along with all after it up to `end`.
spec fn is_recent(stream: [Item<Int>], limits: Limits, item: Item<Int>, end: Int) -> Bool {
  item.weight <= limits.tail and fit(stream, item.position, end, limits.tail)
}

// The item is in the flag's window, and fits in the windows' share along with all of that window
// that's as near to the flag. If it came before the flag, the tail could hold it until then.
spec fn is_owed(stream: [Item<Int>], limits: Limits, window: Window, item: Item<Int>) -> Bool {
  distance = max(item.position - window.position, window.position - item.position)
  start = window.position - min(distance, limits.before)
  end = window.position + min(distance, limits.after) + 1
  start <= item.position < end
    and item.weight <= window_share(limits)
    and fit(stream, start, end, window_share(limits))
    and (item.position >= window.position or is_recent(stream, limits, item, window.position))
}
