// Shows that the repeats that a capture finds among its held flags are those that the stream has.
part of proved

spec fn has_groups(windows: Windows, groups: [Group?]) -> Bool {
  every window in windows.held() {
    window.position < groups.size and windows.group_of(window) == groups[window.position]
  }
}

spec fn are_of_the_new_flags(
  held: [Window],
  stream: [Item<Int>],
  groups: [Group?],
  end: Int,
) -> Bool {
  every window: Window {
    held.has(window)
      == (window.position < end
        and is_window_of(stream, window)
        and is_new(stream, groups, window.position))
  }
}

// While all of the new flags are held, any flag so far would be a repeat if it came again.
proof fn would_repeat(
  windows: Windows,
  stream: [Item<Int>],
  groups: [Group?],
  end: Int,
  group: Group?,
  position: Size,
) {
  require are_of_the_new_flags(windows.held(), stream, groups, end) and has_groups(windows, groups)
  require position < end and level_of(stream, groups, group, position) is not none
  claim windows.is_repeat(stream[position].priority, group)
  decreases position

  priority = stream[position].priority else never
  earlier = range_list(0, position)
    .find_where(at => level_of(stream, groups, group, at) is some(level) and level >= priority)
  if earlier is some(at) {
    would_repeat(windows, stream, groups, end, group, at)
  } else {
    prove windows.held().has(Window { position, priority })
  }
}

proof fn new_flags_are_offered(
  windows: Windows,
  stream: [Item<Int>],
  groups: [Group?],
  next: Size,
) {
  require next < stream.size and groups.size == stream.size
  require are_of_the_new_flags(windows.held(), stream, groups, next) and has_groups(windows, groups)
  claim are_of_the_new_flags(
    windows.offered(next, stream[next].priority, groups[next]),
    stream,
    groups,
    next + 1,
  )

  prove every at in 0..next {
    if level_of(stream, groups, groups[next], at) is some(level) {
      windows.is_repeat(level, groups[next])
    }
  } by {
    would_repeat(windows, stream, groups, next, groups[next], at)
  }
}

spec fn keeps_counts(windows: Windows, stream: [Item<Int>], groups: [Group?], end: Int) -> Bool {
  opaque
  has_no_repeat(groups, windows.held())
    and keeps_leaders(windows, stream, groups, end)
    and every window in windows.held() {
      has_exact_count(stream, groups, windows.flag_of(window), end)
    }
}

// A held flag leads its group until the stream has a higher one.
spec fn keeps_leaders(windows: Windows, stream: [Item<Int>], groups: [Group?], end: Int) -> Bool {
  every window in windows.held() {
    group = windows.group_of(window)
    group is none
      or windows.leads(window, group) != is_surpassed(stream, groups, window, group, end)
  }
}

// What `append` claims of the flags, when it's given the stream's item at `next`.
spec fn flags_follow(
  earlier: Windows,
  later: Windows,
  stream: [Item<Int>],
  groups: [Group?],
  next: Size,
) -> Bool {
  next < stream.size == groups.size
    and has_groups(earlier, groups)
    and has_groups(later, groups)
    and gave_up_lowest(earlier.offered(next, stream[next].priority, groups[next]), later.held())
    and later.counts_follow(earlier, next, stream[next].priority, groups[next])
    and every window in earlier.held() { window.position < next }
}

proof fn leaders_are_kept(
  earlier: Windows,
  later: Windows,
  stream: [Item<Int>],
  groups: [Group?],
  next: Size,
) {
  require flags_follow(earlier, later, stream, groups, next)
    and keeps_leaders(earlier, stream, groups, next)
  claim keeps_leaders(later, stream, groups, next + 1)

  prove every window in later.held() {
    if groups[window.position] is some(group) {
      later.leads(window, group) != is_surpassed(stream, groups, window, group, next + 1)
    }
  } by {
    group = groups[window.position]
    if group is not none and window.position != next {
      is_next_higher =
        level_of(stream, groups, group, next) is some(level) and level > window.priority
      prove later.leads(window, group) == (earlier.leads(window, group) and not is_next_higher)
      prove is_surpassed(stream, groups, window, group, next + 1)
        == (is_surpassed(stream, groups, window, group, next) or is_next_higher)
    }
  }
}

proof fn counts_are_kept(
  earlier: Windows,
  later: Windows,
  stream: [Item<Int>],
  groups: [Group?],
  next: Size,
) {
  require flags_follow(earlier, later, stream, groups, next)
    and keeps_counts(earlier, stream, groups, next)
  claim keeps_counts(later, stream, groups, next + 1)

  leaders_are_kept(earlier, later, stream, groups, next)
  prove has_no_repeat(groups, later.held())
  prove every window in later.held() {
    has_exact_count(stream, groups, later.flag_of(window), next + 1)
  } by {
    group = groups[window.position]
    if window.position != next {
      is_counted = level_of(stream, groups, group, next) is not none
        and not is_surpassed(stream, groups, window, group, next + 1)
      prove earlier.held().has(window)
      prove is_counted
        == (earlier.is_repeat(stream[next].priority, groups[next])
          and earlier.leads(window, groups[next]))
      prove repeats_of(stream, groups, window, group, next + 1)
        == repeats_of(stream, groups, window, group, next) + if is_counted { [next] } else { [] }
    }
  }
}

proof fn latest_repeat_is_alike(
  stream: [Item<Int>],
  kinds: [Int?],
  limits: Limits,
  flag: HeldFlag,
) {
  require kinds.size == stream.size
  require has_exact_count(stream, groups_of(stream, kinds, limits), flag, stream.size)
  claim if flag.latest_repeat is some(at) {
    flag.position < at < stream.size
      and (stream[at].weight > window_share(limits))
        == (stream[flag.position].weight > window_share(limits))
  }
}
