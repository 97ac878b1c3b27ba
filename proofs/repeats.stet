// Shows that the repeats that a capture finds among its held flags are those that the stream has.
part of proved

spec fn has_kinds(held: Windows, kinds: [Int?]) -> Bool {
  every flag in held.flags() {
    flag.position < kinds.size and held.describe(flag).kind == kinds[flag.position]
  }
}

spec fn are_the_new_flags(flags: [Flag], stream: [Item<Int>], kinds: [Int?], end: Int) -> Bool {
  every flag: Flag {
    flags.has(flag)
      == (flag.position < end and is_flag_of(stream, flag) and is_new(stream, kinds, flag.position))
  }
}

// While all of the new flags are held, any flag so far would be a repeat if it came again.
proof fn would_repeat(
  held: Windows,
  stream: [Item<Int>],
  kinds: [Int?],
  end: Int,
  kind: Int?,
  position: Size,
) {
  require are_the_new_flags(held.flags(), stream, kinds, end) and has_kinds(held, kinds)
  require position < end and level_of(stream, kinds, kind, position) is not none
  claim held.is_repeat(stream[position].priority, kind)
  decreases position

  priority = stream[position].priority else never
  earlier = range_list(0, position)
    .find_where(at => level_of(stream, kinds, kind, at) is some(level) and level >= priority)
  if earlier is some(at) {
    would_repeat(held, stream, kinds, end, kind, at)
  } else {
    prove held.flags().has(Flag { position, priority })
  }
}

proof fn new_flags_are_offered(held: Windows, stream: [Item<Int>], kinds: [Int?], next: Size) {
  require next < stream.size and kinds.size == stream.size
  require are_the_new_flags(held.flags(), stream, kinds, next) and has_kinds(held, kinds)
  claim are_the_new_flags(
    held.offered(next, stream[next].priority, kinds[next]),
    stream,
    kinds,
    next + 1,
  )

  prove every at in 0..next {
    if level_of(stream, kinds, kinds[next], at) is some(level) {
      held.is_repeat(level, kinds[next])
    }
  } by {
    would_repeat(held, stream, kinds, next, kinds[next], at)
  }
}

spec fn keeps_counts(held: Windows, stream: [Item<Int>], kinds: [Int?], end: Int) -> Bool {
  opaque
  has_no_repeat(kinds, held.flags())
    and keeps_leaders(held, stream, kinds, end)
    and every flag in held.flags() { has_exact_count(stream, kinds, held.describe(flag), end) }
}

// A held flag leads its kind until the stream has a higher one.
spec fn keeps_leaders(held: Windows, stream: [Item<Int>], kinds: [Int?], end: Int) -> Bool {
  every flag in held.flags() {
    kind = held.describe(flag).kind
    kind is none or held.leads(flag, kind) != is_surpassed(stream, kinds, flag, kind, end)
  }
}

// What `append` claims of the flags, when it's given the stream's item at `next`.
spec fn flags_follow(
  earlier: Windows,
  later: Windows,
  stream: [Item<Int>],
  kinds: [Int?],
  next: Size,
) -> Bool {
  next < stream.size == kinds.size
    and has_kinds(earlier, kinds)
    and has_kinds(later, kinds)
    and gave_up_lowest(earlier.offered(next, stream[next].priority, kinds[next]), later.flags())
    and later.counts_follow(earlier, next, stream[next].priority, kinds[next])
    and every flag in earlier.flags() { flag.position < next }
}

proof fn leaders_are_kept(
  earlier: Windows,
  later: Windows,
  stream: [Item<Int>],
  kinds: [Int?],
  next: Size,
) {
  require flags_follow(earlier, later, stream, kinds, next)
    and keeps_leaders(earlier, stream, kinds, next)
  claim keeps_leaders(later, stream, kinds, next + 1)

  prove every flag in later.flags() {
    if kinds[flag.position] is some(kind) {
      later.leads(flag, kind) != is_surpassed(stream, kinds, flag, kind, next + 1)
    }
  } by {
    kind = kinds[flag.position]
    if kind is not none and flag.position != next {
      is_next_higher = level_of(stream, kinds, kind, next) is some(level) and level > flag.priority
      prove later.leads(flag, kind) == (earlier.leads(flag, kind) and not is_next_higher)
      prove is_surpassed(stream, kinds, flag, kind, next + 1)
        == (is_surpassed(stream, kinds, flag, kind, next) or is_next_higher)
    }
  }
}

proof fn counts_are_kept(
  earlier: Windows,
  later: Windows,
  stream: [Item<Int>],
  kinds: [Int?],
  next: Size,
) {
  require flags_follow(earlier, later, stream, kinds, next)
    and keeps_counts(earlier, stream, kinds, next)
  claim keeps_counts(later, stream, kinds, next + 1)

  leaders_are_kept(earlier, later, stream, kinds, next)
  prove has_no_repeat(kinds, later.flags())
  prove every flag in later.flags() {
    has_exact_count(stream, kinds, later.describe(flag), next + 1)
  } by {
    kind = kinds[flag.position]
    if flag.position != next {
      is_counted = level_of(stream, kinds, kind, next) is not none
        and not is_surpassed(stream, kinds, flag, kind, next + 1)
      prove earlier.flags().has(flag)
      prove is_counted
        == (earlier.is_repeat(stream[next].priority, kinds[next])
          and earlier.leads(flag, kinds[next]))
      prove repeats_of(stream, kinds, flag, kind, next + 1)
        == repeats_of(stream, kinds, flag, kind, next) + if is_counted { [next] } else { [] }
    }
  }
}
