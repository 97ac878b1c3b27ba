// Shows that the repeats that a capture finds among its held flags are those that the stream has.
part of proved

spec fn has_kinds(held: Windows, kinds: [Int?]) -> Bool {
  every flag in held.flags() {
    flag.position < kinds.size and held.describe(flag).kind == kinds[flag.position]
  }
}

spec fn are_the_new_flags(flags: [Flag], stream: [Item<Int>], kinds: [Int?], end: Int) -> Bool {
  every flag: Flag {
    flags.has(flag)
      == (flag.position < end and is_flag_of(stream, flag) and is_new(stream, kinds, flag.position))
  }
}

// While all of the new flags are held, any flag so far would be a repeat if it came again.
proof fn would_repeat(
  held: Windows,
  stream: [Item<Int>],
  kinds: [Int?],
  end: Int,
  kind: Int?,
  position: Size,
) {
  require are_the_new_flags(held.flags(), stream, kinds, end) and has_kinds(held, kinds)
  require position < end and level_of(stream, kinds, kind, position) is not none
  claim held.is_repeat(stream[position].priority, kind)
  decreases position

  priority = stream[position].priority else never
  earlier = range_list(0, position)
    .find_where(at => level_of(stream, kinds, kind, at) is some(level) and level >= priority)
  if earlier is some(at) {
    would_repeat(held, stream, kinds, end, kind, at)
  } else {
    prove is_new(stream, kinds, position)
    prove held.flags().has(Flag { position, priority })
  }
}

proof fn new_flags_are_offered(held: Windows, stream: [Item<Int>], kinds: [Int?], next: Size) {
  require next < stream.size and kinds.size == stream.size
  require are_the_new_flags(held.flags(), stream, kinds, next) and has_kinds(held, kinds)
  claim are_the_new_flags(
    held.offered(next, stream[next].priority, kinds[next]),
    stream,
    kinds,
    next + 1,
  )

  prove every at in 0..next {
    if level_of(stream, kinds, kinds[next], at) is some(level) {
      held.is_repeat(level, kinds[next])
    }
  } by {
    would_repeat(held, stream, kinds, next, kinds[next], at)
  }

  prove is_new(stream, kinds, next)
    == (stream[next].priority is not none
      and not held.is_repeat(stream[next].priority, kinds[next]))
}
