// The held flags that have a kind, and the repeats that were counted on them. They're kept apart
// from their windows, so that a flag with no kind takes no room here.
import ./windows { Flag }

// What a reader is told of a flag whose window is held.
pub data HeldFlag {
  position: Size,
  priority: Int,
  kind: Int? = none,
  repeats: Size = 0,
  latest_repeat: Size? = none,  // This is a position.
}

// A kind's leader is the position of its flag with the highest priority.
pub type Kinds { pub readonly by_position: Map<Int, HeldFlag>, leaders: Map<Int, Int> }
  claim every kind, position in @leaders { @by_position.get(position)?.kind == kind }
  claim every position, flag in @by_position {
    flag.position == position
      and flag.kind is some(kind)
      and @leaders.get(kind) is some(at)
      and @by_position.get(at) is some(leader)
      and (at == position or leader.priority > flag.priority)
  }

pub fn Kinds.new() -> Kinds { Kinds { by_position: Map(), leaders: Map() } }

pub fn Kinds.describe(self, flag: Flag) -> HeldFlag {
  @by_position.get(flag.position) else HeldFlag { position: flag.position, priority: flag.priority }
}

// Counts the flag on its kind's leader if it's a repeat, and returns whether it was.
pub fn Kinds.count_repeat(edit self, flag: Flag, kind: Int) -> Bool {
  proved require every _, held in @by_position { held.repeats < flag.position }

  position = @leaders.get(kind) else return false
  edit leader = @by_position[position]
  if leader.priority < flag.priority { return false }

  // With `+= 1`, Stet would leave a counter's guard unproved, and `stet add` would report it.
  leader.repeats = Size(leader.repeats + 1)
  leader.latest_repeat = flag.position
  true
}

// Adds a flag that isn't a repeat, and so has the highest priority of its kind.
pub fn Kinds.add(edit self, flag: Flag, kind: Int) {
  proved require not @by_position.has(flag.position)
  proved require every _, held in @by_position {
    held.kind != kind or held.priority < flag.priority
  }

  @by_position[flag.position] = HeldFlag { position: flag.position, priority: flag.priority, kind }
  @leaders[kind] = flag.position
}

// Forgets the flag with the lowest priority. If that's a leader, it's the last of its kind.
pub fn Kinds.remove(edit self, lowest: Flag) {
  proved require every _, held in @by_position { held.priority >= @describe(lowest).priority }
  claim every position, _ in @by_position { position != lowest.position }
  claim every other: Int {
    other == lowest.position or @by_position.get(other) == (old @by_position).get(other)
  }

  kind = @by_position.swap_remove(lowest.position)?.kind else return
  if @leaders[kind] == lowest.position { @leaders.swap_remove(kind) }
}

internal spec fn HeldFlag.bare(self) -> Flag { Flag { position: @position, priority: @priority } }
