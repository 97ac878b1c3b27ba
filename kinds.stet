// The held flags that have a kind, and the repeats that were counted on them. They're kept apart
// from their windows, so that a flag with no kind takes no room here.
import ./windows { Flag }

// What a reader is told of a flag whose window is held.
pub data HeldFlag {
  position: Size,
  priority: Int,
  kind: Int? = none,
  repeats: Size = 0,
  latest_repeat: Size? = none,  // This is a position.
}

// A kind's leader is the position of its flag with the highest priority.
pub type Kinds { by_position: Map<Int, HeldFlag>, leaders: Map<Int, Int> }

pub fn Kinds.new() -> Kinds { Kinds { by_position: Map(), leaders: Map() } }

pub fn Kinds.describe(self, flag: Flag) -> HeldFlag {
  @by_position.get(flag.position) else HeldFlag { position: flag.position, priority: flag.priority }
}

// Counts the flag on its kind's leader if it's a repeat, and returns whether it was.
pub fn Kinds.count_repeat(edit self, flag: Flag, kind: Int) -> Bool {
  position = @leaders.get(kind) else return false
  edit leader = @by_position[position]
  if leader.priority < flag.priority { return false }

  leader.repeats += 1
  leader.latest_repeat = flag.position
  true
}

// Adds a flag that isn't a repeat, and so has the highest priority of its kind.
pub fn Kinds.add(edit self, flag: Flag, kind: Int) {
  @by_position[flag.position] = HeldFlag { position: flag.position, priority: flag.priority, kind }
  @leaders[kind] = flag.position
}

// Forgets the flag with the lowest priority. If that's a leader, it's the last of its kind.
pub fn Kinds.remove(edit self, lowest: Flag) {
  kind = @by_position.swap_remove(lowest.position)?.kind else return
  if @leaders[kind] == lowest.position { @leaders.swap_remove(kind) }
}
