// The held flags that have a kind, and the repeats that were counted on them. They're kept apart
// from their windows, so that a flag with no kind takes no room here.
import ./windows { Window }

// What a reader is told of a flag whose window is held.
pub data HeldFlag {
  position: Size,
  priority: Int,
  kind: Int? = none,
  repeats: Size = 0,
  latest_repeat: Size? = none,  // This is a position.
}

// Only flags of one group can repeat each other. No window holds a heavy flag's own item, so a
// light flag that was counted on it might never be shown.
pub data Group { kind: Int, is_heavy: Bool }

// A held flag as the package knows it, with its whole group.
pub data Tally {
  position: Size,
  priority: Int,
  group: Group? = none,
  repeats: Size = 0,
  latest_repeat: Size? = none,
}

pub fn Tally.for_reader(self) -> HeldFlag {
  HeldFlag {
    position: @position,
    priority: @priority,
    kind: @group?.kind,
    repeats: @repeats,
    latest_repeat: @latest_repeat,
  }
}

// A group's leader is the position of its flag with the highest priority.
pub type Kinds { pub readonly by_position: Map<Int, Tally>, leaders: Map<Group, Int> }
  claim every group, position in @leaders { @by_position.get(position)?.group == group }
  claim every position, window in @by_position {
    window.position == position
      and window.group is some(group)
      and @leaders.get(group) is some(at)
      and @by_position.get(at) is some(leader)
      and (at == position or leader.priority > window.priority)
  }

pub fn Kinds.new() -> Kinds { Kinds { by_position: Map(), leaders: Map() } }

pub fn Kinds.describe(self, window: Window) -> Tally {
  @by_position.get(window.position)
    else Tally { position: window.position, priority: window.priority }
}

// Counts the window's flag on its group's leader if it's a repeat, and returns whether it was.
pub fn Kinds.count_repeat(edit self, window: Window, group: Group) -> Bool {
  proved require every _, held in @by_position { held.repeats < window.position }

  position = @leaders.get(group) else return false
  edit leader = @by_position[position]
  if leader.priority < window.priority { return false }

  // With `+= 1`, Stet would leave a counter's guard unproved, and `stet add` would report it.
  leader.repeats = Size(leader.repeats + 1)
  leader.latest_repeat = window.position
  true
}

// Adds a flag that isn't a repeat, and so has the highest priority of its group.
pub fn Kinds.add(edit self, window: Window, group: Group) {
  proved require not @by_position.has(window.position)
  proved require every _, held in @by_position {
    held.group != group or held.priority < window.priority
  }

  @by_position[window.position] = Tally {
    position: window.position,
    priority: window.priority,
    group,
  }

  @leaders[group] = window.position
}

// Forgets the flag with the lowest priority. If that's a leader, it's the last of its group.
pub fn Kinds.remove(edit self, lowest: Window) {
  proved require every _, held in @by_position { held.priority >= @describe(lowest).priority }
  claim every position, _ in @by_position { position != lowest.position }
  claim every other: Int {
    other == lowest.position or @by_position.get(other) == (old @by_position).get(other)
  }

  group = @by_position.swap_remove(lowest.position)?.group else return
  if @leaders[group] == lowest.position { @leaders.swap_remove(group) }
}

internal spec fn HeldFlag.window(self) -> Window {
  Window { position: @position, priority: @priority }
}

internal spec fn Tally.window(self) -> Window {
  Window { position: @position, priority: @priority }
}
