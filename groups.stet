// The held flags that have a kind, and the repeats that were counted on them. They're kept apart
// from their windows, so that a flag with no kind takes no room here.
import ./windows { Window }

// A flag whose window is held. Users know it as `Flag`, though it prints under this name.
pub data HeldFlag {
  position: Size,
  priority: Int,
  kind: Int? = none,
  repeats: Size = 0,
  latest_repeat: Size? = none,  // This is a position.
}

// Only flags of one group can repeat each other. No window holds a heavy flag's own item, so a
// light flag that was counted on it might never be shown.
pub data Group { kind: Int, is_heavy: Bool }

pub data Member { flag: HeldFlag, is_heavy: Bool }

fn Member.group(self) -> Group? { Group { kind: try @flag.kind, is_heavy: @is_heavy } }

// A group's leader is the position of its flag with the highest priority.
pub type Groups { pub readonly by_position: Map<Int, Member>, leaders: Map<Group, Int> }
  claim every group, position in @leaders {
    @by_position.get(position) is some(leader) and leader.group() == group
  }
  claim every position, member in @by_position {
    member.flag.position == position
      and member.group() is some(group)
      and @leaders.get(group) is some(at)
      and @by_position.get(at) is some(leader)
      and (at == position or leader.flag.priority > member.flag.priority)
  }

pub fn Groups.new() -> Groups { Groups { by_position: Map(), leaders: Map() } }

pub fn Groups.flag_of(self, window: Window) -> HeldFlag {
  @by_position.get(window.position)?.flag
    else HeldFlag { position: window.position, priority: window.priority }
}

// Counts the window's flag on its group's leader if it's a repeat, and returns whether it was.
pub fn Groups.count_repeat(edit self, window: Window, group: Group) -> Bool {
  proved require every _, member in @by_position { member.flag.repeats < window.position }

  position = @leaders.get(group) else return false
  edit leader = @by_position[position].flag
  if leader.priority < window.priority { return false }

  // With `+= 1`, Stet would leave a counter's guard unproved, and `stet add` would report it.
  leader.repeats = Size(leader.repeats + 1)
  leader.latest_repeat = window.position
  true
}

// Adds a flag that isn't a repeat, and so has the highest priority of its group.
pub fn Groups.add(edit self, window: Window, group: Group) {
  proved require not @by_position.has(window.position)
  proved require every _, member in @by_position {
    member.group() != group or member.flag.priority < window.priority
  }

  flag = HeldFlag { position: window.position, priority: window.priority, kind: group.kind }
  @by_position[window.position] = Member { flag, is_heavy: group.is_heavy }
  @leaders[group] = window.position
}

// Forgets the flag with the lowest priority. If that's a leader, it's the last of its group.
pub fn Groups.remove(edit self, lowest: Window) {
  proved require every _, member in @by_position {
    member.flag.priority >= @flag_of(lowest).priority
  }

  claim every position, _ in @by_position { position != lowest.position }
  claim every other: Int {
    other == lowest.position or @by_position.get(other) == (old @by_position).get(other)
  }

  member = @by_position.swap_remove(lowest.position) else return
  group = member.group() else never
  if @leaders[group] == lowest.position { @leaders.swap_remove(group) }
}

pub spec fn Groups.group_of(self, window: Window) -> Group? {
  (try @by_position.get(window.position)).group()
}

internal spec fn HeldFlag.window(self) -> Window {
  Window { position: @position, priority: @priority }
}
