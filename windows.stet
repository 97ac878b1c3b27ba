// The windows that are still held.
import sorted { SortedMap }
import ./groups { Group, Groups, HeldFlag }

// All windows reach equally far, so one is known by just its flag's position and priority.
pub data Window { position: Size, priority: Int }

// The positions from `start` up to, but not including, `end`. It's empty unless start < end.
pub data Span { start: Int, end: Int }

pub type Windows {
  pub readonly before: Size,
  pub readonly after: Size,
  positions: SortedMap<Int, ()>,
  ranking: Heap<Window>,
  groups: Groups,
}
  // The map and the heap have the same windows, once each.
  claim @positions.is_valid() and is_heap(@ranking.items(), is_given_up_before)
  claim @ranking.items().all_distinct(window => window.position)
  claim every window in @ranking.items() { @positions.has(window.position) }
  claim every entry in @positions.entries() {
    any window in @ranking.items() { window.position == entry.key }
  }

  // A group and its count are only remembered for as long as their window is held.
  claim every _, member in @groups.by_position { @ranking.items().has(member.flag.window()) }

pub fn Windows.new(before: Size, after: Size) -> Windows {
  Windows { before, after, positions: SortedMap.new(), ranking: Heap(), groups: Groups.new() }
}

pub fn Windows.count(self) -> Size { @ranking.size }

// Returns the windows in no particular order.
pub fn Windows.held(self) -> [Window] { @ranking.unordered() }

pub fn Windows.only_held(self) -> Window {
  proved require @count() == 1
  claim @held() == [result]

  @held()[0]
}

pub fn Windows.flag_of(self, window: Window) -> HeldFlag {
  claim if @held().has(window) { result.window() == window }

  @groups.flag_of(window)
}

// Opens the window, or just counts its flag if that's a repeat.
pub fn Windows.offer(edit self, window: Window, group: Group?) {
  proved require every earlier in @held() { earlier.position < window.position }
  proved require @has_counts_below(window.position)
  claim is_permutation(@held(), (old self).offered(window.position, window.priority, group))
  claim @counts_follow(old self, window.position, window.priority, group)
  claim @has_counts_below(window.position + 1)

  if group is some(its_group) {
    if @groups.count_repeat(window, its_group) { return }
    @groups.add(window, its_group)
  }

  _ = @positions.put(window.position, ())
  @ranking.push(window, is_given_up_before)
}

pub fn Windows.covers(self, position: Size) -> Bool {
  claim result == @is_covered(position)

  // Most of a stream is past the newest window, which takes no search to see.
  if position >= @end() { return false }

  @first_flag_from(position - @after) is some(center) and center - @before <= position
}

// The position just past the newest window. From there on, nothing is covered.
pub fn Windows.end(self) -> Int {
  claim every window in @held() { window.position + @after < result }
  claim result == 0 or any window in @held() { window.position + @after + 1 == result }

  newest = @positions.last() else return 0
  newest.key + @after + 1
}

// Gives up the window that's first to go, and returns the positions that no other one covers.
pub fn Windows.give_up_lowest(edit self) -> Span? {
  claim (result is none) == ((old self).count() == 0)
  claim @count() == max((old self).count() - 1, 0)
  claim every window in @held() { (old self).held().has(window) }
  claim @has_same_counts(old self)
  claim every earlier in (old self).held() {
    @held().has(earlier) or every window in @held() { outranks(window, earlier) }
  }

  claim every earlier in (old self).held() {
    @held().has(earlier) or is_lowest(earlier, (old self).held())
  }

  claim if result is some(freed) {
    every position: Size {
      freed.has(position) == ((old self).is_covered(position) and not @is_covered(position))
    }
  }

  lowest = try @ranking.pop(is_given_up_before)
  _ = @positions.remove(lowest.position)
  @groups.remove(lowest)

  // A program that adds the package needs this step, though the proof here passes without it.
  prove every position, member in @groups.by_position {
    @ranking.items().has(member.flag.window())
  } by {
    prove (old @groups).by_position.get(position) == member
      and member.flag.position != lowest.position
    prove (old @ranking).items().has(member.flag.window())
  }

  // Any other window that overlaps this one does so from one side, and no more than the nearest.
  var start = lowest.position - @before, end = lowest.position + @after + 1
  if @last_flag_below(lowest.position) is some(earlier) { start = max(start, earlier + @after + 1) }
  if @first_flag_from(lowest.position) is some(later) { end = min(end, later - @before) }
  Span { start, end }
}

// The lowest priority is given up first, and the newest on a tie.
fn is_given_up_before(a: Window, b: Window) -> Bool {
  a.priority < b.priority or (a.priority == b.priority and a.position > b.position)
}

fn Windows.first_flag_from(self, position: Int) -> Int? {
  claim if result is some(found) {
    found >= position and any window in @held() { window.position == found }
  }

  claim every window in @held() {
    window.position < position or (result is some(found) and found <= window.position)
  }

  var rest = @positions.iter().at_least(position)
  rest.next()?.key
}

fn Windows.last_flag_below(self, position: Int) -> Int? {
  claim if result is some(found) {
    found < position and any window in @held() { window.position == found }
  }

  claim every window in @held() {
    window.position >= position or (result is some(found) and found >= window.position)
  }

  var rest = @positions.iter().less_than(position).descending()
  rest.next()?.key
}

pub spec fn Span.has(self, position: Int) -> Bool { @start <= position < @end }

pub spec fn Windows.is_covered(self, position: Int) -> Bool {
  any window in @held() {
    window.position - @before <= position <= window.position + @after
  }
}

pub spec fn Windows.group_of(self, window: Window) -> Group? { @groups.group_of(window) }

pub spec fn Windows.is_repeat(self, priority: Int?, group: Group?) -> Bool {
  priority is some(level)
    and group is not none
    and any window in @held() { @group_of(window) == group and window.priority >= level }
}

// Whether the window's flag has this group, and no other that has it has a higher priority.
pub spec fn Windows.leads(self, window: Window, group: Group?) -> Bool {
  @group_of(window) == group and every other in @held() {
    @group_of(other) != group or other.priority <= window.priority
  }
}

// The windows that there are once one more item has come, until room is made for it.
pub spec fn Windows.offered(self, position: Size, priority: Int?, group: Group?) -> List<Window> {
  @held() + match priority {
    some(level) if not @is_repeat(priority, group) => [Window { position, priority: level }]
    else => []
  }
}

// What one more item does to the groups and the counts of the flags that are still held.
pub spec fn Windows.counts_follow(
  self,
  earlier: Windows,
  position: Size,
  priority: Int?,
  group: Group?,
) -> Bool {
  opaque
  every window in @held() {
    was = earlier.flag_of(window)
    now = @flag_of(window)
    if window.position == position {
      @group_of(window) == group and now.repeats == 0 and now.latest_repeat is none
    } else if earlier.is_repeat(priority, group) and earlier.leads(window, group) {
      @group_of(window) == group
        and now.repeats == was.repeats + 1
        and now.latest_repeat == position
    } else {
      @group_of(window) == earlier.group_of(window) and now == was
    }
  }
}

// Each flag that's still held has the group and the count that it had.
pub spec fn Windows.has_same_counts(self, earlier: Windows) -> Bool {
  every window in @held() {
    @group_of(window) == earlier.group_of(window) and @flag_of(window) == earlier.flag_of(window)
  }
}

pub spec fn Windows.has_counts_below(self, limit: Int) -> Bool {
  every window in @held() { @flag_of(window).repeats < limit }
}

// Whether window a should outlast b.
pub spec fn outranks(a: Window, b: Window) -> Bool {
  if a.priority == b.priority { a.position < b.position } else { a.priority > b.priority }
}

pub spec fn is_lowest(window: Window, windows: [Window]) -> Bool {
  every other in windows { not outranks(window, other) }
}

// Whether position a should outlast b, when a window is trimmed toward its flag at `center`.
pub spec fn is_nearer(a: Int, b: Int, center: Int) -> Bool {
  a_distance = max(a - center, center - a)
  b_distance = max(b - center, center - b)
  a_distance < b_distance or (a_distance == b_distance and a < b)
}
