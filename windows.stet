// The windows that are still held. They all reach equally far, so a window is just its flag, and
// which items it covers follows from its position.
import sorted { SortedMap }
import ./kinds { Group, Kinds, Tally }

pub data Flag { position: Size, priority: Int }

// The positions from `start` up to, but not including, `end`. It's empty unless start < end.
pub data Span { start: Int, end: Int }

pub type Windows {
  pub readonly before: Size,
  pub readonly after: Size,
  positions: SortedMap<Int, ()>,
  ranking: Heap<Flag>,
  kinds: Kinds,
}
  // The map and the heap have the same flags, once each.
  claim @positions.is_valid() and is_heap(@ranking.items(), goes_first)
  claim @ranking.items().all_distinct(flag => flag.position)
  claim every flag in @ranking.items() { @positions.has(flag.position) }
  claim every entry in @positions.entries() {
    any flag in @ranking.items() { flag.position == entry.key }
  }

  // A group and its count are only remembered for as long as their window is held.
  claim every _, held in @kinds.by_position { @ranking.items().has(held.bare()) }

pub fn Windows.new(before: Size, after: Size) -> Windows {
  Windows { before, after, positions: SortedMap.new(), ranking: Heap(), kinds: Kinds.new() }
}

pub fn Windows.count(self) -> Size { @ranking.size }

// Returns the flags in no particular order.
pub fn Windows.flags(self) -> [Flag] { @ranking.unordered() }

pub fn Windows.only_flag(self) -> Flag {
  proved require @count() == 1
  claim @flags() == [result]

  @flags()[0]
}

pub fn Windows.describe(self, flag: Flag) -> Tally {
  claim if @flags().has(flag) { result.bare() == flag }

  @kinds.describe(flag)
}

// Opens a window for the flag, or just counts it if it's a repeat.
pub fn Windows.offer(edit self, flag: Flag, group: Group?) {
  proved require every held in @flags() { held.position < flag.position }
  proved require @has_counts_below(flag.position)
  claim is_permutation(@flags(), (old self).offered(flag.position, flag.priority, group))
  claim @counts_follow(old self, flag.position, flag.priority, group)
  claim @has_counts_below(flag.position + 1)

  if group is some(its_group) {
    if @kinds.count_repeat(flag, its_group) { return }
    @kinds.add(flag, its_group)
  }

  _ = @positions.put(flag.position, ())
  @ranking.push(flag, goes_first)
}

pub fn Windows.covers(self, position: Size) -> Bool {
  claim result == @is_covered(position)

  // Most of a stream is past the newest window, which takes no search to see.
  if position >= @end() { return false }

  @first_flag_from(position - @after) is some(flag) and flag - @before <= position
}

// The position just past the newest window. From there on, nothing is covered.
pub fn Windows.end(self) -> Int {
  claim every flag in @flags() { flag.position + @after < result }
  claim result == 0 or any flag in @flags() { flag.position + @after + 1 == result }

  newest = @positions.last() else return 0
  newest.key + @after + 1
}

// Gives up the window that's first to go, and returns the positions that no other one covers.
pub fn Windows.give_up_lowest(edit self) -> Span? {
  claim (result is none) == ((old self).count() == 0)
  claim @count() == max((old self).count() - 1, 0)
  claim every held in @flags() { (old self).flags().has(held) }
  claim @has_same_counts(old self)
  claim every earlier in (old self).flags() {
    @flags().has(earlier) or every held in @flags() { outranks(held, earlier) }
  }

  claim every earlier in (old self).flags() {
    @flags().has(earlier) or is_lowest(earlier, (old self).flags())
  }

  claim if result is some(freed) {
    every position: Size {
      freed.has(position) == ((old self).is_covered(position) and not @is_covered(position))
    }
  }

  flag = try @ranking.pop(goes_first)
  _ = @positions.remove(flag.position)
  @kinds.remove(flag)

  // A program that adds the package needs this step, though the proof here passes without it.
  prove every position, held in @kinds.by_position { @ranking.items().has(held.bare()) } by {
    prove (old @kinds).by_position.get(position) == held and held.position != flag.position
    prove (old @ranking).items().has(held.bare())
  }

  // Any other window that overlaps this one does so from one side, and no more than the nearest.
  var start = flag.position - @before, end = flag.position + @after + 1
  if @last_flag_below(flag.position) is some(earlier) { start = max(start, earlier + @after + 1) }
  if @first_flag_from(flag.position) is some(later) { end = min(end, later - @before) }
  Span { start, end }
}

// The lowest priority is given up first, and the newest on a tie.
fn goes_first(a: Flag, b: Flag) -> Bool {
  a.priority < b.priority or (a.priority == b.priority and a.position > b.position)
}

fn Windows.first_flag_from(self, position: Int) -> Int? {
  claim if result is some(found) {
    found >= position and any flag in @flags() { flag.position == found }
  }

  claim every flag in @flags() {
    flag.position < position or (result is some(found) and found <= flag.position)
  }

  var rest = @positions.iter().at_least(position)
  rest.next()?.key
}

fn Windows.last_flag_below(self, position: Int) -> Int? {
  claim if result is some(found) {
    found < position and any flag in @flags() { flag.position == found }
  }

  claim every flag in @flags() {
    flag.position >= position or (result is some(found) and found >= flag.position)
  }

  var rest = @positions.iter().less_than(position).descending()
  rest.next()?.key
}

pub spec fn Span.has(self, position: Int) -> Bool { @start <= position < @end }

pub spec fn Windows.is_covered(self, position: Int) -> Bool {
  any flag in @flags() {
    flag.position - @before <= position <= flag.position + @after
  }
}

pub spec fn Windows.is_repeat(self, priority: Int?, group: Group?) -> Bool {
  priority is some(level)
    and group is not none
    and any held in @flags() { @describe(held).group == group and held.priority >= level }
}

// Whether the held flag has this group, and no other that has it has a higher priority.
pub spec fn Windows.leads(self, held: Flag, group: Group?) -> Bool {
  @describe(held).group == group and every other in @flags() {
    @describe(other).group != group or other.priority <= held.priority
  }
}

// The flags that have a window once one more item has come, until room is made for it.
pub spec fn Windows.offered(self, position: Size, priority: Int?, group: Group?) -> List<Flag> {
  @flags() + match priority {
    some(level) if not @is_repeat(priority, group) => [Flag { position, priority: level }]
    else => []
  }
}

// What one more item does to the groups and the counts of the flags that are still held.
pub spec fn Windows.counts_follow(
  self,
  earlier: Windows,
  position: Size,
  priority: Int?,
  group: Group?,
) -> Bool {
  opaque
  every held in @flags() {
    was = earlier.describe(held)
    now = @describe(held)
    if held.position == position {
      now.group == group and now.repeats == 0 and now.latest_repeat is none
    } else if earlier.is_repeat(priority, group) and earlier.leads(held, group) {
      now.group == group and now.repeats == was.repeats + 1 and now.latest_repeat == position
    } else {
      now == was
    }
  }
}

// Each flag that's still held has the group and the count that it had.
pub spec fn Windows.has_same_counts(self, earlier: Windows) -> Bool {
  every held in @flags() { @describe(held) == earlier.describe(held) }
}

pub spec fn Windows.has_counts_below(self, limit: Int) -> Bool {
  every held in @flags() { @describe(held).repeats < limit }
}

// Whether a's window should outlast b's.
pub spec fn outranks(a: Flag, b: Flag) -> Bool {
  if a.priority == b.priority { a.position < b.position } else { a.priority > b.priority }
}

pub spec fn is_lowest(flag: Flag, flags: [Flag]) -> Bool {
  every other in flags { not outranks(flag, other) }
}

// Whether position a should outlast b, when a window is trimmed toward its flag at `center`.
pub spec fn is_nearer(a: Int, b: Int, center: Int) -> Bool {
  a_distance = max(a - center, center - a)
  b_distance = max(b - center, center - b)
  a_distance < b_distance or (a_distance == b_distance and a < b)
}
