// The windows that are still held. They all reach equally far, so a window is just its flag, and
// which items it covers follows from its position.
import sorted { SortedMap }

pub data Flag { position: Size, priority: Int }

// The positions from `start` up to, but not including, `end`. It's empty unless start < end.
pub data Span { start: Int, end: Int }

pub type Windows { before: Size, after: Size, positions: SortedMap<Int, ()>, ranking: Heap<Flag> }

pub fn Windows.new(before: Size, after: Size) -> Windows {
  Windows { before, after, positions: SortedMap.new(), ranking: Heap() }
}

pub fn Windows.count(self) -> Size { @ranking.size }

// Returns the flags in no particular order.
pub fn Windows.flags(self) -> [Flag] { @ranking.unordered() }

pub fn Windows.open(edit self, flag: Flag) {
  _ = @positions.put(flag.position, ())
  @ranking.push(flag, goes_first)
}

pub fn Windows.covers(self, position: Size) -> Bool {
  // Most of a stream is past the newest window, which takes no search to see.
  newest = @positions.last() else return false
  if position > newest.key + @after { return false }

  @first_flag_from(position - @after) is some(flag) and flag - @before <= position
}

// Gives up the window that's first to go, and returns the positions that no other one covers.
pub fn Windows.give_up_lowest(edit self) -> Span? {
  flag = try @ranking.pop(goes_first)
  _ = @positions.remove(flag.position)

  // Any other window that overlaps this one does so from one side, and no more than the nearest.
  var start = flag.position - @before, end = flag.position + @after + 1
  if @last_flag_below(flag.position) is some(earlier) { start = max(start, earlier + @after + 1) }
  if @first_flag_from(flag.position) is some(later) { end = min(end, later - @before) }
  Span { start, end }
}

// The lowest priority is given up first, and the newest on a tie.
fn goes_first(a: Flag, b: Flag) -> Bool {
  a.priority < b.priority or (a.priority == b.priority and a.position > b.position)
}

fn Windows.first_flag_from(self, position: Int) -> Int? {
  var rest = @positions.iter().at_least(position)
  rest.next()?.key
}

fn Windows.last_flag_below(self, position: Int) -> Int? {
  var rest = @positions.iter().less_than(position).descending()
  rest.next()?.key
}
