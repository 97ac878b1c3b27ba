// Examples of each rule, on short streams.

// An item of a test's stream. Any position that has no step gets an unflagged item of weight 1.
data Step { position: Size, weight: Weight = 1, priority: Int? = none, kind: Int? = none }

fn flag_at(position: Size, priority: Int, kind: Int? = none, weight: Weight = 1) -> Step {
  Step { position, weight, priority, kind }
}

// Unflagged items with these weights, one after another.
fn weights(all: [Int], from: Size = 0) -> List<Step> {
  List.filled_by(all.size, at => Step { position: from + at, weight: all[at] })
}

// Appends until the stream has `count` items. Each item's value is its position.
fn grow_to(edit capture: Capture<Int>, count: Size, steps: [Step] = []) {
  for position in capture.appended()..count {
    step = steps.first_where(each => each.position == position) else Step { position }
    capture.append(position, step.weight, step.priority, step.kind)
  }
}

fn recorded(wanted: Limits, count: Size, steps: [Step]) -> Capture<Int> {
  var capture = Capture<Int>.new(wanted)
  grow_to(edit capture, count, steps)
  capture
}

// Draws a capture with its stretches in brackets and its markers as counts, as in "[0 1] 5 [7]".
fn Capture.sketch<T: Owned + Copy>(self) -> Text {
  @pieces()
    .map(piece => match piece {
      :kept(items) => "[{items.map(item => "{item.position}").join(" ")}]"
      :elided(marker) => "{marker.count}"
    })
    .join(" ")
}

fn Capture.markers<T: Owned + Copy>(self) -> List<Marker> {
  @pieces().filter_map(piece => if piece is :elided(gap) { gap } else { none })
}

// These four make what a test expects. Each includes both its first position and its last.

fn stretch(first: Size, last: Size) -> Text {
  "[{List<Text>.filled_by(last - first + 1, at => "{first + at}").join(" ")}]"
}

// Its items weigh 1, and one of them may have priority 2.
fn kept(first: Size, last: Size, flagged_at: Int? = none) -> Piece<Int> {
  :kept(List.filled_by(last - first + 1, at => {
    position = first + at
    priority = if position == flagged_at { 2 } else { none }
    Item { position, value: position, weight: 1, priority }
  }))
}

fn marker(first: Size, last: Size, flagged: Size = 0, highest: Int? = none) -> Marker {
  Marker { position: first, count: last - first + 1, flagged, highest_priority: highest }
}

fn elided(first: Size, last: Size, flagged: Size = 0, highest: Int? = none) -> Piece<Int> {
  :elided(marker(first, last, flagged, highest))
}

const ends_only = Limits { budget: 10, head: 4, tail: 6, before: 0, after: 0 }
const demo_limits = Limits { budget: 4000, head: 200, tail: 400, before: 2, after: 2 }
const ten_items = Limits { budget: 10, head: 2, tail: 2, before: 1, after: 1 }
const twelve_items = Limits { ..ten_items, budget: 12 }

// Items of weight 1 leave room here for two whole windows.
const two_windows = Limits { budget: 9, head: 1, tail: 2, before: 1, after: 1 }

// An item of weight 3 or more is too heavy for the head and the tail here.
const small_ends = Limits { budget: 12, head: 1, tail: 2, before: 2, after: 0 }

// Limits, the head and the tail.

test "a new capture is empty" {
  capture = Capture<Text>.new(ends_only)
  expect capture.pieces().is_empty() and capture.appended() == 0 and capture.kept_weight() == 0
}

test "limits that can't be kept are refused" {
  expect Capture<Int>.new(Limits { ..ends_only, budget: 9 }) fails :shares_exceed_budget
  expect Capture<Int>.new(Limits { ..ends_only, budget: 0 }) fails :no_budget
  expect Capture<Int>.new(Limits { ..ends_only, before: 7 }) fails :before_exceeds_tail
}

// Returns the text of the failure that these limits get, if they're refused.
fn refusal(budget: Size, head: Size, tail: Size, before: Size) -> Text? {
  _ = Capture<Int>.new(Limits { budget, head, tail, before, after: 0 }) catch e { return "{e}" }
  none
}

test "limits with several faults tell of the first" {
  expect refusal(0, 1, 1, before: 2) == "the budget has to be at least 1"
  expect refusal(5, 3, 3, before: 4) == "the head and the tail together exceed the budget"
  expect refusal(5, 2, 2, before: 3) == "the tail is too small to hold the items before a flag"
  expect refusal(5, 2, 3, before: 3) is none
}

test "a short stream is kept whole" {
  expect recorded(ends_only, 5, weights([2, 2, 2, 2, 2])).sketch() == "[0 1 2 3 4]"
}

test "a long stream keeps its head and its tail" {
  capture = recorded(ends_only, 100, weights(List.filled(100, 2)))
  expect capture.sketch() == "[0 1] 95 [97 98 99]"
  expect capture.appended() == 100 and capture.kept_weight() == 10
}

test "items come back with their values, positions and weights" {
  var capture = Capture<Text>.new(ends_only)
  for word in ["one", "two", "three"] { capture.append(word, word.size) }
  expect capture.pieces() == [
    :kept([Item { position: 0, value: "one", weight: 3 }]),
    :elided(Marker { position: 1, count: 1 }),
    :kept([Item { position: 2, value: "three", weight: 5 }]),
  ]
}

test "the head ends at the first item that it has no room left for" {
  expect recorded(ends_only, 4, weights([3, 2, 1, 6])).sketch() == "[0] 2 [3]"
}

test "an enormous item neither ends the head nor empties the tail" {
  huge = Int.max_value()
  expect recorded(ends_only, 6, weights([huge, 4, 3, huge, 3, huge])).sketch() == "1 [1 2] 1 [4] 1"
}

test "an item that's too heavy for the head can be in the tail, and is read in its place" {
  expect recorded(ends_only, 3, weights([1, 5, 1])).sketch() == "[0 1 2]"
}

// Windows.

test "a flag keeps the items around it" {
  capture = recorded(two_windows, 50, [flag_at(10, 7)])
  expect capture.sketch() == "[0] 8 [9 10 11] 33 [45 46 47 48 49]"
  expect capture.held_flags() == [Flag { position: 10, priority: 7 }]
  expect capture.pieces()[2] is :kept(items) and items.map(item => item.priority) == [none, 7, none]
}

test "a window starts with the items before its flag, even those that the tail couldn't hold" {
  roomy = Limits { budget: 100, head: 0, tail: 4, before: 3, after: 0 }
  earlier = each(
    [1, 1, 1, 2],  // All three are in the tail, until the flag pushes them out.
    [1, 1, 2, 2],  // The first has already left it.
    [1, 1, 5, 2],  // The second was too heavy for it.
  )

  // The last item pushes out every spare one, and then goes too.
  later = [flag_at(4, 1, weight: 4)] + weights([4, 96], from: 5)
  expect recorded(roomy, 7, weights(earlier) + later).sketch() == "1 [1 2 3 4 5] 1"
}

test "items that are too heavy for the ends are read back until their room is needed" {
  expect recorded(small_ends, 6, weights([1, 3, 3, 3, 1, 1])).sketch() == "[0 1 2 3 4 5]"
  expect recorded(small_ends, 7, weights([1, 3, 3, 3, 1, 1, 1])).sketch() == "[0] 1 [2 3 4 5 6]"
}

test "the items that the next flag would reach cost no window, and the oldest goes first" {
  flags = [flag_at(10, Int.min_value()), flag_at(15, Int.min_value())]
  capture = recorded(small_ends, 22, flags + weights([3, 3], from: 20))
  expect capture.sketch() == "[0] 7 [8 9 10] 2 [13 14 15] 2 [18 19] 1 [21]"
  expect capture.held_flags().size == 2
}

test "a window that's given up leaves the next flag what still fits" {
  steps = [
    flag_at(10, 5),
    Step { position: 20, weight: 5 },
    flag_at(21, 1, weight: 3),
    flag_at(22, 9),
  ]
  expect recorded(small_ends, 22, steps).held_flags() == [Flag { position: 10, priority: 5 }]
  expect recorded(small_ends, 23, steps).sketch() == "[0] 7 [8 9 10] 7 [18 19] 1 [21 22]"
}

test "windows that touch are joined" {
  expect recorded(two_windows, 50, [flag_at(10, 1), flag_at(13, 1)]).sketch()
    == "[0] 8 [9 10 11 12 13 14] 33 [48 49]"
}

test "a window joins the head or the tail, and is charged nothing for their items" {
  capture = recorded(two_windows, 50, [flag_at(0, 1), flag_at(48, 1)])
  expect capture.sketch() == "[0 1] 41 [43 44 45 46 47 48 49]" and capture.kept_weight() == 9
}

test "an item that windows share is charged once" {
  capture =
    recorded(two_windows, 50, [flag_at(10, 1), flag_at(11, 1), flag_at(12, 1), flag_at(13, 1)])
  expect capture.held_flags().size == 4 and capture.kept_weight() == 9
}

test "the lowest priority is given up first, wherever it is" {
  expect recorded(two_windows, 50, [flag_at(10, 1), flag_at(20, 3), flag_at(30, 2)]).sketch()
    == "[0] 18 [19 20 21] 7 [29 30 31] 16 [48 49]"
}

test "the newest is given up on a tie" {
  expect recorded(two_windows, 50, [flag_at(10, 1), flag_at(20, 1), flag_at(30, 1)]).sketch()
    == "[0] 8 [9 10 11] 7 [19 20 21] 26 [48 49]"
}

test "a full capture gives up just enough windows for a heavy one" {
  five_windows = Limits { ..two_windows, budget: 18 }
  five = [flag_at(10, 3), flag_at(20, 1), flag_at(30, 5), flag_at(40, 2), flag_at(50, 4)]
  expect recorded(five_windows, 60, five).kept_weight() == 18

  capture = recorded(five_windows, 70, five + [flag_at(60, 9, weight: 4)])
  expect capture.held_flags().map(flag => flag.priority) == [3, 5, 4, 9]
  expect capture.kept_weight() == 18
}

test "a shared item outlasts the first of its windows to go" {
  expect recorded(two_windows, 50, [flag_at(10, 5), flag_at(12, 1), flag_at(30, 5)]).sketch()
    == "[0] 8 [9 10 11] 17 [29 30 31] 16 [48 49]"
}

test "a flood of warnings that touches an error doesn't take it along" {
  flags = List.filled_by(40, index => flag_at(10 + index, if index == 0 { 9 } else { 1 }))
  expect recorded(two_windows, 50, flags).sketch() == "[0] 8 [9 10 11 12 13 14] 33 [48 49]"
}

test "an enormous flagged item is left out, but keeps its surroundings and costs no window" {
  capture = recorded(two_windows, 30, [flag_at(10, 1), flag_at(20, 9, weight: Int.max_value())])
  expect capture.sketch() == "[0] 8 [9 10 11] 7 [19] 1 [21] 5 [27 28 29]"
}

test "flags on items that are never kept don't pile up" {
  capture = recorded(two_windows, 100, List.filled_by(100, at => flag_at(at, 1, weight: 1000)))
  expect capture.sketch() == "100" and capture.held_flags().size == 9
}

test "a window that doesn't fit by itself is trimmed toward its flag" {
  wide = Limits { budget: 9, head: 0, tail: 5, before: 5, after: 20 }
  expect recorded(wide, 50, [flag_at(3, 1), flag_at(20, 2)]).sketch()
    == "18 [18 19 20 21] 23 [45 46 47 48 49]"
}

test "a lone window loses nothing until it's over budget, and then only its farthest item" {
  snug = Limits { budget: 8, head: 1, tail: 2, before: 2, after: 2 }
  expect recorded(snug, 50, [flag_at(10, 1)]).sketch() == "[0] 7 [8 9 10 11 12] 35 [48 49]"
  expect recorded(Limits { ..snug, budget: 7 }, 50, [flag_at(10, 1)]).sketch()
    == "[0] 7 [8 9 10 11] 36 [48 49]"
}

// Spare items.

test "an item that's too heavy for every share stays until its room is needed, flagged or not" {
  steps = [flag_at(0, 2, weight: 3508)] + weights(List.filled(11, 46), from: 1)
  var capture = recorded(demo_limits, 1, steps)
  expect capture.sketch() == "[0]"

  grow_to(edit capture, 11, steps)
  expect capture.sketch() == "[0 1 2 3 4 5 6 7 8 9 10]" and capture.kept_weight() == 3968

  grow_to(edit capture, 12, steps)
  expect capture.sketch() == "1 [1 2 3 4 5 6 7 8 9 10 11]" and capture.kept_weight() == 506
  expect capture.held_flags() == [Flag { position: 0, priority: 2 }]
}

test "items that have left the tail stay until their room is needed, and the oldest goes first" {
  lines = weights(List.filled(100, 46))
  expect recorded(demo_limits, 60, lines).sketch() == stretch(0, 59)

  capture = recorded(demo_limits, 100, lines)
  expect capture.sketch() == "[0 1 2 3] 14 {stretch(18, 99)}" and capture.kept_weight() == 3956
}

test "spare items on both sides of a window go, and the window stays" {
  expect recorded(ten_items, 20, [flag_at(8, 5)]).sketch() == "[0 1] 5 [7 8 9] 5 [15 16 17 18 19]"
}

test "heavy spare items go first, starting with the newest" {
  wide_ends = Limits { budget: 20, head: 8, tail: 8, before: 0, after: 0 }
  var capture = recorded(wide_ends, 3, weights([9, 9, 9]))
  expect capture.sketch() == "[0 1] 1"

  grow_to(edit capture, 5)
  expect capture.sketch() == "[0 1] 1 [3 4]" and capture.kept_weight() == 20

  grow_to(edit capture, 6)
  expect capture.sketch() == "[0] 2 [3 4 5]" and capture.kept_weight() == 12
}

test "a heavy item that leaves the tail is spare even in a window, and goes in its turn" {
  long_tail = Limits { budget: 12, head: 0, tail: 10, before: 0, after: 1 }
  steps = [flag_at(0, 1, weight: 3)] + weights([4, 4, 5], from: 1)
  var capture = recorded(long_tail, 3, steps)
  expect capture.sketch() == "[0 1 2]"

  grow_to(edit capture, 4, steps)
  expect capture.sketch() == "[0] 1 [2 3]"

  grow_to(edit capture, 5)
  expect capture.sketch() == "2 [2 3 4]" and capture.held_flags().size == 1
}

test "an enormous item costs no spare item its place" {
  var capture = recorded(ten_items, 11, [flag_at(10, 3, weight: 1000)])
  expect capture.sketch() == "[0 1 2 3 4 5 6 7 8 9] 1"

  grow_to(edit capture, 12)
  expect capture.sketch() == "[0 1] 1 [3 4 5 6 7 8 9] 1 [11]"
}

test "the items of a window that's given up go one at a time" {
  eight_items = Limits { budget: 8, head: 1, tail: 1, before: 1, after: 1 }
  var capture = recorded(eight_items, 12, [flag_at(3, 1), flag_at(7, 1), flag_at(11, 5)])
  expect capture.held_flags().map(flag => flag.position) == [3, 11]
  expect capture.sketch() == "[0] 1 [2 3 4] 2 [7 8] 1 [10 11]"

  grow_to(edit capture, 14)
  expect capture.sketch() == "[0] 1 [2 3 4] 5 [10 11 12 13]"
}

test "a window that's given up because there are too many leaves its items" {
  heavy_flags = List.filled_by(9, at => flag_at(6 + at, 2, weight: 1000))
  capture = recorded(two_windows, 15, [flag_at(2, 1)] + heavy_flags)
  expect capture.held_flags().all(flag => flag.priority == 2)
  expect capture.sketch() == "[0 1 2 3 4 5] 9"
}

test "a window is given up in its turn, even if that frees nothing" {
  flags = [flag_at(0, 1), flag_at(4, 5, weight: 2), flag_at(6, 3, weight: 2)]
  var capture = recorded(Limits { budget: 7, head: 2, tail: 2, before: 0, after: 0 }, 6, flags)
  expect capture.sketch() == "[0 1 2 3 4 5]"
  expect capture.held_flags().map(flag => flag.position) == [0, 4]

  grow_to(edit capture, 9, flags)
  expect capture.sketch() == "[0 1] 2 [4] 2 [7 8]"
  expect capture.held_flags() == [Flag { position: 4, priority: 5 }]
}

// Markers.

test "a marker counts the flags whose windows were given up" {
  capture = recorded(twelve_items, 40, [5, 10, 15, 20, 30].map(position => flag_at(position, 2)))
  expect capture.held_flags().map(flag => flag.position) == [5, 10]
  expect capture.markers() == [marker(2, 3), marker(7, 8), marker(12, 35, flagged: 3, highest: 2)]
}

test "gaps that join add up their flags and take the higher priority, even below 0" {
  three_items = Limits { budget: 3, head: 1, tail: 1, before: 0, after: 0 }
  flags = [flag_at(2, -3), flag_at(4, -1), flag_at(6, -2), flag_at(9, 0)]
  apart = recorded(three_items, 8, flags)
  expect apart.sketch() == "[0] 3 [4] 2 [7]"
  expect apart.markers()
    == [marker(1, 3, flagged: 1, highest: -3), marker(5, 6, flagged: 1, highest: -2)]

  joined = recorded(three_items, 12, flags)
  expect joined.sketch() == "[0] 8 [9] 1 [11]"
  expect joined.markers() == [marker(1, 8, flagged: 3, highest: -1), marker(10, 10)]
}

test "if the windows have no share, a flag is held but its items aren't kept" {
  capture =
    recorded(Limits { budget: 10, head: 5, tail: 5, before: 1, after: 1 }, 30, [flag_at(10, 9)])
  expect capture.sketch() == "[0 1 2 3 4] 20 [25 26 27 28 29]"
  expect capture.markers() == [marker(5, 24, flagged: 1, highest: 9)]
  expect capture.held_flags() == [Flag { position: 10, priority: 9 }]
}

// Repeats.

// One kind is flagged four times, and another once. The tests of ranges read this capture too.
fn with_two_troubles() -> Capture<Int> {
  first = [5, 10, 15, 20].map(position => flag_at(position, 2, kind: 7))
  recorded(twelve_items, 40, first + [flag_at(30, 2, kind: 8)])
}

test "repeats are counted, and leave the room to a flag of another kind" {
  capture = with_two_troubles()
  expect capture.sketch() == "[0 1] 2 [4 5 6] 22 [29 30 31] 4 [36 37 38 39]"
  expect capture.held_flags() == [
    Flag { position: 5, priority: 2, kind: 7, repeats: 3, latest_repeat: 20 },
    Flag { position: 30, priority: 2, kind: 8 },
  ]
  expect capture.markers() == [marker(2, 3), marker(7, 28, flagged: 3, highest: 2), marker(32, 35)]
}

test "a higher priority of the same kind opens its own window, and gets the later repeats" {
  low = [5, 10, 20].map(position => flag_at(position, 1, kind: 7))
  high = [15, 25].map(position => flag_at(position, 3, kind: 7))
  capture = recorded(twelve_items, 40, low + high)
  expect capture.sketch() == "[0 1] 2 [4 5 6] 7 [14 15 16] 19 [36 37 38 39]"
  expect capture.held_flags() == [
    Flag { position: 5, priority: 1, kind: 7, repeats: 1, latest_repeat: 10 },
    Flag { position: 15, priority: 3, kind: 7, repeats: 2, latest_repeat: 25 },
  ]
  expect capture.markers()
    == [marker(2, 3), marker(7, 13, flagged: 1, highest: 1), marker(17, 35, flagged: 2, highest: 3)]
}

test "a repeat lengthens no window but keeps its priority, and a kind alone flags nothing" {
  two_after = Limits { budget: 10, head: 1, tail: 1, before: 0, after: 2 }
  flags = [5, 7, 19].map(position => flag_at(position, 2, kind: 7))
  capture = recorded(two_after, 20, [Step { position: 3, kind: 7 }] + flags)
  expect capture.sketch() == "[0] 4 [5 6 7] 6 [14 15 16 17 18 19]"
  expect capture.held_flags()
    == [Flag { position: 5, priority: 2, kind: 7, repeats: 2, latest_repeat: 19 }]
  expect capture.markers() == [marker(1, 4), marker(8, 13)]
  expect capture.pieces()[2] is :kept(window) and window.last()?.priority == 2
  expect capture.pieces()[4] is :kept(finish) and finish.last()?.priority == 2
}

test "a count goes with its window, and then the kind starts afresh" {
  six_items = Limits { budget: 6, head: 1, tail: 1, before: 0, after: 0 }
  flags = [
    flag_at(2, 1, kind: 7, weight: 3),
    flag_at(4, 1, kind: 7),
    flag_at(6, 2, kind: 8, weight: 2),
    flag_at(9, 1, kind: 7),
  ]
  counted = recorded(six_items, 6, flags)
  expect counted.sketch() == "[0] 1 [2] 1 [4 5]"
  expect counted.held_flags()
    == [Flag { position: 2, priority: 1, kind: 7, repeats: 1, latest_repeat: 4 }]
  expect counted.markers() == [marker(1, 1), marker(3, 3)]

  other = Flag { position: 6, priority: 2, kind: 8 }
  expect recorded(six_items, 8, flags).held_flags() == [other]

  afresh = recorded(six_items, 12, flags)
  expect afresh.sketch() == "[0] 5 [6] 2 [9 10 11]"
  expect afresh.held_flags() == [other, Flag { position: 9, priority: 1, kind: 7 }]
  expect afresh.markers() == [marker(1, 5, flagged: 2, highest: 1), marker(7, 8)]
}

test "a flag that's too heavy to keep is in a marker, and a lower light one gets a window" {
  capture =
    recorded(ten_items, 20, [flag_at(5, 3, kind: 7, weight: 1000), flag_at(10, -1, kind: 7)])
  expect capture.sketch() == "[0 1] 2 [4] 1 [6] 2 [9 10 11] 5 [17 18 19]"
  expect capture.held_flags()
    == [Flag { position: 5, priority: 3, kind: 7 }, Flag { position: 10, priority: -1, kind: 7 }]
  expect capture.markers()
    == [marker(2, 3), marker(5, 5, flagged: 1, highest: 3), marker(7, 8), marker(12, 16)]
}

test "heavy flags and light ones of one kind are counted apart" {
  flags = [
    flag_at(5, 9, kind: 1, weight: 7),
    flag_at(15, 9, kind: 1),
    flag_at(20, 9, kind: 1, weight: 7),
    flag_at(25, 9, kind: 1),
  ]
  capture = recorded(ten_items, 40, flags)
  expect capture.sketch() == "[0 1] 2 [4] 1 [6] 7 [14 15 16] 20 [37 38 39]"
  expect capture.held_flags() == [
    Flag { position: 5, priority: 9, kind: 1, repeats: 1, latest_repeat: 20 },
    Flag { position: 15, priority: 9, kind: 1, repeats: 1, latest_repeat: 25 },
  ]
}

test "a flag that weighs just the windows' share is light" {
  flags = [flag_at(5, 9, kind: 1, weight: 6), flag_at(15, 9, kind: 1), flag_at(25, 9, kind: 1)]
  capture = recorded(ten_items, 40, flags)
  expect capture.sketch() == "[0 1] 3 [5] 32 [38 39]"
  expect capture.held_flags()
    == [Flag { position: 5, priority: 9, kind: 1, repeats: 2, latest_repeat: 25 }]
}

test "a flag is heavy even in the head or the tail, and repeats no light one" {
  wide_ends = Limits { budget: 12, head: 5, tail: 5, before: 0, after: 0 }
  (heavy_at, light_at) = each((0, 9), (9, 0))
  flags = [flag_at(heavy_at, 1, kind: 7, weight: 3), flag_at(light_at, 1, kind: 7)]
  capture = recorded(wide_ends, 10, flags)
  expect capture.sketch() == stretch(0, 9)
  expect capture.held_flags()
    == [Flag { position: 0, priority: 1, kind: 7 }, Flag { position: 9, priority: 1, kind: 7 }]
}

test "a heavy flag's window can go, and its kind's light flag still gets the repeats" {
  flags = [
    flag_at(10, 5, kind: 7),
    flag_at(20, 1, kind: 7, weight: 1000),
    flag_at(30, 3, kind: 8),
    flag_at(40, 5, kind: 7),
  ]
  expect recorded(two_windows, 25, flags).held_flags().size == 2
  expect recorded(two_windows, 50, flags).held_flags() == [
    Flag { position: 10, priority: 5, kind: 7, repeats: 1, latest_repeat: 40 },
    Flag { position: 30, priority: 3, kind: 8 },
  ]
}

test "a heavy flag's surroundings can cost a later light flag its window" {
  eight_items = Limits { ..ten_items, budget: 8 }
  capture = recorded(eight_items, 30, [flag_at(5, 9, kind: 1, weight: 7), flag_at(15, 9, kind: 1)])
  expect capture.sketch() == "[0 1] 2 [4] 1 [6] 19 [26 27 28 29]"
  expect capture.held_flags() == [Flag { position: 5, priority: 9, kind: 1 }]
  expect capture.markers()
    == [marker(2, 3), marker(5, 5, flagged: 1, highest: 9), marker(7, 25, flagged: 1, highest: 9)]
}

test "a kind isn't forgotten when just its lower window is given up" {
  flags = [
    flag_at(10, 1, kind: 7),
    flag_at(20, 3, kind: 7),
    flag_at(30, 2, kind: 8),
    flag_at(40, 3, kind: 7),
  ]
  capture = recorded(two_windows, 50, flags)
  expect capture.held_flags().map(flag => (flag.position, flag.repeats)) == [(20, 1), (30, 0)]
}

test "a repeat gets no window even if its own append gives up the one that it was counted on" {
  flags = [
    flag_at(10, 5, kind: 1),
    flag_at(20, 5, kind: 2),
    flag_at(30, 1, kind: 7),
    flag_at(31, 1, kind: 7),
  ]
  expect recorded(two_windows, 31, flags).held_flags().last()?.position == 30
  expect recorded(two_windows, 32, flags).held_flags().last()?.position == 20
  expect recorded(two_windows, 50, flags).markers().last() == marker(22, 47, flagged: 2, highest: 1)
}

// Ranges.

test "a range cuts the stretches at its edges" {
  capture = with_two_troubles()
  expect capture.pieces_in(5, 31) == [
    kept(5, 6, flagged_at: 5),
    elided(7, 28, flagged: 3, highest: 2),
    kept(29, 30, flagged_at: 30),
  ]
  expect capture.pieces_in(7, 29) == [elided(7, 28, flagged: 3, highest: 2)]
  expect capture.pieces_in(30, 31) == [kept(30, 30, flagged_at: 30)]
}

test "a range cuts a marker that hides no flag" {
  capture = with_two_troubles()
  expect capture.pieces_in(3, 34) == [
    elided(3, 3),
    kept(4, 6, flagged_at: 5),
    elided(7, 28, flagged: 3, highest: 2),
    kept(29, 31, flagged_at: 30),
    elided(32, 33),
  ]
  expect capture.pieces_in(33, 35) == [elided(33, 34)]
}

test "a marker that hides flags comes back whole, so that its figures stay true" {
  capture = with_two_troubles()
  whole = elided(7, 28, flagged: 3, highest: 2)
  expect capture.pieces_in(6, 12) == [kept(6, 6), whole]
  expect capture.pieces_in(28, 30) == [whole, kept(29, 29)]
  expect capture.pieces_in(11, 14) == [whole]
}

test "a range stops at the end of the stream" {
  capture = with_two_troubles()
  expect capture.pieces_in(38, each(1000, 1 << 56)) == [kept(38, 39)]
  expect capture.pieces_in(0, 40) == capture.pieces() and capture.pieces().size == 7
}

test "a range with no positions has no pieces, even inside a marker that hides flags" {
  (start, end) = each((5, 5), (6, 4), (40, 50), (15, 15), (20, 10), (1 << 56, 0))
  expect with_two_troubles().pieces_in(start, end).is_empty()
}

test "a range tells of a flag that was too heavy to keep" {
  capture = recorded(ten_items, 20, [flag_at(5, 3, weight: 1000)])
  expect capture.pieces_in(4, 9)
    == [kept(4, 4), elided(5, 5, flagged: 1, highest: 3), kept(6, 6), elided(7, 8)]
}

test "a range can be read between appends" {
  var capture = Capture<Int>.new(Limits { budget: 6, head: 2, tail: 2, before: 0, after: 0 })
  expect capture.pieces_in(1, 5).is_empty()

  grow_to(edit capture, 3)
  expect capture.pieces_in(1, 5) == [kept(1, 2)]

  grow_to(edit capture, 6)
  expect capture.pieces_in(1, 5) == [kept(1, 4)]

  grow_to(edit capture, 10)
  expect capture.pieces_in(1, 5) == [kept(1, 1), elided(2, 4)]
}

// Losses that hindsight would have avoided. They aren't bugs: room is made at each append, without
// knowing what's to come, and what's been left out never comes back. NOTES.md has their rules.

test "a heavy item can cost a lone window its farther items, and then not be kept either" {
  wide = Limits { budget: 12, head: 0, tail: 3, before: 3, after: 3 }
  capture = recorded(wide, 20, [flag_at(10, 1), Step { position: 11, weight: 9 }])
  expect capture.sketch() == "9 [9 10] 1 [12 13 14 15 16 17 18 19]"
}

test "a heavy window can cost the lower ones their place, and then not be held either" {
  var capture =
    recorded(two_windows, 31, [flag_at(10, 9), flag_at(20, 1), flag_at(30, 5, weight: 6)])
  expect capture.held_flags() == [Flag { position: 10, priority: 9 }]

  // The room that they leave goes to whatever comes next, even if that ranks below both.
  grow_to(edit capture, 50, [flag_at(40, 0)])
  expect capture.sketch() == "[0] 8 [9 10 11] 27 [39 40 41] 6 [48 49]"
}

// The largest numbers.

test "a window that never ends still leaves the head and the tail their shares" {
  endless = Limits { ..two_windows, after: 1 << 56 }
  expect recorded(endless, 50, [flag_at(10, 1)]).sketch() == "[0] 8 [9 10 11 12 13 14] 33 [48 49]"
}

test "the largest limits, weights and priorities overflow nothing" {
  most: Size = 1 << 56
  head: Size = each(0, most / 2)
  tail: Size = each(0, most / 2)
  var capture = Capture<Int>.new(Limits { budget: most, head, tail, before: tail, after: most })
  for weight in [most / 2, most, Int.max_value(), 1] {
    for priority in [Int.min_value(), Int.max_value()] { capture.append(0, weight, priority) }
  }

  expect capture.appended() == 8 and 0 < capture.kept_weight() <= most
  expect capture.held_flags().has(Flag { position: 1, priority: Int.max_value() })
}
