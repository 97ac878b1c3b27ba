// Draws a capture with its stretches in brackets and its markers as counts, as in "[0 1] 5 [7]".
fn Capture.sketch<T: Owned + Copy>(self) -> Text {
  @pieces()
    .map(piece => match piece {
      :kept(items) => "[{items.map(item => "{item.position}").join(" ")}]"
      :elided(marker) => "{marker.count}"
    })
    .join(" ")
}

fn with_weights(wanted: Limits, weights: [Weight]) -> Capture<Int> {
  var capture = Capture<Int>.new(wanted)
  for position, weight in weights { capture.append(position, weight) }
  capture
}

const ends_only = Limits { budget: 10, head: 4, tail: 6, before: 0, after: 0 }

test "a new capture is empty" {
  capture = Capture<Text>.new(ends_only)
  expect capture.pieces().is_empty() and capture.appended() == 0 and capture.kept_weight() == 0
}

test "limits that can't be kept are refused" {
  expect Capture<Int>.new(Limits { ..ends_only, budget: 9 }) fails :shares_exceed_budget
  expect Capture<Int>.new(Limits { ..ends_only, budget: 0 }) fails :no_budget
  expect Capture<Int>.new(Limits { ..ends_only, before: 7 }) fails :before_exceeds_tail
}

// Returns the text of the failure that these limits get, if they're refused.
fn refusal(budget: Size, head: Size, tail: Size, before: Size) -> Text? {
  _ = Capture<Int>.new(Limits { budget, head, tail, before, after: 0 }) catch e { return "{e}" }
  none
}

test "limits with several faults tell of the first" {
  expect refusal(0, 1, 1, before: 2) == "the budget has to be at least 1"
  expect refusal(5, 3, 3, before: 4) == "the head and the tail together exceed the budget"
  expect refusal(5, 2, 2, before: 3) == "the tail is too small to hold the items before a flag"
  expect refusal(5, 2, 3, before: 3) is none
}

test "a short stream is kept whole" {
  expect with_weights(ends_only, [2, 2, 2, 2, 2]).sketch() == "[0 1 2 3 4]"
}

test "a long stream keeps its head and its tail" {
  capture = with_weights(ends_only, List.filled(100, 2))
  expect capture.sketch() == "[0 1] 95 [97 98 99]"
  expect capture.appended() == 100 and capture.kept_weight() == 10
}

test "items come back with their values, positions and weights" {
  var capture = Capture<Text>.new(ends_only)
  for word in ["one", "two", "three"] { capture.append(word, word.size) }
  expect capture.pieces() == [
    :kept([Item { position: 0, value: "one", weight: 3 }]),
    :elided(Marker { position: 1, count: 1 }),
    :kept([Item { position: 2, value: "three", weight: 5 }]),
  ]
}

test "the head ends at the first item that it has no room left for" {
  expect with_weights(ends_only, [3, 2, 1, 6]).sketch() == "[0] 2 [3]"
}

test "an enormous item neither ends the head nor empties the tail" {
  huge = Int.max_value()
  expect with_weights(ends_only, [huge, 4, 3, huge, 3, huge]).sketch() == "1 [1 2] 1 [4] 1"
}

test "an item that's too heavy for the head can be in the tail, and is read in its place" {
  expect with_weights(ends_only, [1, 5, 1]).sketch() == "[0 1 2]"
}

// Items of weight 1 leave room here for two whole windows.
const two_windows = Limits { budget: 9, head: 1, tail: 2, before: 1, after: 1 }

// Appends items of weight 1. A flag is its position and its priority.
fn with_flags(wanted: Limits, count: Size, flags: [(Int, Int)]) -> Capture<Int> {
  var capture = Capture<Int>.new(wanted)
  for position in 0..count {
    capture.append(position, 1, flags.first_where(flag => flag.0 == position)?.1)
  }

  capture
}

test "a flag keeps the items around it" {
  capture = with_flags(two_windows, 50, [(10, 7)])
  expect capture.sketch() == "[0] 8 [9 10 11] 33 [45 46 47 48 49]"
  expect capture.held_flags() == [Flag { position: 10, priority: 7 }]
  expect capture.pieces()[2] is :kept(items) and items.map(item => item.priority) == [none, 7, none]
}

test "a window starts with the items before its flag, even those that the tail couldn't hold" {
  roomy = Limits { budget: 100, head: 0, tail: 4, before: 3, after: 0 }
  earlier = each(
    [1, 1, 1, 2],  // All three are in the tail, until the flag pushes them out.
    [1, 1, 2, 2],  // The first has already left it.
    [1, 1, 5, 2],  // The second was too heavy for it.
  )
  var capture = with_weights(roomy, earlier.map(weight => Weight(weight)))
  capture.append(4, 4, priority: 1)
  capture.append(5, 4)
  capture.append(6, 96)  // This pushes out every spare item, and then goes too.
  expect capture.sketch() == "1 [1 2 3 4 5] 1"
}

// An item of weight 3 or more is too heavy for the head and the tail here.
const small_ends = Limits { budget: 12, head: 1, tail: 2, before: 2, after: 0 }

test "items that are too heavy for the ends are read back until their room is needed" {
  expect with_weights(small_ends, [1, 3, 3, 3, 1, 1]).sketch() == "[0 1 2 3 4 5]"
  expect with_weights(small_ends, [1, 3, 3, 3, 1, 1, 1]).sketch() == "[0] 1 [2 3 4 5 6]"
}

test "the items that the next flag would reach cost no window, and the oldest goes first" {
  var capture = with_flags(small_ends, 20, [(10, Int.min_value()), (15, Int.min_value())])
  for position in 20..22 { capture.append(position, 3) }
  expect capture.sketch() == "[0] 7 [8 9 10] 2 [13 14 15] 2 [18 19] 1 [21]"
  expect capture.held_flags().size == 2
}

test "a window that's given up leaves the next flag what still fits" {
  var capture = with_flags(small_ends, 20, [(10, 5)])
  capture.append(20, 5)
  capture.append(21, 3, priority: 1)
  expect capture.held_flags() == [Flag { position: 10, priority: 5 }]

  capture.append(22, 1, priority: 9)
  expect capture.sketch() == "[0] 7 [8 9 10] 7 [18 19] 1 [21 22]"
}

test "windows that touch are joined" {
  expect with_flags(two_windows, 50, [(10, 1), (13, 1)]).sketch()
    == "[0] 8 [9 10 11 12 13 14] 33 [48 49]"
}

test "a window joins the head or the tail, and is charged nothing for their items" {
  capture = with_flags(two_windows, 50, [(0, 1), (48, 1)])
  expect capture.sketch() == "[0 1] 41 [43 44 45 46 47 48 49]" and capture.kept_weight() == 9
}

test "an item that windows share is charged once" {
  capture = with_flags(two_windows, 50, [(10, 1), (11, 1), (12, 1), (13, 1)])
  expect capture.held_flags().size == 4 and capture.kept_weight() == 9
}

test "the lowest priority is given up first, wherever it is" {
  expect with_flags(two_windows, 50, [(10, 1), (20, 3), (30, 2)]).sketch()
    == "[0] 18 [19 20 21] 7 [29 30 31] 16 [48 49]"
}

test "the newest is given up on a tie" {
  expect with_flags(two_windows, 50, [(10, 1), (20, 1), (30, 1)]).sketch()
    == "[0] 8 [9 10 11] 7 [19 20 21] 26 [48 49]"
}

test "a full capture gives up just enough windows for a heavy one" {
  five_windows = Limits { ..two_windows, budget: 18 }
  var capture = with_flags(five_windows, 60, [(10, 3), (20, 1), (30, 5), (40, 2), (50, 4)])
  expect capture.kept_weight() == 18

  capture.append(60, 4, priority: 9)
  for position in 61..70 { capture.append(position, 1) }
  expect capture.held_flags().map(flag => flag.priority) == [3, 5, 4, 9]
  expect capture.kept_weight() == 18
}

test "a shared item outlasts the first of its windows to go" {
  expect with_flags(two_windows, 50, [(10, 5), (12, 1), (30, 5)]).sketch()
    == "[0] 8 [9 10 11] 17 [29 30 31] 16 [48 49]"
}

test "a flood of warnings that touches an error doesn't take it along" {
  flags = List.filled_by(40, index => (10 + index, if index == 0 { 9 } else { 1 }))
  expect with_flags(two_windows, 50, flags).sketch() == "[0] 8 [9 10 11 12 13 14] 33 [48 49]"
}

test "an enormous flagged item is left out, but keeps its surroundings and costs no window" {
  var capture = with_flags(two_windows, 20, [(10, 1)])
  capture.append(20, Int.max_value(), priority: 9)
  for position in 21..30 { capture.append(position, 1) }
  expect capture.sketch() == "[0] 8 [9 10 11] 7 [19] 1 [21] 5 [27 28 29]"
}

test "flags on items that are never kept don't pile up" {
  var capture = Capture<Int>.new(two_windows)
  for position in 0..100 { capture.append(position, 1000, priority: 1) }
  expect capture.sketch() == "100" and capture.held_flags().size == 9
}

test "a window that doesn't fit by itself is trimmed toward its flag" {
  wide = Limits { budget: 9, head: 0, tail: 5, before: 5, after: 20 }
  expect with_flags(wide, 50, [(3, 1), (20, 2)]).sketch() == "18 [18 19 20 21] 23 [45 46 47 48 49]"
}

test "a lone window loses nothing until it's over budget, and then only its farthest item" {
  snug = Limits { budget: 8, head: 1, tail: 2, before: 2, after: 2 }
  expect with_flags(snug, 50, [(10, 1)]).sketch() == "[0] 7 [8 9 10 11 12] 35 [48 49]"
  expect with_flags(Limits { ..snug, budget: 7 }, 50, [(10, 1)]).sketch()
    == "[0] 7 [8 9 10 11] 36 [48 49]"
}

const demo_limits = Limits { budget: 4000, head: 200, tail: 400, before: 2, after: 2 }

test "an item that's too heavy for every share stays until its room is needed, flagged or not" {
  var capture = Capture<Int>.new(demo_limits)
  capture.append(0, 3508, priority: 2)
  expect capture.sketch() == "[0]"

  for position in 1..=10 { capture.append(position, 46) }
  expect capture.sketch() == "[0 1 2 3 4 5 6 7 8 9 10]" and capture.kept_weight() == 3968

  capture.append(11, 46)
  expect capture.sketch() == "1 [1 2 3 4 5 6 7 8 9 10 11]" and capture.kept_weight() == 506
  expect capture.held_flags() == [Flag { position: 0, priority: 2 }]
}

fn stretch(start: Int, end: Int) -> Text {
  "[{List<Text>.filled_by(end - start, at => "{start + at}").join(" ")}]"
}

test "items that have left the tail stay until their room is needed, and the oldest goes first" {
  expect with_weights(demo_limits, List.filled(60, 46)).sketch() == stretch(0, 60)

  capture = with_weights(demo_limits, List.filled(100, 46))
  expect capture.sketch() == "[0 1 2 3] 14 {stretch(18, 100)}" and capture.kept_weight() == 3956
}

const ten_items = Limits { budget: 10, head: 2, tail: 2, before: 1, after: 1 }

test "spare items on both sides of a window go, and the window stays" {
  expect with_flags(ten_items, 20, [(8, 5)]).sketch() == "[0 1] 5 [7 8 9] 5 [15 16 17 18 19]"
}

test "heavy spare items go first, starting with the newest" {
  var capture =
    with_weights(Limits { budget: 20, head: 8, tail: 8, before: 0, after: 0 }, [9, 9, 9])
  expect capture.sketch() == "[0 1] 1"

  for position in 3..5 { capture.append(position, 1) }
  expect capture.sketch() == "[0 1] 1 [3 4]" and capture.kept_weight() == 20

  capture.append(5, 1)
  expect capture.sketch() == "[0] 2 [3 4 5]" and capture.kept_weight() == 12
}

test "a heavy item that leaves the tail is spare even in a window, and goes in its turn" {
  var capture = Capture<Int>.new(Limits { budget: 12, head: 0, tail: 10, before: 0, after: 1 })
  capture.append(0, 3, priority: 1)
  capture.append(1, 4)
  capture.append(2, 4)
  expect capture.sketch() == "[0 1 2]"

  capture.append(3, 5)
  expect capture.sketch() == "[0] 1 [2 3]"

  capture.append(4, 1)
  expect capture.sketch() == "2 [2 3 4]" and capture.held_flags().size == 1
}

test "an enormous item costs no spare item its place" {
  var capture = with_flags(ten_items, 10, [])
  capture.append(10, 1000, priority: 3)
  expect capture.sketch() == "[0 1 2 3 4 5 6 7 8 9] 1"

  capture.append(11, 1)
  expect capture.sketch() == "[0 1] 1 [3 4 5 6 7 8 9] 1 [11]"
}

test "the items of a window that's given up go one at a time" {
  eight_items = Limits { budget: 8, head: 1, tail: 1, before: 1, after: 1 }
  var capture = with_flags(eight_items, 12, [(3, 1), (7, 1), (11, 5)])
  expect capture.held_flags().map(flag => flag.position) == [3, 11]
  expect capture.sketch() == "[0] 1 [2 3 4] 2 [7 8] 1 [10 11]"

  for position in 12..14 { capture.append(position, 1) }
  expect capture.sketch() == "[0] 1 [2 3 4] 5 [10 11 12 13]"
}

test "a window that's given up because there are too many leaves its items" {
  var capture = with_flags(two_windows, 6, [(2, 1)])
  for position in 6..15 { capture.append(position, 1000, priority: 2) }
  expect capture.held_flags().all(flag => flag.priority == 2)
  expect capture.sketch() == "[0 1 2 3 4 5] 9"
}

test "a window is given up in its turn, even if that frees nothing" {
  var capture = with_flags(Limits { budget: 7, head: 2, tail: 2, before: 0, after: 0 }, 4, [(0, 1)])
  capture.append(4, 2, priority: 5)
  capture.append(5, 1)
  expect capture.sketch() == "[0 1 2 3 4 5]"
  expect capture.held_flags().map(flag => flag.position) == [0, 4]

  capture.append(6, 2, priority: 3)
  for position in 7..9 { capture.append(position, 1) }
  expect capture.sketch() == "[0 1] 2 [4] 2 [7 8]"
  expect capture.held_flags() == [Flag { position: 4, priority: 5 }]
}

fn Capture.markers<T: Owned + Copy>(self) -> List<Marker> {
  @pieces().filter_map(piece => if piece is :elided(gap) { gap } else { none })
}

fn marker(first: Size, last: Size, flagged: Size = 0, highest: Int? = none) -> Marker {
  Marker { position: first, count: last - first + 1, flagged, highest_priority: highest }
}

const twelve_items = Limits { ..ten_items, budget: 12 }

test "a marker counts the flags whose windows were given up" {
  capture = with_flags(twelve_items, 40, [(5, 2), (10, 2), (15, 2), (20, 2), (30, 2)])
  expect capture.held_flags().map(flag => flag.position) == [5, 10]
  expect capture.markers() == [marker(2, 3), marker(7, 8), marker(12, 35, flagged: 3, highest: 2)]
}

test "gaps that join add up their flags and take the higher priority, even below 0" {
  three_items = Limits { budget: 3, head: 1, tail: 1, before: 0, after: 0 }
  flags = [(2, -3), (4, -1), (6, -2), (9, 0)]
  apart = with_flags(three_items, 8, flags)
  expect apart.sketch() == "[0] 3 [4] 2 [7]"
  expect apart.markers()
    == [marker(1, 3, flagged: 1, highest: -3), marker(5, 6, flagged: 1, highest: -2)]

  joined = with_flags(three_items, 12, flags)
  expect joined.sketch() == "[0] 8 [9] 1 [11]"
  expect joined.markers() == [marker(1, 8, flagged: 3, highest: -1), marker(10, 10)]
}

test "if the windows have no share, a flag is held but its items aren't kept" {
  capture = with_flags(Limits { budget: 10, head: 5, tail: 5, before: 1, after: 1 }, 30, [(10, 9)])
  expect capture.sketch() == "[0 1 2 3 4] 20 [25 26 27 28 29]"
  expect capture.markers() == [marker(5, 24, flagged: 1, highest: 9)]
  expect capture.held_flags() == [Flag { position: 10, priority: 9 }]
}

// A flag is its position, its priority and its kind. An item weighs 1, unless `weights` has its
// position.
fn with_kinds(
  wanted: Limits,
  count: Size,
  flags: [(Int, Int?, Int)],
  weights: Map<Int, Int> = Map(),
) -> Capture<Int> {
  var capture = Capture<Int>.new(wanted)
  for position in 0..count {
    flag = flags.first_where(each => each.0 == position)
    capture.append(position, weights.get(position) else 1, flag?.1, flag?.2)
  }

  capture
}

test "repeats are counted, and leave the room to a flag of another kind" {
  capture =
    with_kinds(twelve_items, 40, [(5, 2, 7), (10, 2, 7), (15, 2, 7), (20, 2, 7), (30, 2, 8)])
  expect capture.sketch() == "[0 1] 2 [4 5 6] 22 [29 30 31] 4 [36 37 38 39]"
  expect capture.held_flags() == [
    Flag { position: 5, priority: 2, kind: 7, repeats: 3, latest_repeat: 20 },
    Flag { position: 30, priority: 2, kind: 8 },
  ]
  expect capture.markers() == [marker(2, 3), marker(7, 28, flagged: 3, highest: 2), marker(32, 35)]
}

test "a higher priority of the same kind opens its own window, and gets the later repeats" {
  capture =
    with_kinds(twelve_items, 40, [(5, 1, 7), (10, 1, 7), (15, 3, 7), (20, 1, 7), (25, 3, 7)])
  expect capture.sketch() == "[0 1] 2 [4 5 6] 7 [14 15 16] 19 [36 37 38 39]"
  expect capture.held_flags() == [
    Flag { position: 5, priority: 1, kind: 7, repeats: 1, latest_repeat: 10 },
    Flag { position: 15, priority: 3, kind: 7, repeats: 2, latest_repeat: 25 },
  ]
  expect capture.markers()
    == [marker(2, 3), marker(7, 13, flagged: 1, highest: 1), marker(17, 35, flagged: 2, highest: 3)]
}

test "a repeat lengthens no window but keeps its priority, and a kind alone flags nothing" {
  two_after = Limits { budget: 10, head: 1, tail: 1, before: 0, after: 2 }
  capture = with_kinds(two_after, 20, [(3, none, 7), (5, 2, 7), (7, 2, 7), (19, 2, 7)])
  expect capture.sketch() == "[0] 4 [5 6 7] 6 [14 15 16 17 18 19]"
  expect capture.held_flags()
    == [Flag { position: 5, priority: 2, kind: 7, repeats: 2, latest_repeat: 19 }]
  expect capture.markers() == [marker(1, 4), marker(8, 13)]
  expect capture.pieces()[2] is :kept(window) and window.last()?.priority == 2
  expect capture.pieces()[4] is :kept(finish) and finish.last()?.priority == 2
}

test "a count goes with its window, and then the kind starts afresh" {
  six_items = Limits { budget: 6, head: 1, tail: 1, before: 0, after: 0 }
  flags: List<(Int, Int?, Int)> = [(2, 1, 7), (4, 1, 7), (6, 2, 8), (9, 1, 7)]
  weights = Map.of_pairs([(2, 3), (6, 2)])
  counted = with_kinds(six_items, 6, flags, weights)
  expect counted.sketch() == "[0] 1 [2] 1 [4 5]"
  expect counted.held_flags()
    == [Flag { position: 2, priority: 1, kind: 7, repeats: 1, latest_repeat: 4 }]
  expect counted.markers() == [marker(1, 1), marker(3, 3)]

  other = Flag { position: 6, priority: 2, kind: 8 }
  expect with_kinds(six_items, 8, flags, weights).held_flags() == [other]

  afresh = with_kinds(six_items, 12, flags, weights)
  expect afresh.sketch() == "[0] 5 [6] 2 [9 10 11]"
  expect afresh.held_flags() == [other, Flag { position: 9, priority: 1, kind: 7 }]
  expect afresh.markers() == [marker(1, 5, flagged: 2, highest: 1), marker(7, 8)]
}

test "a flag that's too heavy to keep is in a marker, and a lower light one gets a window" {
  capture = with_kinds(ten_items, 20, [(5, 3, 7), (10, -1, 7)], Map.of_pairs([(5, 1000)]))
  expect capture.sketch() == "[0 1] 2 [4] 1 [6] 2 [9 10 11] 5 [17 18 19]"
  expect capture.held_flags()
    == [Flag { position: 5, priority: 3, kind: 7 }, Flag { position: 10, priority: -1, kind: 7 }]
  expect capture.markers()
    == [marker(2, 3), marker(5, 5, flagged: 1, highest: 3), marker(7, 8), marker(12, 16)]
}

test "heavy flags and light ones of one kind are counted apart" {
  flags: List<(Int, Int?, Int)> = [(5, 9, 1), (15, 9, 1), (20, 9, 1), (25, 9, 1)]
  capture = with_kinds(ten_items, 40, flags, Map.of_pairs([(5, 7), (20, 7)]))
  expect capture.sketch() == "[0 1] 2 [4] 1 [6] 7 [14 15 16] 20 [37 38 39]"
  expect capture.held_flags() == [
    Flag { position: 5, priority: 9, kind: 1, repeats: 1, latest_repeat: 20 },
    Flag { position: 15, priority: 9, kind: 1, repeats: 1, latest_repeat: 25 },
  ]
}

test "a flag that weighs just the windows' share is light" {
  capture = with_kinds(ten_items, 40, [(5, 9, 1), (15, 9, 1), (25, 9, 1)], Map.of_pairs([(5, 6)]))
  expect capture.sketch() == "[0 1] 3 [5] 32 [38 39]"
  expect capture.held_flags()
    == [Flag { position: 5, priority: 9, kind: 1, repeats: 2, latest_repeat: 25 }]
}

test "a flag is heavy even in the head or the tail, and repeats no light one" {
  wide_ends = Limits { budget: 12, head: 5, tail: 5, before: 0, after: 0 }
  heavy_at = each(0, 9)
  capture = with_kinds(wide_ends, 10, [(0, 1, 7), (9, 1, 7)], Map.of_pairs([(heavy_at, 3)]))
  expect capture.sketch() == stretch(0, 10)
  expect capture.held_flags()
    == [Flag { position: 0, priority: 1, kind: 7 }, Flag { position: 9, priority: 1, kind: 7 }]
}

test "a heavy flag's window can go, and its kind's light flag still gets the repeats" {
  flags: List<(Int, Int?, Int)> = [(10, 5, 7), (20, 1, 7), (30, 3, 8), (40, 5, 7)]
  weights = Map.of_pairs([(20, 1000)])
  expect with_kinds(two_windows, 25, flags, weights).held_flags().size == 2
  expect with_kinds(two_windows, 50, flags, weights).held_flags() == [
    Flag { position: 10, priority: 5, kind: 7, repeats: 1, latest_repeat: 40 },
    Flag { position: 30, priority: 3, kind: 8 },
  ]
}

test "a heavy flag's surroundings can cost a later light flag its window" {
  eight_items = Limits { ..ten_items, budget: 8 }
  capture = with_kinds(eight_items, 30, [(5, 9, 1), (15, 9, 1)], Map.of_pairs([(5, 7)]))
  expect capture.sketch() == "[0 1] 2 [4] 1 [6] 19 [26 27 28 29]"
  expect capture.held_flags() == [Flag { position: 5, priority: 9, kind: 1 }]
  expect capture.markers()
    == [marker(2, 3), marker(5, 5, flagged: 1, highest: 9), marker(7, 25, flagged: 1, highest: 9)]
}

test "a kind isn't forgotten when just its lower window is given up" {
  capture = with_kinds(two_windows, 50, [(10, 1, 7), (20, 3, 7), (30, 2, 8), (40, 3, 7)])
  expect capture.held_flags().map(flag => (flag.position, flag.repeats)) == [(20, 1), (30, 0)]
}

test "a repeat gets no window even if its own append gives up the one that it was counted on" {
  flags: List<(Int, Int?, Int)> = [(10, 5, 1), (20, 5, 2), (30, 1, 7), (31, 1, 7)]
  expect with_kinds(two_windows, 31, flags).held_flags().last()?.position == 30
  expect with_kinds(two_windows, 32, flags).held_flags().last()?.position == 20
  expect with_kinds(two_windows, 50, flags).markers().last()
    == marker(22, 47, flagged: 2, highest: 1)
}

// The stretch from `first` to `last`, of items that weigh 1. One of them may have priority 2.
fn kept(first: Size, last: Size, flagged_at: Int? = none) -> Piece<Int> {
  :kept(List.filled_by(last - first + 1, at => {
    position = first + at
    priority = if position == flagged_at { 2 } else { none }
    Item { position, value: position, weight: 1, priority }
  }))
}

fn elided(first: Size, last: Size, flagged: Size = 0, highest: Int? = none) -> Piece<Int> {
  :elided(marker(first, last, flagged, highest))
}

// It keeps 0 to 1, 4 to 6, 29 to 31 and 36 to 39.
fn forty_items() -> Capture<Int> {
  with_kinds(twelve_items, 40, [(5, 2, 7), (10, 2, 7), (15, 2, 7), (20, 2, 7), (30, 2, 8)])
}

test "a range cuts the stretches at its edges" {
  capture = forty_items()
  expect capture.pieces_in(5, 31) == [
    kept(5, 6, flagged_at: 5),
    elided(7, 28, flagged: 3, highest: 2),
    kept(29, 30, flagged_at: 30),
  ]
  expect capture.pieces_in(7, 29) == [elided(7, 28, flagged: 3, highest: 2)]
  expect capture.pieces_in(30, 31) == [kept(30, 30, flagged_at: 30)]
}

test "a range cuts a marker that hides no flag" {
  capture = forty_items()
  expect capture.pieces_in(3, 34) == [
    elided(3, 3),
    kept(4, 6, flagged_at: 5),
    elided(7, 28, flagged: 3, highest: 2),
    kept(29, 31, flagged_at: 30),
    elided(32, 33),
  ]
  expect capture.pieces_in(33, 35) == [elided(33, 34)]
}

test "a marker that hides flags comes back whole, so that its figures stay true" {
  capture = forty_items()
  whole = elided(7, 28, flagged: 3, highest: 2)
  expect capture.pieces_in(6, 12) == [kept(6, 6), whole]
  expect capture.pieces_in(28, 30) == [whole, kept(29, 29)]
  expect capture.pieces_in(11, 14) == [whole]
}

test "a range stops at the end of the stream" {
  capture = forty_items()
  expect capture.pieces_in(38, each(1000, 1 << 56)) == [kept(38, 39)]
  expect capture.pieces_in(0, 40) == capture.pieces() and capture.pieces().size == 7
}

test "a range with no positions has no pieces, even inside a marker that hides flags" {
  (start, end) = each((5, 5), (6, 4), (40, 50), (15, 15), (20, 10), (1 << 56, 0))
  expect forty_items().pieces_in(start, end).is_empty()
}

test "a range tells of a flag that was too heavy to keep" {
  var capture = with_flags(ten_items, 5, [])
  capture.append(5, 1000, priority: 3)
  for position in 6..20 { capture.append(position, 1) }
  expect capture.pieces_in(4, 9)
    == [kept(4, 4), elided(5, 5, flagged: 1, highest: 3), kept(6, 6), elided(7, 8)]
}

test "a range can be read between appends" {
  var capture = Capture<Int>.new(Limits { budget: 6, head: 2, tail: 2, before: 0, after: 0 })
  expect capture.pieces_in(1, 5).is_empty()

  for position in 0..3 { capture.append(position, 1) }
  expect capture.pieces_in(1, 5) == [kept(1, 2)]

  for position in 3..6 { capture.append(position, 1) }
  expect capture.pieces_in(1, 5) == [kept(1, 4)]

  for position in 6..10 { capture.append(position, 1) }
  expect capture.pieces_in(1, 5) == [kept(1, 1), elided(2, 4)]
}

// Room is made one append at a time, and nothing comes back. The owner has accepted these.

test "a heavy item can cost a lone window its farther items, and then not be kept either" {
  var capture =
    with_flags(Limits { budget: 12, head: 0, tail: 3, before: 3, after: 3 }, 11, [(10, 1)])
  capture.append(11, 9)
  for position in 12..20 { capture.append(position, 1) }
  expect capture.sketch() == "9 [9 10] 1 [12 13 14 15 16 17 18 19]"
}

test "a heavy window can cost the lower ones their place, and then not be held either" {
  var capture = with_flags(two_windows, 30, [(10, 9), (20, 1)])
  capture.append(30, 6, priority: 5)
  expect capture.held_flags() == [Flag { position: 10, priority: 9 }]

  // The room that they leave goes to whatever comes next, even if that ranks below both.
  for position in 31..50 {
    capture.append(position, 1, if position == 40 { 0 } else { none })
  }

  expect capture.sketch() == "[0] 8 [9 10 11] 27 [39 40 41] 6 [48 49]"
}

test "a window that never ends still leaves the head and the tail their shares" {
  endless = Limits { ..two_windows, after: 1 << 56 }
  expect with_flags(endless, 50, [(10, 1)]).sketch() == "[0] 8 [9 10 11 12 13 14] 33 [48 49]"
}

test "the largest limits, weights and priorities overflow nothing" {
  most: Size = 1 << 56
  head: Size = each(0, most / 2)
  tail: Size = each(0, most / 2)
  var capture = Capture<Int>.new(Limits { budget: most, head, tail, before: tail, after: most })
  for weight in [most / 2, most, Int.max_value(), 1] {
    for priority in [Int.min_value(), Int.max_value()] { capture.append(0, weight, priority) }
  }

  expect capture.appended() == 8 and 0 < capture.kept_weight() <= most
  expect capture.held_flags().has(Flag { position: 1, priority: Int.max_value() })
}
