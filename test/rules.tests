// Checks single rules on generated streams. These tests don't use the model, which could share a
// wrong rule with the package.
import capture { Capture, Flag, Item }
import ./helpers { Few, Small, SmallWeight, items_of, kept_by, limits_with, weight_of }

test "with just enough room for all of its windows, a stream loses none of their items" (
  head: Small,
  tail: Small,
  before: Small,
  after: Small,
  steps: List<(SmallWeight, Int?)>,
) {
  reach = min(before, tail)
  stream = List.filled_by(steps.size, at => Item {
    position: at,
    value: at,
    weight: steps[at].0,
    priority: steps[at].1,
  })

  flagged = stream.filter(item => item.priority is not none)
  wanted =
    stream.filter(item => flagged.any(flag => -reach <= item.position - flag.position <= after))

  var real = Capture<Int>.new(limits_with(head, tail, weight_of(wanted), before, after))
  for item in stream { real.append(item.value, item.weight, item.priority) }

  pieces = real.pieces()
  expect real.held_flags().size == flagged.size
  for item in wanted {
    expect pieces.any(piece => piece is :kept(items) and items.has(item))
  }
}

// Its budgets are large, so that a stream goes on for a while before it's full.
test "an append leaves nothing out if its item fits beside what's kept" (
  head: Small,
  tail: Small,
  share: Small,
  before: Small,
  after: Small,
  steps: List<(SmallWeight, Int?)>,
) {
  limits = limits_with(head, tail, share * 5, before, after)
  var real = Capture<Int>.new(limits)
  for position, (weight, priority) in steps {
    offered = kept_by(real) + [Item { position, value: position, weight, priority }]
    real.append(position, weight, priority)
    if weight_of(offered) <= limits.budget { expect kept_by(real) == offered }
  }
}

test "a capture keeps the same items and windows as if its repeats hadn't been flagged" (
  head: Small,
  tail: Small,
  share: Small,
  before: Small,
  after: Small,
  steps: List<(SmallWeight, Few?, Few?)>,
) {
  limits = limits_with(head, tail, share * 3, before, after)
  var real = Capture<Int>.new(limits), unrepeated = Capture<Int>.new(limits)
  heaviest_light = limits.budget - limits.head - limits.tail
  for position, (weight, priority, kind) in steps {
    is_repeat = priority is some(level)
      and kind is not none
      and real.held_flags().any(
        held => held.kind == kind
          and held.priority >= level
          and (steps[held.position].0 > heaviest_light) == (weight > heaviest_light)
      )
    real.append(position, weight, priority, kind)
    unrepeated.append(position, weight, if is_repeat { none } else { priority })

    expect kept_by(real).map(item => item.position)
      == kept_by(unrepeated).map(item => item.position)
    expect real.held_flags().map(flag => Flag { position: flag.position, priority: flag.priority })
      == unrepeated.held_flags()
  }
}

// Its windows have no reach, so one that fits alone has nothing to compete with.
test "a log's only trouble is shown as soon as one of its items fits" (
  head: Small,
  tail: Small,
  extra: Small,
  steps: List<(SmallWeight, Bool)>,
) {
  share = extra + 2
  var real = Capture<Int>.new(limits_with(head, tail, share, before: 0, after: 0))
  for position, (weight, is_flagged) in steps {
    real.append(position, weight, if is_flagged { 9 } else { none }, kind: 1)
  }

  // These push out every spare item.
  for position in 0..head + tail + share { real.append(position, 1) }
  if steps.find_where(((weight, is_flagged)) => is_flagged and weight <= share) is some(first) {
    expect kept_by(real).any(item => item.position == first)
  }
}

// Of its two captures, one has a range read after each append, and the other is left alone.
test "a range has a full read's items, tells of each flag that it lacks, and changes nothing" (
  head: Small,
  tail: Small,
  share: Small,
  steps: List<(SmallWeight, Few?, Small, Small)>,
) {
  limits = limits_with(head, tail, share * 3, before: 1, after: 1)
  var real = Capture<Int>.new(limits), unread = Capture<Int>.new(limits)
  for position, (weight, priority, start, half_end) in steps {
    real.append(position, weight, priority)
    unread.append(position, weight, priority)

    end = half_end * 2
    range = real.pieces_in(start, end)
    expect items_of(range) == kept_by(real).filter(item => start <= item.position < end)
    expect real.pieces_in(0, real.appended()) == real.pieces()
    for at in start..min(end, real.appended()) {
      level = steps[at].1 else continue
      expect range.any(piece => match piece {
        :kept(items) => items.any(item => item.position == at and item.priority == level)
        :elided(marker) => 0 <= at - marker.position < marker.count
          and marker.highest_priority is some(highest)
          and highest >= level
      })
    }
  }

  expect real.pieces() == unread.pieces() and real.held_flags() == unread.held_flags()
}
