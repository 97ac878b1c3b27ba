// Compares the package with a slow model that's written from SPEC.md and README.md. The model
// remembers the whole stream, and works out afresh after each item what has a reason to stay.
import capture { Capture, Flag, Item, Limits, Marker, Piece }
import random
import ./helpers { Few, Small, SmallWeight, kept_by, limits_with, weight_of }

type Model {
  limits: Limits,
  is_frugal: Bool = false,  // Whether it keeps no spare item that a window couldn't take in.
  stream: List<Item<Int>> = [],
  kept: List<Item<Int>> = [],
  flags: List<Flag> = [],
}

// The first of the items that fit in a share together, passing over any that wouldn't fit alone.
fn filling(share: Int, items: [Item<Int>]) -> List<Item<Int>> {
  var taken = List<Item<Int>>()
  for item in items.filter(item => item.weight <= share) {
    if weight_of(taken) + item.weight > share { break }
    taken.push(item)
  }

  taken
}

fn Model.ends(self) -> List<Item<Int>> {
  head = filling(@limits.head, @stream)
  head + filling(@limits.tail, @stream.filter(item => not head.has(item)).reversed())
}

fn Model.is_heavy(self, item: Item<Int>) -> Bool {
  item.weight > @limits.budget - @limits.head - @limits.tail
}

fn Model.is_in_window(self, item: Item<Int>) -> Bool {
  not @is_heavy(item)
    and @flags.any(flag => -@limits.before <= item.position - flag.position <= @limits.after)
}

fn Model.could_join_window(self, item: Item<Int>) -> Bool {
  not @is_heavy(item) and @stream.last_items(@limits.before).has(item)
}

fn Model.raise(edit self, flag: Flag) {
  same_kind = @flags.filter(
    held => held.kind is not none
      and held.kind == flag.kind
      and @is_heavy(@stream[held.position]) == @is_heavy(@stream[flag.position])
  )

  if not same_kind.any(held => held.priority >= flag.priority) { return @flags.push(flag) }

  highest = same_kind.max_by(held => held.priority)
  for edit held in @flags {
    if highest == held {
      held.repeats += 1
      held.latest_repeat = flag.position
    }
  }
}

fn Model.append(edit self, item: Item<Int>, kind: Int?) {
  @stream.push(item)
  @kept.push(item)
  if item.priority is some(priority) { @raise(Flag { position: item.position, priority, kind }) }

  ends = @ends()
  loop {
    if @is_frugal {
      @kept =
        @kept.filter(each => ends.has(each) or @is_in_window(each) or @could_join_window(each))
    }

    if weight_of(@kept) <= @limits.budget and @flags.size <= @limits.budget { return }

    spare = @kept.filter(each => not ends.has(each) and not @is_in_window(each))
    if weight_of(@kept) > @limits.budget and not spare.is_empty() {
      first_to_go = spare.last_where(each => @is_heavy(each)) else spare[0]
      @kept.retain(each => each != first_to_go)
    } else if @flags.size > 1 {
      @flags.remove(@flags.find_min_by(flag => (flag.priority, -flag.position)) else panic("none"))
    } else {
      center = @flags[0].position
      farthest = @kept
        .filter(each => not ends.has(each))
        .max_by(each => ((each.position - center).abs(), each.position))
      @kept.retain(each => farthest != each)
    }
  }
}

fn Model.piece_for(self, run: [Item<Int>]) -> Piece<Int> {
  if @kept.has(run[0]) { return :kept(copy run) }

  priorities = run.filter_map(item => item.priority)
  :elided(Marker {
    position: run[0].position,
    count: run.size,
    flagged: priorities.size,
    highest_priority: priorities.max(),
  })
}

fn Model.pieces(self) -> List<Piece<Int>> {
  @stream.chunks_by(item => @kept.has(item)).map(run => @piece_for(run))
}

fn Model.pieces_in(self, start: Size, end: Size) -> List<Piece<Int>> {
  @stream.chunks_by(item => @kept.has(item)).filter_map(run => {
    inside = run.filter(item => start <= item.position < end)
    if inside.is_empty() { return none }

    hides_flags = run.any(item => item.priority is not none and not @kept.has(item))
    if hides_flags { @piece_for(run) } else { @piece_for(inside) }
  })
}

fn expect_agreement(limits: Limits, steps: [(Int, Int?, Int?)]) {
  var real = Capture<Int>.new(limits), model = Model { limits }
  var frugal = Model { limits, is_frugal: true }
  for position, (weight, priority, kind) in steps {
    real.append(position * 7, weight, priority, kind)
    model.append(Item { position, value: position * 7, weight, priority }, kind)

    expect real.pieces() == model.pieces()
    expect real.held_flags() == model.flags
    expect real.kept_weight() == weight_of(model.kept) and real.kept_weight() <= limits.budget
    expect real.appended() == position + 1

    // Spare items never cost the head, the tail or a window anything.
    frugal.append(model.stream[position], kind)
    kept = kept_by(real)
    expect real.held_flags() == frugal.flags and frugal.kept.all(item => kept.has(item))
  }
}

test "it agrees with the model on short streams" (
  head: Small,
  tail: Small,
  share: Small,
  before: Small,
  after: Small,
  steps: List<(SmallWeight, Int?)>,
) {
  expect_agreement(
    limits_with(head, tail, share, before, after),
    steps.map(((weight, priority)) => (Int(weight), priority, none)),
  )
}

test "it agrees with the model on short streams with kinds" (
  head: Small,
  tail: Small,
  share: Small,
  before: Small,
  after: Small,
  steps: List<(SmallWeight, Few?, Few?)>,
) {
  expect_agreement(
    limits_with(head, tail, share, before, after),
    steps.map(((weight, priority, kind)) => (weight, priority, kind)),
  )
}

test "it agrees with the model on every range" {
  var rng = random.new(each(0..100))
  limits = limits_with(rng.below(5), rng.below(5), rng.below(16), rng.below(3), rng.below(3))
  var real = Capture<Int>.new(limits), model = Model { limits }
  for position in 0..rng.below(30) {
    weight = 1 + rng.below(if rng.below(8) == 0 { 30 } else { 2 })
    priority = if rng.below(4) == 0 { rng.below(4) - 1 } else { none }
    kind = rng.below(4)
    real.append(position * 7, weight, priority, kind)
    model.append(Item { position, value: position * 7, weight, priority }, kind)
  }

  for start in 0..=real.appended() + 1 {
    for end in 0..=real.appended() + 1 {
      expect real.pieces_in(start, end) == model.pieces_in(start, end)
    }
  }
}

// Generated lists are short and busy, so these have quiet spells, many ties and a few huge items.
fn expect_long_agreement(seed: Int, kinds: Size) {
  var rng = random.new(seed)
  limits = limits_with(rng.below(12), rng.below(16), rng.below(50), rng.below(5), rng.below(5))
  flag_rarity = 1 + rng.below(12)
  heaviest = 1 + rng.below(5)

  var steps = List<(Int, Int?, Int?)>()
  for _ in 0..100 {
    weight = 1 + rng.below(if rng.below(15) == 0 { 60 } else { heaviest })
    priority = if rng.below(flag_rarity) == 0 { rng.below(4) - 1 } else { none }
    kind = if kinds > 0 and rng.below(8) > 0 { rng.below(kinds) } else { none }
    steps.push((weight, priority, kind))
  }

  expect_agreement(limits, steps)
}

test "it agrees with the model on long streams" { expect_long_agreement(each(0..150), kinds: 0) }

test "it agrees with the model on long streams with kinds" {
  expect_long_agreement(each(0..75), kinds: each(3, 12))
}
