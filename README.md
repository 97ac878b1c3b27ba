# capture
A bounded record of an endless stream, such as a build log or an instrument's trace. It keeps the
beginning, the end and the surroundings of flagged items, all under their original positions. It
keeps other items while there's room, and counts what it leaves out. Trouble that repeats is shown
once, with how often it came.

Add it to a project with `stet add PATH/TO/THIS/FOLDER logs/capture`.

```stet
import logs/capture { Capture, Limits }

fn main() {
  var log = Capture<Text>.new(Limits { budget: 100, head: 14, tail: 20, before: 1, after: 1 })
  for step in 0..1000 {
    has_failed = step is 500 | 600 | 700
    line = if has_failed { "disk full" } else { "step {step}" }

    // An item has to weigh at least 1, so count a line's ending, in case the line is blank.
    log.append(line, weight: line.size + 1, priority: if has_failed { 9 } else { none }, kind: 28)
  }

  for piece in log.pieces() {
    match piece {
      :kept(items) => for item in items { Console.print("{item.position}: {item.value}") }
      :elided(marker) => Console.print("... {marker.count} left out, {marker.flagged} flagged")
    }
  }

  for flag in log.held_flags() { Console.print("{flag.position} has {flag.repeats} repeats") }
}
```
```text
0: step 0
1: step 1
... 497 left out, 0 flagged
499: step 499
500: disk full
501: step 501
... 492 left out, 2 flagged
994: step 994
995: step 995
996: step 996
997: step 997
998: step 998
999: step 999
500 has 2 repeats
```

To read just a part, such as one step of a build, give a start and an end. With
`for piece in log.pieces_in(490, 501)`, the loop above prints:
```text
... 9 left out, 0 flagged
499: step 499
500: disk full
```

**A marker that hides flags is never cut,** because a capture doesn't remember where in a gap they
were. If a range has any part of such a marker, you get all of it, as in a full read. So
`log.pieces_in(501, 650)` gives item 501, and then the marker for 502 to 993 with its 2 flags. Two
neighboring ranges can both have that marker, so check its position before you add up their counts.

demo/main.stet shortens a log on standard input, and flags its errors and warnings:

```sh
stet build demo/main.stet -o tmp/shorten
seq 100000 | sed 's/^5.00$/error: retry & refused/' | tmp/shorten
```
Among its lines are these:
```text
> 5000: error: retry 5000 refused (9 more, the last at line 5900)
  5001: 5001
  5002: 5002
... 94,373 lines left out (9 flagged, worst: error)
```

It flags a line for the whole word `error`, or else `warning`, in any mix of capitals and small
letters. A word is whole if no letter from A to Z, capital or small, comes directly before or after
it. That's only a guess: it misses `ValueError: x`, and wrongly flags `cc -Wno-error`.

An unflagged line of more than 199 bytes becomes its first 98 bytes, `...` and its last 98, even if
there's room for it. Bytes are counted as they're printed, and a character that a cut would split is
dropped whole. A flag is judged on the whole line, and a flagged line is never shortened.

It takes two flagged lines to be of one kind if they're the same once the digits 0 to 9 are removed.
That lumps together retries, times and line numbers, but also troubles that only a number tells
apart: `error 404` and `error 500`, or `error: sda1 failed` and `error: sda2 failed`. Lines that
differ by a name or by the letters of a hexadecimal id stay apart. The kind is a 64-bit hash, so
lines that were crafted to collide would be lumped together too.

## Calls
| Call | What it does |
|-|-|
| `Capture<T>.new(limits)` | Makes an empty capture of any type of value. Fails with `BadLimits` if the budget is 0, `head + tail` exceeds it, or `before` exceeds `tail`. |
| `append(value, weight, priority, kind)` | Adds the next item. The weight is 1 or more, in a unit of your choice. A priority, which is any Int, flags the item. Leave it out for an ordinary one. A flag may also have a kind, which is any Int, such as an error code. A kind with no priority is ignored. |
| `pieces()` | Returns a copy of the kept stretches and the markers, in order. An item has its `position` (from 0), `value`, `weight` and `priority`. A marker has its `position` and `count`, how many of its items were `flagged`, and their `highest_priority`, if there are any. You can go on appending. |
| `pieces_in(start, end)` | The same, from `start` up to but not including `end`, under the stream's own positions. A piece that crosses an edge is cut there, unless it's a marker that hides flags. The start and the end are from 0 to 2^56, and any other number panics. An end past the stream's means the stream's, and a range with none of its positions has no pieces. Apart from a quick search, it takes time in step with what it returns, however much lies outside it. |
| `held_flags()` | Returns each flag whose window hasn't been given up, with its `position`, `priority` and `kind`, the number of `repeats` that were counted on it, and the position of the `latest_repeat`, if there is one. |
| `appended()`, `kept_weight()` | The number of items so far, and the weight of those that are kept. |

## What's kept
`budget`, `head` and `tail` are weights. `before` and `after` are numbers of items.

- **The head** is the first items that fit in `head`, and **the tail** is the latest of the others
  that fit in `tail`. Flags never take room from either.
- **A window** is a flagged item, with `before` items before it and `after` items after it. Windows
  that touch are read as one stretch, and an item that they share is charged once.
- **A repeat** is a flag that comes while a window is held whose flag has the same kind, and the
  same or a higher priority. It has no window, and is counted on the held flag of its kind with the
  highest priority. Its item is kept or left out as an unflagged one would be, and keeps its
  priority. A flag with no kind is never a repeat. A count goes with its window, and once no window
  of a kind is held, that kind's next flag opens one afresh.
- **A flag is heavy** if its item outweighs the windows' share, wherever that item is kept, and
  light otherwise. A heavy flag and a light one are never repeats of each other: the rules about
  repeats treat them as different kinds. A held flag still tells the kind that you gave it.
- **A spare item** is one that's still kept, though the head, the tail and the held windows don't
  hold it. It's charged and read back like any other, and stays until its room is needed. A new
  window takes in the spare items that it reaches. A full capture may have none, so make `tail`
  large enough for `before` of your usual items.
- **An item that's too heavy** for a part's whole share is passed over by that part, and disturbs
  nothing there. The windows' share is `budget - head - tail`. If no part takes the item, it's spare,
  and if it was flagged, its surroundings are still kept.
- **Over budget,** spare items go one at a time, until the rest fits. First go those that are
  heavier than the windows' share, the newest first, flagged or not. Then go the others, the oldest
  first.
- **When no spare item is left,** a window is given up: the lowest priority first, and the newest on
  a tie. Its items that nothing else holds become spare, and go as above. The last window is trimmed
  instead, starting with the items farthest from its flag.

**Shorten long items before you append them,** as the demo does, since the package never alters a
value. A long item in a window can make all of that window go, and a short error with it, and the
room that's freed then goes to ordinary items. A last item that's too heavy for the tail is only
spare, unless the head or a window takes it, so a flood of flags can cost you that too.

Memory depends on the budget, and not on the length of the stream or on how many kinds or gaps it
has had. An append took about this long, in the best of several runs of test/long_streams.stet:

| Stream | Budget of 200,000 | Budget of 2 million |
|-|-|-|
| No flags | 60 ns | 75 ns |
| Nearly every item a repeat | 65 ns | 100 ns |
| Every item flagged, with no kinds | up to 300 ns | up to 600 ns |
| Every item flagged, each with a different kind | 400 ns | 1 µs |

The slowest stream that was tried held 2 million windows of one item, with a gap after each. It
took 2.3 µs with no kinds, and 3.2 µs and about 1 GB with a different kind for every flag.

With a budget of a million, a full read took 40 to 170 ms in test/short_ranges.stet. Reading the
same stream as 1,000 equal ranges took no longer, and a range of two positions took 1 to 3 µs.

## What's proved
**What you read back is true.**
- The kept items plus the counts in the markers equal the number appended. The pieces cover each
  position once and in order, none is empty, and two stretches or two markers are never adjacent.
- The kept weight never exceeds the budget, and it's the sum of the items that you read back, each
  counted once.
- An item that's read back has the value, weight and priority that were appended at its position.
  `held_flags()` lists only flags that you raised, once each and in order.

**A range is true too.**
- It has exactly the kept items that a full read has at its positions, in order and unaltered. The
  range from 0 to the number appended is the same as a full read. The compiler checks that reading
  can't change the capture.
- Its pieces cover each of the stream's positions in the range once and in order, and none is empty.
  They only reach outside it where an edge falls inside a marker that hides flags.

**Hidden trouble and repeats are counted exactly.**
- Each marker's count of flagged items, and its highest priority, are those of exactly the items
  that it stands for. So if a marker reaches outside a range, its flags may all be outside it too.
- A held flag has the kind that you gave it. Its count and latest position are those of exactly the
  later flags of that kind that are light or heavy as it is, until one of those comes with a higher
  priority than its own. A held flag that has a light repeat is itself read back.
- A repeat opens no window, so two held flags only have the same kind if the later one is higher, or
  if one is heavy and the other light. Every other flag opens one, though the same append may give
  it up.

**Nothing is left out while there's room for it.**
- An append leaves nothing out if the new item fits in the budget beside what's kept. If your whole
  stream fits in the budget, you read all of it back.
- An item is only left out if it doesn't fit beside the head, the tail, the windows and the spare
  items that would go after it. That counts any window that the same append gives up. After an
  append that leaves items out, there's too little room for at least one of them.
- Spare items go in the order given under "What's kept". But in the append that gives up a window,
  its items may outlast those outside it.
- Spare items have no effect on the head or the tail. A window is only given up for weight once
  every item that was already spare has gone, and it's only trimmed when none is spare.

**The rules below don't protect an item that's too heavy.** The head, the tail and the windows each
pass over an item that outweighs their whole share, and it doesn't count against them. So even your
worst error can be left out, if it weighs more than `budget - head - tail`.

**The start and the finish are kept.**
- The first items that fit in `head` are read back, and so are the last that fit in `tail`.
- The head only grows, the tail drops no more of its oldest items than it has to, and flags have no
  effect on either.

**Windows are given up in order, and only to make room.** That's judged at each append, and nothing
comes back. So you can end with room to spare, or with a later, lower window in place of one that
went.
- A window is only given up if every window that's still held has a higher priority, or is older
  with the same one.
- It's only given up if the head, the tail, its items and those of the windows that outrank it would
  exceed the budget at that moment, or if there would be more windows than the budget's number.
- The window of the first flag with the stream's highest priority is never given up. Its flagged
  item is read back, unless it's too heavy.

**A held window has its surroundings.**
- If all of a stream's windows fit in the windows' share together, they're all read back whole.
  Repeats have no windows, so they need none of that room. There also have to be no more windows
  than the budget's number, which only heavy flags can exceed.
- A window starts with every item in its reach that's still kept when its flag comes, and gains the
  later ones.
- It loses none of them, unless it's the only window left and they don't fit in the budget beside
  the head and the tail. Then it keeps those nearest to its flag, up to the first that doesn't fit.
  It still gains later items that fit, so it can have holes.
- Whatever else is in the stream, an item of a held window is read back if it fits in the windows'
  share along with all of that window that's as near to the flag. An item before the flag also has
  to fit in `tail`, along with those between it and the flag.
- So a log's worst error is read back with its whole window, however many flags there are, if that
  window fits in the windows' share and the part before the error fits in `tail`.

**A valid call returns.** `new`, `append`, `pieces`, `pieces_in` and `held_flags` never loop
forever, and never panic, apart from the limits that are checked at run time, below.

**The demo's capture keeps a log's last line,** if it isn't flagged, whatever came before. What the
line then reads as, and that it's printed, are only tested.

**Where the proofs stop.** They're checked for captures of Int and Text, and the laws about a whole
stream (proved.stet) for Int. They take Stet's own collections on trust, and say nothing about
running out of memory.

**Only tested:**
- A program that says `must terminate` and `must only panic explicitly` can add the package, and
  record a type of its own (slow/importer.sh, which is run by hand).
- A marker that reaches outside a range is the same as a full read's.
- Exactly how many of a given-up window's items stay.
- A stream keeps the same items and windows as it would with its repeats unflagged.
- Over a whole stream, keeping spare items that no later flag can reach doesn't change which windows
  are held.
- A range's time goes by what it returns (test/short_ranges.stet).
- The rest of the demo.

The package is also tested against a slow model that remembers the whole stream, and on streams of a
million items. Memory, and the speed of the other calls, are only measured.

**Checked at run time:**
- A weight below 1 panics in the caller. So does a limit, or a range's start or end, that's negative
  or above 2^56. To read to the end of the stream, give `appended()`, and not `Int.max_value()`.
- Appending to a stream that already has 2^56 items panics. At 100 ns each, that takes 200 years.
  It's the package's only `panic`, though `stet add` counts it as two.
- Stet's sorted map panics at 2^48 entries, which is more items or windows than memory can hold.
