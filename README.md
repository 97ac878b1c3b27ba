# capture
This package keeps a bounded record of an endless stream, such as a build log or an instrument's
trace. You append items and flag the ones that show trouble. It keeps the beginning, the end and the
items around your flags, and it counts what it leaves out.

## Recording a stream
Add the package to your project with `stet add PATH/TO/THIS/FOLDER logs/capture`. Then put this in
src/main.stet, and run it with `stet run`.

```stet
import logs/capture { Capture, Limits }

fn main() {
  var log = Capture<Text>.new(Limits { budget: 100, head: 14, tail: 20, before: 1, after: 1 })
  for step in 0..1000 {
    has_failed = step is 500 | 600 | 700
    line = if has_failed { "disk full" } else { "step {step}" }

    // An item has to weigh at least 1, so count a line's ending, in case the line is blank.
    log.append(line, weight: line.size + 1, priority: if has_failed { 9 } else { none }, kind: 28)
  }

  for piece in log.pieces() {
    match piece {
      :kept(items) => for item in items { Console.print("{item.position}: {item.value}") }
      :elided(marker) => Console.print("... {marker.count} left out, {marker.flagged} flagged")
    }
  }

  for flag in log.held_flags() { Console.print("{flag.position} has {flag.repeats} repeats") }
}
```
```text
0: step 0
1: step 1
... 497 left out, 0 flagged
499: step 499
500: disk full
501: step 501
... 492 left out, 2 flagged
994: step 994
995: step 995
996: step 996
997: step 997
998: step 998
999: step 999
500 has 2 repeats
```

Each item has a **weight**, in a unit of your choice, such as bytes. The **budget** is the most
weight that a capture keeps. It's divided into three shares:

- The **head** is the first items that fit in the weight `head`.
- The **tail** is the latest of the other items that fit in the weight `tail`.
- The windows' share is the rest, `budget - head - tail`. You **flag** an item by giving it a
  priority, and its **window** is that item, with `before` items before it and `after` items after
  it. Windows that touch are read as one stretch, and an item that they share is charged once.

Any other item is **spare**, and is kept until its room is needed. When an append goes over budget,
spare items go first, starting with the oldest. If that isn't enough, the window with the lowest
priority is given up, or the newest on a tie, and its items become spare unless something else holds
them. The last window is trimmed instead, starting with the items farthest from its flag. A
**marker** stands for each gap, and neither an item nor a window ever comes back.

A flag may have a **kind**, such as an error code, so that the same trouble is only shown once. A
flag is a **repeat** if a window is held whose flag has the same kind and at least its priority. A
repeat gets no window, and is counted on the held flag of its kind with the highest priority.

## Calls
| Call | What it does |
|-|-|
| `Capture<T>.new(limits)` | Makes an empty capture for any type of value. It fails with `BadLimits` if the budget is 0, if `head + tail` exceeds it, or if `before` exceeds `tail`. |
| `append(value, weight, priority, kind)` | Adds the next item. The priority and the kind are any Ints, and both can be left out. A kind with no priority is ignored. |
| `pieces()` | Returns a copy of the kept stretches and the markers, in order. An item has its `position` (from 0), `value`, `weight` and `priority`. A marker has its `position` and `count`, how many of its items were `flagged`, and their `highest_priority`. You can go on appending. |
| `pieces_in(start, end)` | Returns the pieces from `start` up to but not including `end`, cut at those edges. An end past the stream's means the stream's, and a range with none of its positions has no pieces. |
| `held_flags()` | Returns each flag whose window hasn't been given up, with its `position`, `priority` and `kind`, its number of `repeats`, and the position of its `latest_repeat`. |
| `appended()`, `kept_weight()` | These return the number of items so far, and the weight of those that are kept. |

## The demo
demo/main.stet cuts down a log on its standard input, with a budget of 4,000 bytes. Run this from
the package's folder:

```sh
stet build demo/main.stet -o tmp/shorten
seq 100000 | sed 's/^5.00$/error: retry & refused/' | tmp/shorten
```
Among the lines that it prints are these:
```text
> 5000: error: retry 5000 refused (9 more, the last at line 5900)
  5001: 5001
  5002: 5002
... 94,373 lines left out (9 flagged, worst: error)
```

It flags a line for the whole word `error`, or with a lower priority for `warning`, in any capitals.
A word is whole if no letter from A to Z, capital or small, comes directly before or after it. So it
misses `ValueError: x`, and wrongly flags `cc -Wno-error`.

Two flagged lines are of one kind if they're the same without the digits 0 to 9. That lumps together
retries and times, but also `error 404` and `error 500`. The kind is a 64-bit hash, so lines that
were crafted to collide would be lumped together too.

A line that isn't flagged, judged on the whole of it, is shortened if it prints as more than 199
bytes, even if there's room for it. It becomes its first 98 bytes, `...` and its last 98, less any
character that a cut would split. A flagged line is never shortened.

The demo has two more limits:
- **It misses errors in colored output,** because a color code ends in a letter. With
  `gcc -fdiagnostics-color=always`, a build's only error can be left out, and no marker tells of it.
  Strip the codes first:
  ```sh
  sed "s/$(printf '\033')\[[0-9;]*[mK]//g" build.log | tmp/shorten
  ```
- **A flood of flags can cost a log a flagged last line of 400 bytes or more,** which is too heavy
  for the tail. The last marker still counts it.

## The fine print
**Shorten long items before you append them,** as the demo does, since the package never alters a
value. One long item in a window can make all of that window go, and a short error with it.

**An item can be too heavy for a share.** The head, the tail and the windows each pass over an item
that outweighs their whole share, and it doesn't count against them. If none of them takes it, it's
spare, even if it's your last item or your worst error. If it's flagged, its surroundings still get
a window.

**A heavy item** is one that outweighs the windows' share, wherever it's kept, and any other is
light. Heavy spare items go before light ones, starting with the newest. A heavy flag and a light
one are never repeats of each other, even if they have the same kind. No more windows are held than
the budget's number, which only heavy flags can reach.

**A window can only take in earlier items that are still kept.** A full capture may have no spare
items, so make `tail` large enough for `before` of your usual items.

**A repeat's item** is kept or left out as an unflagged one would be, and keeps its priority. A
count goes with its window, and once no window of a kind is held, that kind's next flag opens one
afresh.

**A range never cuts a marker that hides flags,** because a capture doesn't remember where in a gap
they were. In the example, `log.pieces_in(501, 650)` gives item 501, and then the whole marker for
502 to 993. Two ranges can both have that marker, so check its position before you add up counts.

**Some numbers panic.** A weight below 1 panics in the caller, and so does a limit, a start or an
end that's negative or above 2^56. To read to the end of a stream, give `appended()`, and not
`Int.max_value()`. A stream also can't have more than 2^56 items, or 2^48 in memory at once. The
first of those is the package's only `panic`, though `stet add` counts it as two.

NOTES.md has the rarer cases.

## What's proved
The proofs are checked for captures of Int and Text, and those about a whole stream for Int. They
take Stet's own collections on trust, and say nothing about running out of memory.

- **What you read back is true.** The pieces cover each position once and in order, so the kept
  items plus the markers' counts equal the number appended. Each item is as you appended it, and
  each marker's figures are those of exactly the items that it stands for. No piece is empty, and
  stretches and markers take turns.
- **The budget is kept.** The kept weight is the sum of the items that you read back, and it never
  exceeds the budget.
- **A range agrees with a full read.** It has exactly the kept items that a full read has at its
  positions, and its markers are exact. Only a marker that hides flags reaches outside it. The range
  of the whole stream is a full read, and reading can't change a capture.
- **The head and the tail are read back,** whatever was flagged.
- **Nothing goes while there's room for it.** An append leaves nothing out if its item fits beside
  what's kept, so a stream that fits in the budget is read back whole. An item only goes if it
  doesn't fit beside the head, the tail, the windows and the spare items that would go after it.
  That counts any window that the same append gives up.
- **Spare items and windows go in the order above,** except that a window's items may outlast others
  in the append that gives it up. A window only goes if it doesn't fit beside the head, the tail and
  the windows that outrank it, or is one too many. That's judged at each append, so you can end with
  unused room, or with a later, lower window in place of one that went.
- **A held window loses none of its light items,** unless it's the only one and is over budget. Then
  it keeps those nearest to its flag, up to the first that doesn't fit. It still gains later items
  that fit, so it can have holes.
- **Your worst error is read back,** which is the first flag with the highest priority, unless it's
  heavy. So is its whole window, if that fits in the windows' share and the part before the flag
  fits in `tail`.
- **If all of a stream's windows fit in their share together,** and aren't too many, all of their
  light items are read back.
- **Repeats are counted exactly.** `held_flags()` lists only flags that you raised, once each and in
  order, with your kinds and with the count and latest position of just their own repeats. A light
  flag with repeats is itself read back. A repeat opens no window, and every other flag opens one.
- **A valid call returns.** None loops forever, or panics on any but the numbers above.
- **The demo's capture keeps a log's last line,** if it isn't flagged.

## What's only tested
- The demo does all else that's said of it above, and prints that last line.
- Of a given-up window's items, exactly the right number stay.
- A marker that reaches outside a range is the same as a full read's.
- A stream keeps the same items and windows as it would with its repeats unflagged.
- Keeping spare items that no later flag can reach doesn't change which windows are held.
- A range's time goes by what it returns, and not by what lies outside it.
- A program that says `must terminate` and `must only panic explicitly` can add the package.

Memory, and the speed of the other calls, are only measured. Memory depends on the budget, and not
on the stream's length. With a budget of 200,000, an append took 60 ns with no flags, and up to 400
ns with every item flagged. The worst stream that was tried held 2 million windows of different
kinds, and took 3.2 µs an append and about 1 GB. A full read of a million items took 40 to 170 ms.

## Working on the package
Run `stet prove --thorough`, `stet test --thorough --scripts` and `sh slow/importer.sh`.

| Where | What's there |
|-|-|
| capture.stet | It has the public calls, which add to store.stet and windows.stet, and then have room.stet make room. |
| proved.stet | It has the laws about a whole stream. |
| definitions/, proofs/ | They have the terms that the store's and the room's claims are written in, and the lemmas. |
| NAME.tests | Each has worked examples for the module beside it. |
| test/ | Its tests see the package as a user does. model.tests compares it with a slow model, rules.tests checks single rules on generated streams, and two scripts run streams of a million items or more. |
| slow/ | Its script adds the package to a strict program, which is too slow for the gate. |
