# Notes

## Open questions
- **Are windows that touch given up together?** They're joined when they're read, but each keeps its
  own priority and is given up alone. Otherwise a long run of warnings beside an error would grow
  into one window that couldn't fit, and take the error with it.
- **How large are the head, the tail and a window?** The user says. The head and the tail each get a
  share of the budget, by weight, and no window can take it from them. A window is a number of items
  before and after its flag.
- **What if one window doesn't fit by itself?** The last window isn't given up. It loses the items
  farthest from its flag until it fits. So a heavy item near the flag can cost it the light ones
  beyond, and then go too. The alternative is to pass over whichever item doesn't fit.
- **Should a window that can't fit cost the lower ones their place?** It does, since SPEC.md gives up
  the lowest first. So one very long error can clear out every warning and then go too, and leave the
  budget nearly empty. The alternative is to give it up first, out of order.
- **What if one item is enormous?** A part whose whole share it outweighs passes over it, so it
  doesn't end the head, empty the tail or push out every window. That's so even if it's flagged, or
  is the first or the last item, and the budget has room. The alternative is to keep it in spare
  room until that's needed.
- **Should a full capture make room for items that a flag might come to want?** It doesn't. What the
  tail can't hold of the latest `before` items is kept only in spare room. So after a flood of
  warnings, the long command before an error can be gone when the error comes. The alternatives are
  to give up windows for every heavy item, flagged or not, or to hold more than the budget.

## Rules that must always hold
1. The kept items plus the counts in the markers equal the number appended.
2. The kept weight never exceeds the budget.
3. I read back what I appended, in order, under its original position.
4. The lowest-priority window is given up first, the newest on a tie, and only to make room.
5. An item that two windows share is stored and charged once, and outlasts the first of them to go.
6. No flood of flags costs me the start, the finish or my most important flag.
7. A window that's held has its surroundings: the earlier items that were still kept when its flag
   came, and the later ones. Only the last window loses any, and only when it's over budget.
8. If all of my windows fit in their share together, I get all of them whole.
9. A valid append never stops or hangs the program that I'm recording.

## Other rules
- When a trimmed window has two items equally far from its flag, the later one goes first.
- What's been given up or trimmed never comes back, even if there's room later.
- No more windows are held than the budget's number. Only flags on items too heavy to keep can reach
  that limit, and the usual order decides which go.
- A window is given up in its turn even if that frees nothing, as when its items are in the tail.
  They stay until they leave the tail.
- Windows and the lead-up may use the weight that the head and the tail leave spare, until those
  need it.
- When a window is given up, its items that are among the latest `before` stay if there's room.
