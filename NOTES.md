# Notes

## Open questions
None.

## Rules that must always hold
1. The kept items plus the counts in the markers equal the number appended.
2. The kept weight never exceeds the budget.
3. I read back what I appended, in order, under its original position.
4. The lowest-priority window is given up first, the newest on a tie, and only to make room.
5. An item that two windows share is stored and charged once, and outlasts the first of them to go.
6. No flood of flags costs me the start, the finish or my most important flag, except for an item
   that's too heavy for its share: the head, the tail and the windows each pass over an item that
   outweighs their whole share.
7. A window that's held has its surroundings: the earlier items that were still kept when its flag
   came, and the later ones. Only the last window loses any, and only when it's over budget.
8. If all of my windows fit in their share together, I get all of them whole.
9. An append leaves nothing out if the new item fits in the budget beside what's kept. So if my
   whole stream fits in the budget, I read all of it back.
10. Spare items never cost the head, the tail or a window anything.
11. A valid append never stops or hangs the program that I'm recording.
12. Repeats cost me nothing: the capture keeps the same items and holds the same windows as if those
    items hadn't been flagged. A repeat has no window, so the rules about windows are for the other
    flags.
13. No flag vanishes unreported: each marker's count of flagged items, and its highest priority, are
    those of exactly the items that it stands for.
14. A held flag's count and latest position are those of exactly the repeats that were counted
    on it.
15. Memory depends only on the budget, however many kinds or gaps the stream has had.
16. A range gives me exactly the kept items that a full read has at those positions, in order and
    unaltered.
17. The range from 0 to the number appended is the same as a full read.
18. Reading a range changes nothing in the capture.
19. If a log's last line isn't flagged, the demo prints it, whole or shortened, whatever came
    before.
20. A light flag is only ever counted as a repeat of another light flag, and a heavy one of another
    heavy one. A flag is heavy if its item outweighs the windows' share, wherever it's kept.

## Other rules
- Windows that touch are joined when they're read, but each keeps its own priority and is given up
  alone. So a long run of warnings beside an error doesn't take the error with it.
- The head and the tail are weights, and a window's reach is a number of items.
- The last window is trimmed from its far ends, even where a heavy item near the flag costs it the
  lighter ones beyond, and then goes too.
- When a trimmed window has two items equally far from its flag, the later one goes first.
- A window that can't fit still costs the lower ones their place. So one very long error can clear
  out every warning and then go too.
- A full capture gives up no window for items that a flag might come to want. So after a flood of
  warnings, the long command before an error can be gone when the error comes.
- What's been left out never comes back, even if there's room later, and nor does a flag whose
  window was given up.
- No more windows are held than the budget's number. Only flags on items too heavy for a window can
  reach that limit, and the usual order decides which go. If that append is also over budget, spare
  items go before the window does.
- A window is given up in its turn even if that frees nothing, as when its items are in the tail.
- Windows and spare items may use the weight that the head and the tail don't, until those need it.
- A repeat is judged before its append makes room. So it stays a repeat, with no window, even if
  that same append gives up the window that it was counted on.
- A heavy flag's window ranks like any other. So its surroundings can cost a later light flag its
  window, even one of the same kind.
- A marker that hides flags comes back whole in a range, as in a full read, even where it reaches
  outside the range. Cutting it would break rule 13, or else rule 15. Every other piece is cut.
- The demo prints a flag's repeats on the flag's own line. If that line was too long to keep, the
  count isn't printed, and only the markers tell of the repeats that were left out.
