# Notes

## Rules that must always hold
1. I read back what I appended, in order, under its original position, and the kept items plus the
   counts in the markers equal the number appended.
2. The kept weight never exceeds the budget, and memory depends only on the budget, however many
   kinds or gaps the stream has had.
3. An append leaves nothing out if the new item fits in the budget beside what's kept. So if my
   whole stream fits in the budget, I read all of it back.
4. No flood of flags costs me the start, the finish or my most important flag, except for an item
   that's too heavy for its share: the head, the tail and the windows each pass over an item that
   outweighs their whole share.
5. The lowest-priority window is given up first, the newest on a tie, and only to make room. So if
   all of my windows fit in their share together, I get all of them whole.
6. A window that's held has its surroundings: the earlier items that were still kept when its flag
   came, and the later ones. Only the last window loses any, and only when it's over budget. An item
   that two windows share is stored and charged once, and outlasts the first of them to go.
7. Spare items never cost the head, the tail or a window anything.
8. Repeats cost me nothing. They have no windows, and the capture keeps the same items and holds the
   same windows as if they hadn't been flagged.
9. A held flag's count and latest position are those of exactly the repeats that were counted on it.
   A light flag is only ever counted on a light one, and a heavy flag on a heavy one.
10. No flag vanishes unreported: each marker's count of flagged items, and its highest priority, are
    those of exactly the items that it stands for.
11. A range gives me exactly the kept items that a full read has at those positions, in order and
    unaltered, and reading it changes nothing. The range of the whole stream is a full read.
12. A valid append never stops or hangs the program that I'm recording.
13. If a log's last line isn't flagged, the demo prints it, whole or shortened, whatever came
    before.

## Other rules
- Windows that touch each keep their own priority, and are given up alone. So a long run of warnings
  beside an error doesn't take the error with it.
- A window is given up in its turn even if that frees nothing, as when its items are in the tail.
- A window that can't fit still costs the lower ones their place. So one very long error can clear
  out every warning and then go too.
- A heavy flag's window ranks like any other. So its surroundings can cost a later light flag its
  window, even one of the same kind.
- If an append is over budget and also makes one window too many, spare items go before the window.
- The last window is trimmed from its far ends, even where a heavy item near the flag costs it the
  lighter ones beyond, and then goes too. Of two items that are equally far, the later goes first.
- Windows and spare items may use the weight that the head and the tail don't, until those need it.
- A full capture gives up no window for items that a flag might come to want. So after a flood of
  warnings, the long command before an error can be gone when the error comes.
- A repeat is judged before its append makes room. So it stays a repeat, with no window, even if
  that same append gives up the window that it was counted on.
- The demo prints a flag's repeats on the flag's own line. If that line was too long to keep, the
  count isn't printed, and only the markers tell of the repeats that were left out.
