# Reviews

## 2027-01-08, at d72dbf0
**No bug found.** Limits below are budget, head, tail, before, after. An item weighs 1 unless it says
otherwise.

### For the owner to decide
README.md or NOTES.md allows each of these, but they could hurt a user. The worst comes first.

1. **A clean step of a build can be shown with another step's error.** Limits 1000, 100, 100, 2, 2,
   and 20,000 items, with priority 9 and kind 1 at 500 and 600. Each of the 18 ranges from
   `pieces_in(1000, 2000)` to `pieces_in(18000, 19000)` gives the same marker: position 503, count
   18,602, 1 flagged, the highest 9. The ticket asks for a marker at the range's start, with count
   1,000. This is the open question in NOTES.md, and it's no rare case: one hidden repeat is enough,
   in the very use that the ticket describes.
2. **A trouble whose first item is too heavy may never be shown.** Limits 10, 2, 2, 1, 1, and 40
   items, with priority 9 and kind 1 at 5, 15 and 25. Item 5 weighs 7. None of the three is read
   back, though four ordinary spare items are, and 15 or 25 would fit in their place. The markers
   and the held flag do count them. The ticket for repeats asked for this in its case 5.
3. **Limits that leave the windows no share are accepted.** Limits 10, 5, 5, 1, 1, and 30 items,
   with priority 9 at 10. `held_flags()` lists the flag, but none of 9 to 11 is read back.
4. **The demo can lose a build's only error.** It flags any line that has `error` in lower case.
   Given 1,000 lines such as `cc -Werror -c abc.c`, each with other letters, and one real error in
   the middle, it prints 200 of the commands as errors, and leaves the real one out.
   `ERROR: out of memory` isn't flagged at all. And as README.md warns, `error: sda2 failed` is only
   told of as "1 more" of `error: sda1 failed`.
5. **`pieces_in(0, Int.max_value())` and `pieces_in(-1, 3)` panic in the caller.** The ticket only
   allows the numbers that a limit may be, but it's easy to write those for "to the end" and for
   "just before this flag". README.md didn't warn of it.

### What was tried
- 12,000 random streams against a new model in Python that follows README.md, through a program
  that adds the package. The full read, the held flags and one range agreed after each of 529,888
  appends. They had many ties, weights at each share's edge, shares of 0, limits up to 2^56, and the
  largest and smallest priorities and kinds.
- Eleven awkward streams of 2 and 10 million texts, with budgets of 20,000 and 200,000: kinds that
  differ only in their high bits, endless windows, a gap after every item, and flags that are all
  too heavy. Time grew in step with the stream, at up to 1.5 µs an append, and memory didn't grow
  with it. No range was slower than a full read. One run of test/long_streams.stet took about three
  times README.md's best times.
- README.md's first example and its demo command, and slow/importer.sh. Strict programs that record
  Text, `()`, F64, `Int?` and a recursive variant all prove. A copy of a capture is unchanged by
  appends to the original.
- The demo on empty input, CR LF, invalid UTF-8, NUL, no last line ending, and a line of 300 MB.
- The other losses that NOTES.md names: trimming past a heavy item, a heavy window that clears out
  lower ones, a command lost before its error, and a repeat whose own append gives up its window.
  Each happens as described, and the markers count every flag. The owner has accepted the first
  three, and the last follows from the ticket for repeats.

## 2027-01-08, at 559604f
**No bug found.** This review looked where the one above didn't, whose cases are still open.

### For the owner to decide
README.md or NOTES.md allows each of these too, but they could hurt a user. The worst comes first.

1. **A flood of warnings can cost a log its last line.** Give the demo 1,000 different warnings
   (`warning: unused aaa`, `aab` and so on), and then a line of 400 bytes that starts `FAILED: `. It
   ends with "... 1 line left out". That line is printed if it has 399 bytes, or if it follows 1,000
   ordinary lines. It's too heavy for the tail, so it's spare, and goes before the lowest window.
   README.md has that exception, but rule 6 in NOTES.md promises the finish without it.
2. **A short error can be lost for the long lines after it.** Give the demo 5,000 lines `step N`,
   with `error: first` as line 500, `error: second` as line 2500, and 1,700 bytes in each of lines
   2501 and 2502. It prints 405 ordinary lines, and only a marker tells of the second error. With
   3,500 bytes in each of those two lines, both errors are printed. Only the last window is trimmed,
   so any other goes whole. NOTES.md tells of this for a very long error, and here the error is short.
3. **Showing a large capture step by step takes minutes.** Limits 1000000, 100000, 100000, 2, 2, and
   2 million lines, with priority 1 on every 1,000th. A full read took 0.18 s, and reading the same
   stream as 1,000 ranges took 171 s. Even `pieces_in(5, 5)` took 0.15 s. With a tenth of the limits'
   weights and of the lines, the 1,000 ranges took 7.7 s. The ticket only asks that a range be no
   slower than a full read, and README.md says that a short one is no faster.
4. **The demo can show a success in place of a failure.** In 5,000 lines `step N`, make line 500
   `0 errors` and line 2500 `17 errors`. It prints `> 500: 0 errors (1 more, the last at line 2500)`,
   and leaves line 2500 out. That follows from the ticket's rule about digits.

### What was tried
- Large captures, since the random streams above averaged 44 items. A program that adds the package
  ran 1,000 streams, of 31 million appends in all, against a new model in Go. Budgets were 70 to
  40,000, with up to 40,000 held flags and 64,000 pieces. Each stream changed its weights, priorities
  and kinds 13 times, and now and then went back to an earlier copy of its capture. All 14,000 full
  reads, with their held flags, and all 56,000 ranges agreed.
- 100 of those streams through a JavaScript build of a caller, and a Wasm one. Both agreed too.
- `stet release` of the package, which passes.
- Sixteen tasks that append to one capture and read it, a capture of captures, and a caller that
  prints and matches each `BadLimits`. Values that can't be copied are each dropped once, as soon as
  they're left out. They can be appended, but the reads need a value that can be copied.
- The demo on its own output, the same log twice, color codes, UTF-16, and progress lines that end in
  CR alone. It took 30 million different errors in the same memory as 1 million. It reports a folder
  as input, a closed input and a full disk, and exits with a failure.
