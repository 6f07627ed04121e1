# Reviews

## 2027-01-06, at 559afcc
I found three small bugs. None loses work, and none is in what Replace does to the captions.

### Bugs, worst first
1. **Ctrl-Z in a box drops the user into the shell.**
   - Input: from an interactive shell, open `too fast here` from 0.000 to 0.100. Type `x`, press
     Ctrl-S, which opens the list of fast captions, and press Ctrl-Z. It's the same in Ctrl-X's box.
   - Right: it undoes, or does nothing. README.md gives Ctrl-Z only as undo, and the hint `^Z undo`
     is still on the screen.
   - Seen: the editor vanishes, and the shell says `Stopped`. `fg` brings it back with any unsaved
     work, but nothing tells the user so.
2. **A file whose name has 250 to 255 bytes can't be opened.**
   - Input: a valid file with no locks, named with 246 `x`s and `.srt`, or 82 `潮`s and `.srt`, as a
     long video title could give.
   - Right: it opens, as one with 249 bytes does. Neither it nor a file of locks is damaged.
   - Seen: `captions: "….srt.locks": the path or the operation is invalid`, and exit code 1.
3. **A huge `--width` panics.**
   - Input: `--width 9999999999`, meant as no limit, with `- Yes. - No. - Maybe.` from 0.000 to 3.000.
   - Right: it opens as two captions, as with `--width 9999`, or the option is refused.
   - Seen: `stopped: Overflow at src/breaks.stet:270`, and exit code 101.

### For the owner to decide
Each of these follows the written rules, but could hurt a user. I saw them all. A slash is a line break.

- **Replace matches inside some words.** `don` to `dawn` turns `don't` into `dawn't`, and `5` to
  `five` turns `3.5` into `3.five`. Erasing `um` leaves `-hum` of `um-hum`, and erasing `👍` leaves the
  skin tone of `👍🏽`. Only a count is shown, so these are easy to miss.
- **Replace misses text that looks the same.** `café` doesn't find a `café` whose accent is a separate
  character. In text without spaces, `潮` isn't found in `今日は潮の満ち引き`. Such text also gains a
  space where it had a line break.
- **A no-break space at the end of a line defeats three rules,** though it can't be seen. With one
  there, Find `you know,` misses `you` / `know,`, the speakers in `- Yes.` / `- No.` share a line, and
  Recut doesn't join the caption to the next.
- **Locks are lost through a link,** without warning. Opened that way, a locked caption borrowed time,
  and the save moved it in the real file.
- **A save drops what opening dropped, and keeps no copy.** Screen positions go without warning. So
  does `1984` in a numbered `The year was` / `1984`, if the next line is another caption's times. With
  a warning, a 60 s caption is cut to 0.1 s if another starts 0.1 s into it, and a file that has the
  same captions twice gets each one's text doubled, which the status line calls `retimed`.
- **Speakers are missed, or imagined.** `- Well,` / `- No.` is saved on one line, and
  `It was cold. -5 at most` on two.
- **Styles can spread or stop.** An unclosed `<i>` in Replace runs to the end of the caption. A split
  inside `{\i1}one two{\i0}` leaves `two` without its code.
- **The last caption may borrow past the recording's end.** One of 0.1 s grew by 1.665 s.
- Already accepted: `At 1:30 --> 2:45pm` in 1 s is listed at 18 cps, and saved with `→`, which is 16.

### What I tried
All of it was in the built program, on a terminal.

- **The Replace box:** pasted line breaks and tabs, keys typed ahead, going back to a field, a blank
  Find, opening it again, undoing several replacements, an erased caption, and a 30 by 8 screen.
- **6,000 generated files with tags,** with one replacement each, against a model of my own for the
  words and their styles. They all agreed, and no caption without a match changed.
- **6,000 more** with half-typed tags, invisible characters and captions of a millisecond, and 50
  random edits each, including Replace, Recut, Retime, locks and undo. Nothing panicked or overlapped.
  All 12,000 gave the same bytes after being opened again, replaced in, undone and saved.
- **Files:** cut short, doubled, with odd line endings, reached through a link, and changed or removed
  while open. Also closing the terminal with unsaved work, and the extremes of both options.
- **Size:** with a match in each of 100,000 captions, Replace took 0.5 to 1.1 s. After eleven of those,
  the program held about 570 MB. One caption of 140,000 words opened in 0.1 s.
