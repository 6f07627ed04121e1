# Reviews

## 2027-01-06, at 559afcc
I found three small bugs. None loses work, and none is in what Replace does to the captions.

### Bugs, worst first
1. **Ctrl-Z in a box drops the user into the shell.**
   - Input: from an interactive shell, open `too fast here` from 0.000 to 0.100. Type `x`, press
     Ctrl-S, which opens the list of fast captions, and press Ctrl-Z. It's the same in Ctrl-X's box.
   - Right: it undoes, or does nothing. README.md gives Ctrl-Z only as undo, and the hint `^Z undo`
     is still on the screen.
   - Seen: the editor vanishes, and the shell says `Stopped`. `fg` brings it back with any unsaved
     work, but nothing tells the user so.
2. **A file whose name has 250 to 255 bytes can't be opened.**
   - Input: a valid file with no locks, named with 246 `x`s and `.srt`, or 82 `潮`s and `.srt`, as a
     long video title could give.
   - Right: it opens, as one with 249 bytes does. Neither it nor a file of locks is damaged.
   - Seen: `captions: "….srt.locks": the path or the operation is invalid`, and exit code 1.
3. **A huge `--width` panics.**
   - Input: `--width 9999999999`, meant as no limit, with `- Yes. - No. - Maybe.` from 0.000 to 3.000.
   - Right: it opens as two captions, as with `--width 9999`, or the option is refused.
   - Seen: `stopped: Overflow at src/breaks.stet:270`, and exit code 101.

### For the owner to decide
Each of these follows the written rules, but could hurt a user. I saw them all. A slash is a line break.

- **Replace matches inside some words.** `don` to `dawn` turns `don't` into `dawn't`, and `5` to
  `five` turns `3.5` into `3.five`. Erasing `um` leaves `-hum` of `um-hum`, and erasing `👍` leaves the
  skin tone of `👍🏽`. Only a count is shown, so these are easy to miss.
- **Replace misses text that looks the same.** `café` doesn't find a `café` whose accent is a separate
  character. In text without spaces, `潮` isn't found in `今日は潮の満ち引き`. Such text also gains a
  space where it had a line break.
- **A no-break space at the end of a line defeats three rules,** though it can't be seen. With one
  there, Find `you know,` misses `you` / `know,`, the speakers in `- Yes.` / `- No.` share a line, and
  Recut doesn't join the caption to the next.
- **Locks are lost through a link,** without warning. Opened that way, a locked caption borrowed time,
  and the save moved it in the real file.
- **A save drops what opening dropped, and keeps no copy.** Screen positions go without warning. So
  does `1984` in a numbered `The year was` / `1984`, if the next line is another caption's times. With
  a warning, a 60 s caption is cut to 0.1 s if another starts 0.1 s into it, and a file that has the
  same captions twice gets each one's text doubled, which the status line calls `retimed`.
- **Speakers are missed, or imagined.** `- Well,` / `- No.` is saved on one line, and
  `It was cold. -5 at most` on two.
- **Styles can spread or stop.** An unclosed `<i>` in Replace runs to the end of the caption. A split
  inside `{\i1}one two{\i0}` leaves `two` without its code.
- **The last caption may borrow past the recording's end.** One of 0.1 s grew by 1.665 s.
- Already accepted: `At 1:30 --> 2:45pm` in 1 s is listed at 18 cps, and saved with `→`, which is 16.

### What I tried
All of it was in the built program, on a terminal.

- **The Replace box:** pasted line breaks and tabs, keys typed ahead, going back to a field, a blank
  Find, opening it again, undoing several replacements, an erased caption, and a 30 by 8 screen.
- **6,000 generated files with tags,** with one replacement each, against a model of my own for the
  words and their styles. They all agreed, and no caption without a match changed.
- **6,000 more** with half-typed tags, invisible characters and captions of a millisecond, and 50
  random edits each, including Replace, Recut, Retime, locks and undo. Nothing panicked or overlapped.
  All 12,000 gave the same bytes after being opened again, replaced in, undone and saved.
- **Files:** cut short, doubled, with odd line endings, reached through a link, and changed or removed
  while open. Also closing the terminal with unsaved work, and the extremes of both options.
- **Size:** with a match in each of 100,000 captions, Replace took 0.5 to 1.1 s. After eleven of those,
  the program held about 570 MB. One caption of 140,000 words opened in 0.1 s.

## 2027-01-06, a second review, at 0c556bc
I looked where the first didn't, and found four bugs. Each needs an unusual name or file, and none gives
a warning. The first loses work, and the third loses words. The code hasn't changed since the first review.

### Bugs, worst first
1. **Closing the terminal loses all unsaved work if the file's name has 236 to 249 bytes.**
   - Input: a valid file named with 232 `x`s and `.srt`, or 78 `潮`s and `.srt`, as a long video title
     could give. Open it, type `x`, and close the terminal. Such a file opens and saves as any other does.
   - Right: the work goes to a file, which is named on the next opening, as README.md says. That
     happens with a name of 235 bytes.
   - Seen: no file is written, there's no terminal left to print on, and the next opening says nothing.
2. **Rescued work is never mentioned if the file's name isn't UTF-8.**
   - Input: a valid file named `$'caf\xe9.srt'`, as an old archive could give. Open it, type `x`, close
     the terminal, and open it again.
   - Right: `Earlier work wasn't saved, and is in …`, as for `café.srt`. NOTES.md says that opening
     FILE names every such file.
   - Seen: the work is in FILE.unsaved-1.srt, but the status line is empty, so it seems to be lost.
3. **A word on the line of the times is dropped if it has a colon in it.**
   - Input: `00:00:01,000 --> 00:00:04,000 https://example.org/tides`, and `has the slides` below it.
     Open it and save. It's the same with `Anna:Hello` after the times.
   - Right: it's refused with its line number, as NOTES.md says, and as it is with `Anna Hello`. Neither
     is a position on the screen.
   - Seen: it opens, and the save leaves only `has the slides`.
4. **Some damaged times become words of the caption before,** in a file that has no numbers or no
   blank lines. A slash here ends a line of the file.
   - Input: `1` / `00:00:01,000 --> 00:00:04,000` / `Hi` / `2` / `00:00:05 -> 00:00:08` / `Ho`. Or the
     same, cut short after `2` / `00:00:0`.
   - Right: it's refused with its line number, as both are with a blank line before the `2`. NOTES.md
     refuses damaged times, and says that captions needn't have blank lines between them.
   - Seen: it opens as one caption from 1.000 to 4.000, and is saved as `Hi 2 00:00:05 -> 00:00:08 Ho`,
     or `Hi 2 00:00:0`.

### For the owner to decide
An owner could fairly accept these, but each could hurt a user. I saw them all.

- **Work has nowhere else to go.** If the file's folder is renamed while it's open, Ctrl-S fails, no
  other name can be given, and closing the terminal loses the work. SIGUSR1, SIGUSR2, SIGALRM and SIGXCPU
  end the program with no rescue, though NOTES.md says "a signal".
- **New files are private.** Beside a file of mode 644, with a umask of 022, FILE.locks and
  FILE.unsaved-1.srt get 600. By the code, a colleague who can't read FILE.locks can't open FILE. I
  didn't try that as another user.
- **Recut can keep words on the screen for over a minute.** Twelve one-word captions of 5.6 s, with
  0.4 s between them, became one of 71.6 s. It also joins `Thanks for coming` to `ANNA: Glad to be here`.
- **One key can put a caption far from its speech.** Delete at a caption's end joined it to the next
  across ten minutes of silence, with no warning. Ctrl-T slid a `Yes.` of 1 s later by 4.489 s, as its
  offer allows, where Retime stops at 0.5 s.
- **Repairs on opening don't count as unsaved.** With two overlapping captions, the screen shows them
  mended and Ctrl-Q quits without asking, but the file still has the overlap.
- **Typing can go astray.** After Ctrl-S, the list of fast captions swallows what's typed, and Enter
  then moves to the first of them. Recut drops a space that was just typed, which Ctrl-L keeps, so
  `the moon`, a space, Recut and `pulls` gave `the moonpulls`.
- **Stray lines join the caption before, even across a blank line,** without warning: a number written
  as `2.` or `1a`, a credit at the end of the file, or a closing Ctrl-Z byte. In a file with no numbers
  or blank lines, captions 1 and 2 that said just `2` and `3` were dropped as blank.
- **Other markup counts as words.** `Q&amp;A isn&#39;t on` in 0.9 s is listed at 22.3 cps, though it's
  13.4 in a player that shows `Q&A isn't on`. A line was broken inside `<span style="color: red">`.
- **Wide characters count as one column.** A line of 35 Japanese characters fits, by the rules, but on
  80 columns the list of captions shows only its first 21, with no mark that it's cut.
- **A long paste is slow if the terminal sends it as keys.** 2,000 words took 16 s, and 9,000 hadn't
  finished after 100 s. Sent as a paste, 9,000 took 0.04 s.

### What I tried
All of it was in the built program, on a terminal.

- **1,500 generated files,** half with tags, at several speeds and widths, with some locks. Retime
  agreed to the millisecond with a model that I wrote from README.md, and a second Recut changed
  nothing. After up to 25 random edits, undoing them all gave the file back, redoing gave the edits
  back, and the printed list matched the saved file. A split, borrow, lock, Recut or Retime was one step
  to undo.
- **Rescue:** nine signals, closing the terminal with a box open or the program suspended, two editors
  of one file closed together, moving a rescued file back, and a disk that refuses the write.
- **Files:** about 40 odd layouts and encodings, a tidy file cut short at every byte, odd names, a hard
  link, a pipe as the file, and redirected input and output.
- **The screen:** resizing from 0 by 0 to 1,000 by 300 with unsaved work, with and without a box open.
  Control codes in a caption or a name, and Persian, emoji and invisible characters, typed and pasted.
- **Size:** among 100,000 captions, a typed key took about 8 ms. Editing 500 of them took the program
  from 56 MB to 446 MB, and among 2,000 captions, to 14 MB.
