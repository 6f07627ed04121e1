# Caption Timing Editor

A full-screen terminal editor for making a rough SubRip (.srt) file readable. You reword captions as
flowing text. It breaks their lines near punctuation, splits any that outgrow two lines, shows which
pass too quickly, and offers to borrow time for those from the silences nearby.

    stet build
    cp examples/tides.srt tmp/tides.srt
    tmp/main tmp/tides.srt
    tmp/main tmp/tides.srt --speed 20 --width 37

`--speed` is the most characters a second (17), and `--width` the most on a line (42). The screen is
laid out for 80 columns or more.

| Key | What it does |
|-|-|
| Letters, Left, Right, Home, End, Ctrl-W, Ctrl-U, Ctrl-K | Edit the text. Erasing all of it removes the caption |
| Up, Down, Page Up, Page Down, Ctrl-Home, Ctrl-End | Go to another caption |
| Tab | Go to the next caption that's too fast |
| Enter | Split at the cursor |
| Backspace at the start, Delete at the end | Join to the caption on that side |
| Ctrl-T | Borrow the time that's offered below the text |
| Ctrl-L | Lock or unlock the caption's times |
| Ctrl-Z, Ctrl-Y | Undo, redo |
| Ctrl-R | List the captions that are too fast |
| Ctrl-S | Save over the file, and list those that are still too fast |
| Ctrl-Q | Quit. If you've saved, the list is printed too |

Locks are saved beside the captions, in FILE.locks. If the terminal closes, unsaved work goes to
FILE.unsaved-1.srt. NOTES.md has the smaller rules.

## What's proved
- The captions in the editor are always in order, and no two overlap.
- A split or a join keeps the outer start and end, and leaves the other captions alone. Each part's
  time is within a millisecond of its share of the characters. Sharing the time fails only if a share
  would be less than a millisecond.
- Borrowing never moves a locked caption, never shortens a caption, and takes no more than it needs.
  If an unlocked caption has silence beside it, borrowing moves no other, and takes either enough or
  all of that silence.
- The captions that are found too fast are exactly those whose characters a second are over the limit.
- Line breaking gives a caption one or two lines.

## What's only tested
- That each key asks for the right change, that undo reverses it, and what the screen and the list show.
- Counting characters, where lines and captions are broken, and that no word is lost.
- How far a neighbor slides when there's no silence left, and that a locked caption can't be joined.
- Reading, repairing and saving files and their locks, with simulated crashes, a failing disk and two
  editors at once, and on 100 hours of captions.

That a caption lasts at least a millisecond, and ends by 99:59:59,999, is checked as the program runs.
