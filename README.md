# Caption Timing Editor

This is a full-screen terminal editor for making a rough SubRip (.srt) caption file readable. You
reword captions as flowing text. The editor breaks their lines near punctuation, splits any that
outgrow two lines, shows which pass too quickly, and offers to borrow time for those from the silences
nearby. It can also recut and retime the whole file at once, and replace a word all through it.

## Try it
Build the editor, and open a copy of the example, since a save replaces the file. Use a terminal with
80 columns or more.

    stet build
    cp examples/tides.srt tmp/tides.srt
    tmp/main tmp/tides.srt

The title bar says `9 captions, 3 too fast (over 17 cps)`, where cps means characters a second.

1. Press Ctrl-X, type `um, you know,` and press Enter. That erases those words from caption 3, which
   is then slow enough to read.
2. Press Tab to go to caption 2, which is too fast. Below its text, the editor says
   `^T borrows silence, 0.471 s before and 0.500 s after: 17.0 cps.` Press Ctrl-T to take that time.
3. Press Ctrl-S to save. A box lists the one caption that's still too fast.
4. Press Ctrl-Q to quit. The editor prints the same list:

       1 caption is still too fast (over 17 cps):
           7  00:00:19,000  25.0 cps  So why is there a bulge on the far side?

In tmp/tides.srt, captions 2 and 3 are now these:

    2
    00:00:03,429 --> 00:00:06,900
    Today we look at the tides,
    and at why there are two a day.

    3
    00:00:06,900 --> 00:00:08,200
    So, most people will

A caption is too fast if it has over 17 characters a second, and a line holds 42 characters. To choose
other limits, run `tmp/main tmp/tides.srt --speed 20 --width 37`, or use `-s` and `-w` for short.

## How far you can trust it
The compiler proves the main rules for any captions. No two captions overlap. A split keeps the outer
start and end, and shares the time in proportion to the text. Borrowing, Recut and Retime never change
a locked caption. Splits, joins and line breaks keep every word, in order. The captions that are found
to be too fast are exactly those over the limit. In a few places, such as opening a file or joining
captions, the proof rests on a check that's made as the program runs.

The rest is only tested. That includes reading and writing the file, what each key does, what the
screen shows, how tags are carried across a split, and which line break is best. The last two sections
of this page say exactly where the proofs stop. To check it all yourself, run `stet prove --thorough`
and then `stet test --thorough --scripts`.

## Keys
| Key | What it does |
|-|-|
| Letters, Left, Right, Home, End, Ctrl-W, Ctrl-U, Ctrl-K | Edit the text. Erasing all of it removes the caption |
| Up, Down, Page Up, Page Down, Ctrl-Home, Ctrl-End | Go to another caption |
| Tab | Go to the next caption that's too fast |
| Enter | Split at the cursor, between two words. Inside a word, it's refused |
| Backspace at the start, Delete at the end | Join to the caption on that side |
| Ctrl-T | Borrow the time that's offered below the text |
| Ctrl-G | Recut or retime the whole file. Up and Down choose, Enter applies and Escape closes |
| Ctrl-X | Replace words throughout the file. Tab switches fields, Enter replaces and Escape closes |
| Ctrl-L | Lock or unlock the caption's times |
| Ctrl-Z, Ctrl-Y | Undo, redo. While a box is open, Ctrl-Z does nothing |
| Ctrl-R | List the captions that are too fast |
| Ctrl-S | Save over the file, and list those that are still too fast |
| Ctrl-Q | Quit. If you've saved, the list is printed too |

The sections below give the detailed rules. NOTES.md has the smaller ones, and the known limits.

## Locks and unsaved work
Locks are saved beside the captions, in FILE.locks. If the terminal closes, unsaved work goes to
a file such as FILE.unsaved-1.srt, and opening FILE names every such file. Where such a name is too
long for the disk, START-HASH-locks or START-HASH-unsaved-1.srt is used instead. START is up to 24
bytes from the start of FILE's name, and HASH is the first 32 hex digits of the whole name's SHA-256.

## Rough files
Only screen positions may follow a caption's times, and a save leaves them out. A position is `X1`,
`X2`, `Y1`, `Y2`, `align`, `line`, `position`, `region`, `size` or `vertical`, in either case, then a
colon and a value. A file with anything else there is refused, with its line number.

So is a file with damaged times. A line is taken for times if it has `-->` and two colons, or comes
just after a blank line and a caption's number. It's also taken for times if it starts with
digits, a colon, digits and another colon, unless it's one of a caption's one or two lines and a blank
line ends them. Other damage can't be told from words, so a line such as `00.00.05 -> 00.00.08` may
join the text of the caption before, with no warning.

## Recut and Retime
Each of Ctrl-G's offers says how many captions there would be and how many too fast, or that it would
change nothing. Applying one is a step to undo, and the cursor stays at its word.

**Recut** mends captions that end mid-phrase. Two neighbors are in the same run if the first ends in
a letter or digit, the second starts with one, the silence between them is under 0.5 s, and neither
is locked, lasts over 7 s or has a code. Each run is joined, and cut as any long text is. It keeps its
outer times, a cut where there was one keeps its times, and a new cut falls where Enter would have put
it. A run stays as it was if a new caption would get no time, or the join would be refused.

**Retime** gives each unlocked caption that's too fast what it needs, or all that it can, at its end
and then its start. A first pass takes only the silence beside each. A second also pushes the captions
on that side, however many. One that's pushed may get shorter, but keeps the time needed to read it,
or 1 s if that's more, or all that it has if it has less. No start or end moves more than 0.5 s, and
retiming again counts afresh. Only times change, unless a long caption that was too brief to split
gains the time, and is then split.

## Replace
Find is one or more words. It matches exactly, including case, where no letter or digit comes directly
before or after it. A match lies within one caption, where a line break counts as a space and tags
count for nothing. Matches are taken from left to right and don't overlap, and what's put in isn't
searched again. An empty Replace erases them. Both fields ignore spare spaces, and Enter does nothing
while Find is blank.

Each changed caption, locked or not, ends up as if you'd retyped it: broken afresh, split if it needs
more than two lines, and removed if nothing is left. The whole replacement is refused if no caption
would be left, or if words would turn into a tag. It's one step to undo, unless nothing changes. The
cursor stays put if its caption is unchanged, and otherwise stays close by.

## Tags
A tag is `<i>`, `<b>`, `<u>`, `<font>` with any attributes, or the closing form of one, in either
case. So is a code from `{\` to the next `}`, such as `{\an8}`. Anything else is text, including
`<laughs>` and a tag that's only half typed.

Tags are in the text that you edit, and are saved as written. They count for nothing in speed, width
or timing, and the lines and the list on the screen leave them out. Enter inside one is refused. A
split closes the tags that are open and opens them again in the next part, and a code that starts the
caption starts every part. A join closes any tag that the first caption left open.

Codes are never read, so one that switches a style, such as `{\i1}` or `{\i0}`, isn't closed and
opened again as `<i>` is. In a player that knows them, a split or a join can change which words are
italic.

## No-break spaces
A no-break space (U+00A0) holds a word together where, tags aside, it has that word's characters on
both sides, as between `10` and `m`. At either end of a line, or beside an ordinary space, it counts as
an ordinary space and is saved as one would be. That's so whether it's read, typed, pasted or left by a
replacement, and in Find and Replace.

## Speakers
A word that starts with a hyphen marks a new speaker if the word before it ends a sentence. A new
speaker starts a line, and a caption that then needs more than two lines is split. This has some limits:

- A sentence ends in `.`, `?`, `!`, `…`, `。`, `？` or `！`, perhaps with closing quotes after it.
  `Dr.`, `Mr.`, `Mrs.`, `Ms.`, `Prof.`, `e.g.` and `i.e.` don't end one, but other abbreviations do.
- After anything else, such as `- Well,`, `- [laughs]` or `- I was--`, the next speaker isn't noticed,
  and may share the line.
- Only the keyboard's hyphen counts, and not `–`, `—` or a name. Any word that starts with it does,
  so `-5` or `--` after a sentence starts a line too.
- If a part would get under a millisecond, the caption stays whole and is marked too wide. Of three
  or more speakers, some then share a line.

## What's proved
These hold for any captions. They're about commands that finish, and don't rule out a panic. Words
and characters here are those outside tags.

- **No overlaps.** The captions in the editor are always in order, and no two overlap.
- **Times.** Typing, a split or a join keeps the outer start and end, and leaves the other captions
  alone. The parts have no gaps, and each one's time is within a millisecond of its share of the
  characters. Sharing the time fails only if a share would be less than a millisecond.
- **Words.** The captions being edited have just the words in the text field, in order. If it's
  emptied they're removed, unless there are no others. Breaking lines, splits, joins and borrowing
  keep every word, in order.
- **No-break spaces.** Making those outside a word ordinary changes no other character. The words in
  this list are the ones that then result. Which no-break spaces are outside a word is only tested.
- **Lines.** A line fits if it's within the width and has one speaker. A caption has one or two
  lines, and they fit if any break between its words would. A text that fits isn't split
  automatically. Each part of one that doesn't will fit, unless it has a word that's wider than a
  line. Typed text is split like that whenever it has a millisecond for each character.
- **Speakers.** No part of an automatic split has more than two speakers, and in a caption that has
  two, each has a line. Which words mark a speaker is only tested.
- **Locks.** Borrowing never changes a locked caption. A join is refused if one of the two is locked.
  Two unlocked captions with no `<` or `{` can always be joined. The parts of a locked caption are
  locked, and locking changes nothing else.
- **Borrowing with Ctrl-T.** It takes just the time that's offered, even if the caption is then split,
  and every other caption keeps its text and its duration. It takes what's needed, or else all there
  is, starting with the time after. Neighbors move only when there's no silence beside the caption,
  and each by exactly what the caption gains on that side.
- **Recut.** It keeps every word, in order, and every locked caption. A run that's cut again keeps its
  outer start and end, and its new captions fit as the parts of any split do.
  - Only tests check which captions make a run, that the others are left alone, the times of the cuts,
    and that a second Recut changes nothing.
- **Retime.** It keeps every word, in order, and every locked caption. If every caption fits on two
  lines, it changes only times, moves no start or end by more than 0.5 s, and leaves each caption
  readable or with at least the time that it had. No part of one that it splits is faster than the
  whole was.
  - Only tests check those limits on time in a file where any caption is too wide, how much each caption
    gains, and that a pushed one keeps its 1 s.
- **Replace.** A caption with no match keeps its text, tags, times and lock. If anything changed, one
  undo brings back every caption exactly. If nothing did, the cursor and the steps to undo are untouched.
  - Every replacement is checked as it runs, to see that each match is replaced and no other word
    changes. If that check fails, the whole replacement is refused.
  - Only tests check that a changed caption gets the times, lines and lock that retyping would give it,
    where its tags end up, that spare spaces in the fields are ignored, the count of matches, and that
    a good replacement is never refused.
- **Too fast.** The captions that are found are exactly those whose characters a second are over the
  limit, each once and in order. A save opens the list exactly when there are some.
- **Refusals.** A split, join, borrow, lock, replacement, undo or redo that's refused changes nothing.
- **Saving.** Laying a caption out to be saved keeps its times and its text, tags and all, on at most
  two lines. Files are only replaced or removed whole, and work counts as saved only if the save
  succeeded.
  - Only tests check that every caption then reaches the file, and that a save asks before it replaces
    someone else's changes.

## Where the proofs stop, and tests take over
- **Keys and the screen.** Only tests check that each key asks for the right change, what the text
  field does with it, where the cursor lands, other undoing, and what the screen, the offers and the
  list show. Random keys are pressed on generated files, with rules 1 to 5, 9, 10 and 12 of NOTES.md
  checked as they go. Rules 6 and 7 are then checked against the saved file.
- **Recut, Retime and Replace.** Each is compared with a slow model on generated files, and run on
  100,000 captions.
- **Characters.** The proofs take the `unicode` library's count for each word as given. What counts as
  a letter or digit, for Recut's runs and Replace's matches, is only tested.
- **Tags.** Only tests check what counts as one, that each is kept as written, and how they're closed
  and opened at a split or a join. Generated files are opened, split, joined and saved with their tags
  and without, and the two have to agree, with every word still in its style.
- **No-break spaces.** Generated texts are opened, edited and saved with them, and with ordinary spaces
  where a slow model puts those, and the two have to agree.
- **Line breaks.** Only tests check which break is best, among those that fit.
- **Files.** Reading and writing SubRip, repairing a rough file, and saving and restoring locks are
  only tested. The tests use generated files with rough layouts and damaged times, kills, power cuts
  and a failing disk during a save, two editors at once, and 100 hours of captions. What's saved is
  what's opened, apart from the `-->` that NOTES.md mentions. Locks and rescued work are tested with
  a name of every length up to 255 bytes.

These are checked as the program runs, and not proved:

- A caption lasts at least a millisecond, and ends by 99:59:59,999.
- Opening a file, Recut, Retime and Replace put the captions in order, with no overlaps.
- A caption's text, with its tags taken out, has just the words that the proofs are about, and no
  line break. The same goes for each of its lines.
- A caption keeps a no-break space only inside a word or a tag.
- A join changes no word. Nor does putting back a space that was typed just before a command.
