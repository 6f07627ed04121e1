# Notes

## Rules that must always hold
1. Two captions are never on the screen at once, whatever I edit, recut or retime.
2. A split keeps the caption's start and end, and gives each part time in proportion to its text.
3. Borrowing time, Recut and Retime never change a caption that I've locked.
4. Borrowing time for one caption with Ctrl-T never makes another harder to read.
5. Splitting, joining, breaking lines and Recut never lose, add or reorder my words, and no caption
   has more than two lines.
6. What I save is what I get back, to the millisecond, and saving it again changes nothing. A save
   that fails doesn't damage the file.
7. After a save, every caption that's still too fast is listed, and no other is called too fast.
8. A file with tags gets the same times, lines and list of fast captions as that file without them,
   except that Recut leaves alone a caption that has a code.
9. Splitting, joining, breaking lines and Recut never damage a tag, and never change which words are
   italic, bold, underlined or in a font. This doesn't cover a style that a code sets.
10. Recut and Retime do just what their offers said, and a second Recut straight away changes nothing.
11. Retime never makes a readable caption too fast or a fast one faster, and never moves a start or
    an end by more than half a second.
12. Replacing changes no word outside a match, and no caption that has none. One Ctrl-Z then brings
    back every caption exactly as it was.
13. However long my file's name is, closing the terminal keeps my unsaved work, and the next opening
    says where.
14. No word on the line of the times is dropped, other than a screen position.
15. A no-break space outside a word gives the same words, lines, times and list of fast captions as an
    ordinary space there. That means U+00A0 alone: U+202F and U+2007 are part of any word they touch.

Rules 6 and 7 have one accepted exception. SubRip has no escapes, so a line with `-->` and two colons
outside its tags is taken for times. `At 1:30 --> 2:45pm` is saved with `→`, but its speed is still
counted with `-->`. Someone else's file with such a line is refused.

Rule 13 has two accepted limits, though the work is kept. It isn't named if the name that it's kept under
isn't UTF-8, and names that overflow the screen are cut off, as a fifth of 250 bytes is on 80 by 24.

## Other rules
These are the ones that neither SPEC.md nor README.md gives.

### Accepted limits
- SIGHUP, SIGINT, SIGQUIT and SIGTERM rescue unsaved work. Other signals, such as SIGUSR1, may not.
- Once a folder in the opened path is renamed, neither a save nor a rescue reaches it.
- An absurd width, such as 9999999999, can panic.
- A space just typed at a caption's end is dropped if Recut or Replace changes that caption.
- Repairs on opening don't count as unsaved changes.
- A new file of locks can be read only by its owner.

### Opening
- Files are in UTF-8. One is refused, with its line number, if it has a number with no times after it,
  or a caption that ends before it starts.
- Captions needn't have numbers, or blank lines between them. Digits that could be either a caption's
  number or the last words of the one before are a number if that one had a number, or if they're the
  caption's position in the file.
- Opening a file sorts its captions, drops blank ones, joins those that start together, ends each no
  later than the next starts, and gives a millisecond to one that has none. The status line says so.

### Lines and speed
- A line break prefers the end of a sentence, then other punctuation, then a place before an English
  conjunction, weighed against even lines. A word is never cut.
- The file's own line breaks aren't kept: each becomes a space.
- A text that needs more than two lines is split near punctuation, on opening too. If a part would get
  less than a millisecond, it stays whole, on two lines that are marked too wide.
- Text without spaces isn't catered for, so it's never broken for the user, and it gains a space at a
  line break or a join. Enter splits it only where a space has been typed.
- Reading speed and line width count the characters that a person sees, with spaces, and the line
  break as one space. An accent that follows a space is a character of its own.
- The speed on the screen is rounded up to a tenth.

### Editing
- A split's shares leave out the space that it replaces. A join takes in any silence between the two
  captions, and if the text then needs more than two lines, it's split afresh.
- An erased caption's time becomes silence.
- All the typing in one visit to a caption is one step to undo. Ctrl-T and Ctrl-L are steps of their
  own, and typing goes on after them just where it was.
- Ctrl-T slides a neighbor only into the silence just beyond it. The last caption may borrow past the
  recording's end, which isn't known.
- A locked caption can still be reworded or erased.

### Recut, Retime and Replace
- All three count what's been typed. If one changes anything while a caption's text is erased, that
  caption is removed, as leaving it does.
- For Recut and Replace, a letter's accents and vowel signs are part of it, and any numeral is a digit,
  such as `²` or `〇`.
- Recut's cut inside a caption shares that caption's time between the text on its two sides, rounded
  down. That's so even in one of a few milliseconds, where Enter would be refused or would cut again.
- The time that a caption keeps when Retime pushes it goes by its duration just then, so none loses what
  it has gained. If a caption gains so little that splitting it would round a part to a higher speed than
  it had, it stays whole and keeps its old duration.
- If Recut or Retime changes the text of the cursor's caption, a cursor among the tags around a word goes
  to the word's edge.
- A tag can't be found or replaced. Those inside a match are kept and come after what's put in, so that
  has the style of the match's first character. Tags in Replace count as if they'd been typed there, and
  those around an erased match stay, even if they're then around nothing.
- Replacing words with themselves counts the matches and changes nothing. A refusal closes the box too.
- If Replace changes the cursor's caption, the cursor goes to the end of the word that's as far through
  the new text, or stays at the start. If it removes that caption, the cursor goes to the start of the
  next, or else to the end of the last.

### Tags
- A tag ends at its first `>`, and can't have a `<` inside it. A line break inside one in the file
  becomes a space. A caption that has only tags is blank.
- A tag that has spaces around it goes with the next word, unless it's a closing one. Enter cuts
  at the space between two words, whichever side of their tags the cursor is on.
- A closing tag ends the latest open tag of its kind, and does nothing if there's none. One that the
  editor adds has its opening tag's case. The last part of a split leaves open what the caption did.
- Every code before a caption's first word counts as starting it, even after `<i>`. A part that
  already starts with those codes doesn't get them twice.
- A join is refused if it would turn words into a tag, as with `{\a` and `b}`. So is a file in which
  two such captions start together.

### No-break spaces
- Several in a row hold a word together as one does. One that's inside a tag stays as written, and one
  that's inside a word is only found by another in Find. The ends of Find and Replace count as the ends
  of a line, and rule 15 covers the lines of numbers and times too.
- One that's typed outside a word holds once a letter puts it inside one. It becomes ordinary for good
  when the cursor leaves the caption. It does at a command such as Ctrl-L too, unless it's beside the
  cursor, tags aside, and the text isn't split there.

### Saving, locks and rescued work
- A save numbers the captions from 1, with LF line endings and no byte-order mark. It asks first if
  something else has changed the file or its locks.
- Locks are saved as times, and lock every caption that's shown during them. A save that fails partway
  may leave extra locks, but loses none. If FILE.locks is damaged, FILE is refused.
- Locks go by the file's name. A file that's renamed, copied or opened through a link has none, without
  warning, unless its file of locks is renamed to match.
- Ctrl-C in a box rescues unsaved work, as closing the terminal does. A rescue takes the first N that's
  free for FILE.unsaved-N.srt, and prints the work if it can't be written.
- Where the disk allows a usual name, the short one is used only if it's there and the usual one isn't,
  as in a folder that came from another disk.
