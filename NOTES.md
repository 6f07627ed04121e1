# Notes

## Open questions
- **Do narrow no-break spaces (U+202F) and figure spaces (U+2007) come under rule 17?** The ticket names
  only U+00A0, so the others are still part of any word that they touch.

## Rules that must always hold
1. Two captions are never on the screen at once, whatever I edit.
2. A split keeps the caption's start and end, and gives each part time in proportion to its text.
3. Borrowing time never moves a caption that I've locked.
4. Borrowing time for one caption with Ctrl-T never makes another harder to read.
5. Splitting, joining and breaking lines never lose, add or reorder my words, and no caption has
   more than two lines.
6. What I save is what I get back, to the millisecond, and saving it again changes nothing. A save
   that fails doesn't damage the file.
7. After a save, every caption that's still too fast is listed, and no other is called too fast.
8. A file with tags gets the same times, lines and list of fast captions as that file without them,
   except that Recut leaves alone a caption that has a code.
9. Splitting, joining and breaking lines never damage a tag, and never change which words are italic,
   bold, underlined or in a font. Codes aren't read, so this doesn't cover a style that one sets.
10. Recutting never loses, adds, reorders or restyles a word, and recutting again straight away
    changes nothing.
11. Retiming never makes a readable caption too fast or a fast one faster, and never moves a start or
    an end by more than half a second.
12. Neither changes a locked caption or makes two overlap, and each does just what its offer said.
13. Replacing changes no word outside a match, and no caption that has none.
14. After a replacement, one Ctrl-Z brings back every caption exactly as it was.
15. However long my file's name is, closing the terminal keeps my unsaved work, and the next opening
    says where.
16. No word on the line of the times is dropped, other than a screen position.
17. A no-break space outside a word gives the same words, lines, times and list of fast captions as an
    ordinary space there.

Rules 6 and 7 have one accepted exception. SubRip has no escapes, so a line with `-->` and two colons
outside its tags is taken for times. `At 1:30 --> 2:45pm` is saved with `→`, but its speed is still
counted with `-->`. Someone else's file with such a line is refused.

Rule 15 has two limits, though the work is kept. It isn't named if the name that it's kept under isn't
UTF-8, and names that overflow the screen are cut off, as a fifth of 250 bytes is on 80 by 24.

## Other rules
- Files are SubRip in UTF-8.
- A file with damaged times, words on the line of the times, a number with no times after it, or a
  caption that ends before it starts, is refused with its line number. README.md says what counts as
  damaged times. The latest time is 99:59:59,999.
- Captions needn't have numbers, or blank lines between them. Digits that could be either a caption's
  number or the last words of the one before are a number if that one had a number, or if they're the
  caption's position in the file.
- Opening a file sorts its captions, drops blank ones, joins those that start together, ends each no
  later than the next starts, and gives a millisecond to one that has none. The status line says so.
- A line break prefers the end of a sentence, then other punctuation, then a place before an English
  conjunction, weighed against even lines. A word is never cut.
- A new speaker starts a line, as README.md says. The file's other line breaks aren't kept: each
  becomes a space. Text without spaces isn't catered for, so it's never broken for the user, and it
  gains a space at a line break or a join.
- Reading speed and line width count the characters that a person sees, with spaces, and the line
  break as one space. An accent that follows a space is a character of its own.
- Several no-break spaces in a row hold a word together as one does. One that's inside a tag stays as
  written, and one that's inside a word is only found by another in Find. The ends of Find and Replace
  count as the ends of a line, and the rule covers the lines of numbers and times too.
- A no-break space that's typed outside a word holds once a letter puts it inside one. It becomes
  ordinary for good when the cursor leaves the caption. It does at a command such as Ctrl-L too, unless
  it's beside the cursor, tags aside, and the text isn't split there.
- A tag ends at its first `>`, and can't have a `<` inside it. A line break inside one in the file
  becomes a space. A caption that has only tags is blank.
- A tag that has spaces around it goes with the next word, unless it's a closing one. Enter cuts
  at the space between two words, whichever side of their tags the cursor is on.
- A closing tag ends the latest open tag of its kind, and does nothing if there's none. One that the
  editor adds has its opening tag's case. The last part of a split leaves open what the caption did.
- Every code before a caption's first word counts as starting it, even after `<i>`. A part that
  already starts with those codes doesn't get them twice.
- A join is refused if it would turn words into a tag, as with `{\a` and `b}`. So is a file in which
  two such captions start together.
- Exactly the limit isn't too fast. The speed on the screen is rounded up to a tenth.
- A text that needs more than two lines is split near punctuation, on opening too. If a part would get
  less than a millisecond, it stays whole, on two lines that are marked too wide.
- Erasing all of a caption's text removes it and leaves silence. The only caption keeps its text.
- Enter inside a word is refused. Text with no spaces is split by typing one first.
- A split's shares leave out the space that it replaces. A join takes in any silence between the two
  captions, and if the text then needs more than two lines, it's split afresh.
- All the typing in one visit to a caption is one step to undo. Ctrl-T and Ctrl-L are steps of their
  own, and typing goes on after them just where it was.
- A save replaces the file, numbered from 1, with LF line endings, no byte-order mark and no screen
  positions. It asks first if something else has changed the file or its locks.
- Borrowing takes only what's needed, from the silence after and then before. Once there's none, a
  second offer slides the unlocked caption on either side into its own silence, without shortening it.
  The last caption may borrow past the recording's end, which isn't known.
- The offers count what's been typed. Applying one while a caption's text is erased removes that
  caption, as leaving it does. A cursor among the tags around a word goes to the word's edge, if its
  caption's text changes.
- For Recut and Replace, a letter's accents and vowel signs are part of it, and any numeral is a digit,
  such as `²` or `〇`. A code anywhere in a caption keeps it out of a run.
- Recut's cut inside a caption shares that caption's time between the text on its two sides, rounded
  down. That's so even in one of a few milliseconds, where Enter would be refused or would cut again.
- In Retime, a reserve goes by the caption's duration when it's pushed, so none loses what it has
  gained. If a caption gains so little that splitting it would round a part to a higher speed than
  it had, it stays whole and keeps its old duration.
- Find sees only what a viewer reads, so a tag can't be found or replaced.
- A match may have tags inside it, which are kept and come after what's put in. So that has the style
  of the match's first character. Tags in Replace count as if they'd been typed there, and those around
  an erased match stay, even if they're then around nothing.
- Replacing words with themselves counts the matches and changes nothing. A refusal closes the box too.
- Replace counts what's been typed. If it changes anything while a caption's text is erased, that
  caption is removed, as leaving it does.
- If Replace changes the cursor's caption, the cursor goes to the end of the word that's as far through
  the new text, or stays at the start. If it removes that caption, the cursor goes to the start of the
  next, or else to the end of the last.
- A locked caption can't borrow, be slid or be joined. It can be reworded, erased or split, and its
  parts are then locked.
- Locks are saved as times in FILE.locks, and lock every caption that's shown during them. A save that
  fails partway may leave extra locks, but loses none. If that file is damaged, FILE is refused.
- Locks go by the file's name. A file that's renamed, copied or opened through a link has none, without
  warning, unless its file of locks is renamed to match.
- A signal, a closed terminal or Ctrl-C in a dialog puts unsaved work in FILE.unsaved-N.srt, or prints
  it if that fails. N is the first number that's free. Opening FILE names every such file.
- The short names in README.md are used only where the disk refuses the usual one, or where the short
  one is there and the usual one isn't, as in a folder that came from another disk.
