#!/usr/bin/env python3
"""Recuts, retimes and replaces in 100,000 captions, in the shapes that could take quadratic time."""
import random
import re
import time

from driver import CTRL_END, CTRL_G, CTRL_Q, CTRL_S, CTRL_X, DOWN, ENTER, TAB, UP
from driver import editing, milliseconds, stamp

COUNT = 100_000
QUESTION = "Why are there two tides every day?"  # This needs 2.000 s.

# Each command is the keys to press, and what to wait for after them.
RECUT, RETIME = (
    [(CTRL_G, b"Retime"), ((DOWN + UP) * 100 + choice, b"unsaved")]
    for choice in [ENTER, DOWN + ENTER]
)


def replacing(find, by):
    return [(CTRL_X + find.encode() + TAB + by.encode() + ENTER, b"Replaced")]


def line_of_times(row):
    return f"{stamp(row[0])} --> {stamp(row[1])}\n"


def after(command, rows, locked=()):
    """Runs a command with the cursor in the last caption, and returns what's then saved."""
    with open("whole.srt", "w") as file:
        file.writelines(f"{line_of_times(row)}{row[2]}\n\n" for row in rows)
    with open("whole.srt.locks", "w") as file:
        file.writelines(line_of_times(row) for row in locked)

    with editing("whole.srt") as press:
        began = time.monotonic()
        press(CTRL_END, b"")
        for keys, expected in command:
            press(keys, expected)

        # This takes about a second, and the limit leaves room for a slow machine.
        assert time.monotonic() - began < 20
        press(CTRL_S, b"Saved.")
        press(CTRL_Q, None)

    saved = []
    for block in open("whole.srt").read().strip().split("\n\n"):
        _, times, *lines = block.split("\n")
        saved.append((*map(milliseconds, times.split(" --> ")), " ".join(lines)))
    assert all(first[0] < first[1] <= second[0] for first, second in zip(saved, saved[1:]))
    return saved


def words(rows):
    return [word for row in rows for word in re.sub("<[^>]*>", "", row[2]).split()]


# They're all in one run, and each has tags, one of which it leaves open.
random.seed(1)
PHRASES = ["the moon pulls", "and it rises. Then", "on the water, so", "we look at tides"]
rows = [
    (at * 2000, at * 2000 + 1900, '<i><font color="#E5E5E5">{}</font> {}'.format(*pair))
    for at in range(COUNT)
    for pair in [random.choices(PHRASES, k=2)]
]
saved = after(RECUT, rows)
assert words(saved) == words(rows) and len(saved) < COUNT * 2 // 3
assert (saved[0][0], saved[-1][1]) == (rows[0][0], rows[-1][1])

# No-break spaces outside their words make no difference.
padded = [(start, end, "\xa0" + text.replace("> ", ">\xa0 ") + "\xa0") for start, end, text in rows]
assert after(RECUT, padded) == saved

# Each has half a code, which nothing in the run ends.
rows = [(start, end, text + " {\\a") for start, end, text in rows]
assert words(after(RECUT, rows)) == words(rows)

# They all touch and are a millisecond too fast, and the last is locked. The only silence is before
# the first, so each of the first 500 pushes all those before it, and no other can gain.
rows = [(1000 + at * 1999, 1000 + (at + 1) * 1999, QUESTION) for at in range(COUNT)]
saved = after(RETIME, rows, locked=rows[-1:])
assert saved[:500] == [(500 + at * 2000, 2500 + at * 2000, QUESTION) for at in range(500)]
assert saved[500:] == rows[500:]

# With no lock, the last takes its millisecond from the silence after it, and can be pushed 499 more.
# So each of the first 499 pushes all those after it.
rows = [(at * 1999, (at + 1) * 1999, QUESTION) for at in range(COUNT)]
saved = after(RETIME, rows)
assert saved[:499] == [(at * 2000, (at + 1) * 2000, QUESTION) for at in range(499)]
assert saved[499:-1] == [(start + 499, end + 499, text) for start, end, text in rows[499:-1]]
assert saved[-1] == (rows[-1][0] + 499, rows[-1][1] + 500, QUESTION)

# Every caption has a match. Erasing removes half of them, and a long phrase splits the others.
TEXTS = ["um,", "<i>So, um, today we look at the tides,</i> and at <b>why</b> there are two."]
rows = [(at * 3000, at * 3000 + 2900, TEXTS[at % 2]) for at in range(COUNT)]
saved = after(replacing("um,", ""), rows)
assert saved == [(start, end, text.replace("um, ", "")) for start, end, text in rows[1::2]]

PHRASE = "as I was just saying to you all,"
saved = after(replacing("um,", PHRASE), rows, locked=rows[::3])
assert words(saved) == words([(start, end, text.replace("um,", PHRASE)) for start, end, text in rows])
assert len(saved) == COUNT * 3 // 2

# One caption has all the matches, since it's too brief to be split. Each key redraws all of its
# text, so this one is smaller.
saved = after(replacing("um", "so"), [(0, 1, "<i>um</i> hum " * 20_000)])
assert saved == [(0, 1, " ".join(["<i>so</i> hum"] * 20_000))]

# The same, where each erased word leaves a no-break space outside the next.
saved = after(replacing("um", ""), [(0, 1, "<i>um</i>\xa0hum\xa0 " * 20_000)])
assert saved == [(0, 1, " ".join(["<i></i> hum"] * 20_000))]
