#!/usr/bin/env python3
"""Edits and saves 100 hours of captions, which is as long as a SubRip file can be."""
import re

from driver import CTRL_END, CTRL_Q, CTRL_S, CTRL_T, editing, milliseconds, stamp

COUNT = 119_999
TEXT = "The moon pulls on the water, and the sea rises."
COLORED = " ".join(f'<font color="#E5E5E5">{word}</font>' for word in TEXT.split())
DIALOGUE = "- Is it the moon? - Yes."


def untagged(text):
    return re.sub("<[^>]*>", "", text)


# The first caption is a whole transcript in italics, and every tenth of the others is too fast.
texts = ["<i>" + " ".join([TEXT] * 200) + "</i>"] + [TEXT] * (COUNT - 1)
for at in range(7, COUNT - 1, 7):
    texts[at] = COLORED if at % 2 == 0 else DIALOGUE
with open("long.srt", "w") as file:
    for at, text in enumerate(texts):
        end = at * 3000 + (2000 if at % 10 == 0 else 2900)
        file.write(f"{at + 1}\n{stamp(at * 3000)} --> {stamp(end)}\n{text}\n\n")

with editing("long.srt") as press:
    press(CTRL_END + b" Bye now." + CTRL_T + CTRL_S, b"Saved.")
    printed = press(CTRL_Q, None).decode()

words, too_fast, last_end = [], [], 0
for block in open("long.srt").read().strip().split("\n\n"):
    number, times, *lines = block.split("\n")
    start, end = map(milliseconds, times.split(" --> "))
    assert last_end <= start < end, block
    assert 1 <= len(lines) <= 2 and all(len(untagged(line)) <= 42 for line in lines), block
    assert not any("? -" in line for line in lines), block
    text = " ".join(lines)
    if start < 2000:
        assert text.startswith("<i>") and text.endswith("</i>"), block
    words.append(text)
    if len(untagged(text)) * 1000 > 17 * (end - start):
        too_fast.append(number)
    last_end = end

assert " ".join(words).replace("</i> <i>", " ") == " ".join(texts) + " Bye now."
assert number not in too_fast, "the last caption didn't borrow"
assert re.findall(r"^ *(\d+)  \d\d:", printed, re.MULTILINE) == too_fast
