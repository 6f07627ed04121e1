"""Runs the built program on a terminal of its own, for the scripts beside this file."""
import contextlib
import fcntl
import os
import pty
import re
import select
import struct
import subprocess
import termios
import time

ENTER, TAB, UP, DOWN, CTRL_END = b"\r", b"\t", b"\x1b[A", b"\x1b[B", b"\x1b[1;5F"
CTRL_G, CTRL_Q, CTRL_S, CTRL_T, CTRL_X = b"\x07", b"\x11", b"\x13", b"\x14", b"\x18"


def stamp(ms):
    return f"{ms // 3600000:02}:{ms // 60000 % 60:02}:{ms // 1000 % 60:02},{ms % 1000:03}"


def milliseconds(text):
    hours, minutes, seconds, ms = map(int, re.split("[:,]", text))
    return ((hours * 60 + minutes) * 60 + seconds) * 1000 + ms


@contextlib.contextmanager
def editing(path):
    """Opens the file, and gives a function that presses keys. The program has to end cleanly."""
    terminal, program_side = pty.openpty()
    fcntl.ioctl(terminal, termios.TIOCSWINSZ, struct.pack("4H", 24, 80, 0, 0))
    program = subprocess.Popen(
        [os.environ["PROGRAM"], path],
        stdin=program_side,
        stdout=program_side,
        stderr=program_side,
        start_new_session=True,
        preexec_fn=lambda: fcntl.ioctl(0, termios.TIOCSCTTY, 0),
    )
    os.close(program_side)

    def press(keys, expected):
        """Returns what's written up to `expected`, or if that's None, until the program ends."""
        began, output = time.monotonic(), b""
        os.write(terminal, keys)
        while expected is None or expected not in output:
            assert select.select([terminal], [], [], 60)[0], f"no answer to {keys}"
            try:
                chunk = os.read(terminal, 1 << 16)
            except OSError:  # Linux reports a closed terminal as an error.
                chunk = b""
            if not chunk:
                assert expected is None, output[-2000:]
                break
            output += chunk
        print(f"{keys[:24]}: {time.monotonic() - began:.2f} s")
        return output

    try:
        press(b"", b"quit")
        yield press
        assert program.wait(10) == 0
    finally:
        program.kill()
