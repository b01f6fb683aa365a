#!/usr/bin/env python3
"""Runs the built program, $PROGRAM, on the largest screen, nearly all lit, for the most days."""
import fcntl
import os
import pty
import select
import struct
import subprocess
import termios
import time

# This leaves just enough room for the built-in patterns.
with open("full.face", "w") as design:
    print("screen 64\nicon at 0,0", file=design)
    for y in range(-63, 64, 2):
        print("".join("#" if x * x + y * y <= 59 * 59 else "." for x in range(-63, 64, 2)), file=design)

keyboard, terminal = pty.openpty()
fcntl.ioctl(terminal, termios.TIOCSWINSZ, struct.pack("4H", 42, 150, 0, 0))
command = [os.environ["PROGRAM"], "full.face", "--days", "365"]
program = subprocess.Popen(command, stdin=terminal, stdout=terminal)


def press(key, expected):
    os.write(keyboard, key)
    output, deadline = b"", time.monotonic() + 20
    while expected not in output:
        assert time.monotonic() < deadline, f"{key} didn't show {expected}"
        if select.select([keyboard], [], [], 0.1)[0]:
            output += os.read(keyboard, 65536)
    assert b"rejected" not in output


try:
    press(b"", b"TOO MUCH")
    press(b"e", b"peak 525,600 min")
    press(b"r", b"Reloaded")

    # The reload is slow, and the notice's time starts only once it's drawn.
    drawn = time.monotonic()
    press(b"", b"r reload")
    assert time.monotonic() - drawn > 1.5, "the notice went too soon"
    press(b"w", b"peak 524,160 min")
    press(b"s", b"no wear yet")

    # A day is then worth 900 minutes at 99% and 540 at 33%, which is 1,069.2.
    with open("full.face", "a") as design:
        print("dim to 99%\ndim to 33% during 22:00-07:00", file=design)
    press(b"re", b"390,258")
    press(b"b", b"525,600")
    press(b"r ", b"playing")
    press(b"eb", b"390,258")

    # About 85% of the pixels are lit, so the 900 minutes are now at 50%, and a day is worth 628.2.
    with open("full.face", "a") as design:
        print("dim to 50% above 80%\ndim to 1% above 90%", file=design)
    press(b"r", b"229,293")
    press(b"q", b"\x1b[?1049l")  # The program leaves the alternate screen.
    assert program.wait(20) == 0
finally:
    program.kill()
