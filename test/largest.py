#!/usr/bin/env python3
"""Runs the built program, $PROGRAM, on the largest screen, nearly all lit, for the most days."""
import os
import pty
import subprocess
import time

from keyboard import Keyboard, set_size

# This leaves just enough room for the built-in patterns.
with open("full.face", "w") as design:
    print("screen 64\nicon at 0,0", file=design)
    for y in range(-63, 64, 2):
        print("".join("#" if x * x + y * y <= 59 * 59 else "." for x in range(-63, 64, 2)), file=design)

user_end, terminal = pty.openpty()
set_size(terminal, 150, 42)
keyboard = Keyboard(user_end, "full.face")
command = [os.environ["PROGRAM"], "full.face", "--days", "365"]
program = subprocess.Popen(command, stdin=terminal, stdout=terminal)


def press(keys, expected):
    keyboard.press(keys, expected)
    assert b"rejected" not in keyboard.output


try:
    press("", "TOO MUCH")
    press("e", "peak 525,600 min")
    press("r", "Reloaded")

    # The reload is slow, and the notice's time starts only once it's drawn.
    drawn = time.monotonic()
    press("", "r reload")
    assert time.monotonic() - drawn > 1.5, "the notice went too soon"
    press("w", "peak 524,160 min")
    press("s", "no wear yet")

    # A day is then worth 900 minutes at 99% and 540 at 33%, which is 1,069.2.
    with open("full.face", "a") as design:
        print("dim to 99%\ndim to 33% during 22:00-07:00", file=design)
    press("re", "390,258")
    press("b", "525,600")
    press("r ", "playing")
    press("eb", "390,258")

    # About 85% of the pixels are lit, so the 900 minutes are now at 50%, and a day is worth 628.2.
    with open("full.face", "a") as design:
        print("dim to 50% above 80%\ndim to 1% above 90%", file=design)
    press("r", "229,293")
    press("q", "\x1b[?1049l")  # The program leaves the alternate screen.
    assert program.wait(20) == 0
finally:
    program.kill()
