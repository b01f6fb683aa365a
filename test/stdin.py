#!/usr/bin/env python3
"""Gives the built program, $PROGRAM, a design on standard input, and types on its terminal."""
import os
import pty
import signal

from keyboard import Keyboard, set_size

# This is examples/runner.face, without its comments.
DESIGN = """screen 27
digits HH:MM at 5,11
icon at 11,4\n##.##\n#####\n.###.\n..#..
icon at 12,18 during 22:00-07:00\n.##\n##.\n##.\n.##
digits 84 at 10,18 during 07:00-22:00
icon at 5,6 during 06:45-07:15\n.##.\n.##.\n####
pattern leap every 15: 0,0 5,0 0,5 -5,0 0,-5
"""

with open("runner.face", "w") as design:
    design.write(DESIGN)


def run(command, steps, exit_code):
    """Runs a shell command on a terminal. Each step is some keys, and the texts that they bring."""
    shell, user_end = pty.fork()
    if shell == 0:
        set_size(0, 80, 24)
        os.execvp("sh", ["sh", "-c", command.replace("wear", '"$PROGRAM"') + '; echo "exit $?."'])

    try:
        keyboard = Keyboard(user_end, command)
        for keys, *expected in steps:
            keyboard.press(keys, *expected)
        keyboard.wait_for(f"exit {exit_code}.")
    finally:
        os.killpg(shell, signal.SIGKILL)
        os.waitpid(shell, 0)
        os.close(user_end)


PEAKS = ("peak  10,080 min", "peak   6,240 min")

# Ctrl-L draws the whole screen again.
PLAYS = [("", "playing"), ("e", *PEAKS), ("r", "Not reloaded"), ("\x1b", "Face"), ("\x0c", *PEAKS), ("q",)]

run("cat runner.face | wear /dev/stdin", PLAYS, 0)
run("wear /dev/stdin < runner.face", PLAYS, 0)
run("cat runner.face | wear /dev/fd/0", PLAYS, 0)
run("(head -n 2 runner.face; sleep 1; tail -n +3 runner.face) | wear /dev/stdin", PLAYS, 0)
run("yes | wear runner.face", [("", "can't use the terminal")], 1)
run("echo screen 99 | wear /dev/stdin", [("", "line 1: ")], 1)
run(r"printf 'screen 9\n// \377' | wear /dev/stdin", [("", "/dev/stdin: it isn't UTF-8 text")], 1)
run("cat runner.face | wear -", [("", "isn't accepted")], 2)
