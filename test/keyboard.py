"""Types on a program's terminal, and waits for what it prints. The scripts here share this."""
import fcntl
import os
import select
import struct
import termios
import time


def set_size(terminal, columns, rows):
    fcntl.ioctl(terminal, termios.TIOCSWINSZ, struct.pack("4H", rows, columns, 0, 0))


class Keyboard:
    """The user's end of a pseudo-terminal. `name` says in a failure which run it was."""

    def __init__(self, descriptor, name):
        self.descriptor = descriptor
        self.name = name
        self.output = b""  # What has been read since the last press.

    def press(self, keys, *expected):
        """Types these keys, and waits for each of the texts to be printed after that."""
        self.output = b""
        os.write(self.descriptor, keys.encode())
        self.wait_for(*expected)

    def wait_for(self, *expected):
        """Waits until each of these texts has been printed since the last press."""
        deadline = time.monotonic() + 20
        while not all(text.encode() in self.output for text in expected):
            assert time.monotonic() < deadline, f"{self.name}: no {expected} in {self.output[-300:]}"
            if select.select([self.descriptor], [], [], 0.1)[0]:
                try:
                    self.output += os.read(self.descriptor, 65536)
                except OSError:
                    raise AssertionError(f"{self.name}: ended with {self.output[-300:]}") from None
