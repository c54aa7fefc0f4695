#!/usr/bin/env python3
"""Starts the built program with a list that's larger than any dictionary, and plays some turns."""
import fcntl
import itertools
import os
import pty
import re
import select
import struct
import subprocess
import termios

CONSONANTS = "bcdfghjklmnpqrstvwxyz"

# These are 972,405 words, and all of them are playable.
with open("huge.txt", "w") as words:
    for letters in itertools.product(CONSONANTS, CONSONANTS, "aeiou", CONSONANTS, CONSONANTS):
        words.write("".join(letters) + "\n")

terminal, child_end = pty.openpty()
fcntl.ioctl(terminal, termios.TIOCSWINSZ, struct.pack("HHHH", 24, 80, 0, 0))
game = subprocess.Popen(
    [os.environ["PROGRAM"], "--words", "huge.txt", "--seed", "7"],
    stdin=child_end,
    stdout=child_end,
    env={**os.environ, "TERM": "xterm-256color"},
)


def wait_for(*texts):
    seen = b""
    while not all(text.encode() in seen for text in texts):
        assert select.select([terminal], [], [], 30)[0], f"it didn't show {texts}, but {seen}"

        # A plain space can be sent as a move of the cursor.
        seen = re.sub(rb"\x1b\[\d+;\d+H", b" ", seen + os.read(terminal, 65536))


try:
    wait_for("Your list: 972405 used, 0 left out.", "Press Enter to play.")
    os.write(terminal, b"\r")
    wait_for("seed 7")

    # This would be far too slow if a key cost time in proportion to the list.
    os.write(terminal, b" " * 1000 + b"w" * 1000 + b"rz" * 100 + b"q")
    wait_for("Leave the city?")
    os.write(terminal, b"y")
    wait_for("\x1b[?1049l")  # This leaves the full screen.
    assert game.wait(30) == 0
finally:
    game.kill()
