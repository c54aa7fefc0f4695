"""What the scripts share: the built program on a terminal, and long word lists."""
import fcntl
import itertools
import os
import pty
import re
import select
import struct
import subprocess
import termios
import time


class Game:
    """The built program, on a terminal of its own. It may be silent for `patience` seconds."""

    def __init__(self, *arguments, patience=60):
        self.patience = patience
        self.terminal, child_end = pty.openpty()
        fcntl.ioctl(self.terminal, termios.TIOCSWINSZ, struct.pack("HHHH", 24, 80, 0, 0))
        self.output = b""
        self.process = subprocess.Popen(
            [os.environ["PROGRAM"], *arguments],
            stdin=child_end,
            stdout=child_end,
            stderr=child_end,
            env={**os.environ, "TERM": "xterm-256color"},
        )
        os.close(child_end)

    def __enter__(self):
        return self

    def __exit__(self, *_):
        self.process.kill()
        self.process.wait()
        os.close(self.terminal)

    def screen(self):
        rows, row, column = [[" "] * 80 for _ in range(24)], 0, 0
        pieces = re.findall(r"\x1b\[([?\d;]*)(.)|([^\x1b]+)", self.output.decode(errors="ignore"))
        for numbers, command, text in pieces:
            if command == "H":
                row, column = (int(number) - 1 for number in (numbers or "1;1").split(";"))
            elif command == "K":
                rows[row][column:] = " " * (80 - column)
            rows[row][column : column + len(text)] = text
            column += len(text)
        return "\n".join("".join(cells) for cells in rows)

    def press(self, keys, expected):
        """Types the keys, and returns how long it took for the screen to show the text."""
        return self.press_until(keys, lambda: expected in self.screen(), expected)

    def press_until(self, keys, is_done, goal):
        start = time.monotonic()
        os.write(self.terminal, keys.encode())
        while True:
            has_output = select.select([self.terminal], [], [], self.patience)[0]
            assert has_output, f"no {goal}: {self.screen()}"
            self.output += os.read(self.terminal, 65536)
            taken = time.monotonic() - start
            if is_done():
                return taken


def write_long_list(file, count):
    """Writes that many different words, up to 972,405, and all of them are playable."""
    consonants = "bcdfghjklmnpqrstvwxyz"
    spellings = itertools.product(consonants, consonants, "aeiou", consonants, consonants)
    with open(file, "w") as words:
        words.write("\n".join("".join(letters) for letters in itertools.islice(spellings, count)))
