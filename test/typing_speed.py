#!/usr/bin/env python3
# Types into a large sample in the built program, PROGRAM, and compares each wait with a paste's.
import contextlib
import fcntl
import json
import os
import pty
import random
import re
import select
import struct
import subprocess
import tempfile
import termios
import time

PATIENCE_SECONDS = 60
# Other programs may be using the machine.
SLACK_SECONDS = 0.5
UP, RIGHT, LEFT, HOME = "\x1b[A", "\x1b[C", "\x1b[D", "\x1b[H"
FRAME_END = b"\x1b[?2026l"
ADDRESS = "Leave at the side door, 14 Station Road"


class Terminal:
    """Keeps the screen, by following the few escape sequences that the program draws with."""

    def __init__(self, descriptor):
        self.descriptor, self.unread = descriptor, b""
        self.lines, self.row, self.column = [[" "] * 80 for _ in range(24)], 0, 0

    def text(self):
        return "\n".join("".join(line) for line in self.lines)

    def draw(self, frame):
        for numbers, command, char in re.findall(r"\x1b\[([0-9;?]*)([A-Za-z])|(.)", frame):
            if command == "H":
                self.row, self.column = (int(n) - 1 for n in (numbers or "1;1").split(";"))
            elif command in ("J", "K"):
                for row in range(24) if command == "J" else [self.row]:
                    self.lines[row] = [" "] * 80
            elif char:
                self.lines[self.row][self.column] = char
                self.column += 1

    def read(self, seconds):
        if select.select([self.descriptor], [], [], seconds)[0]:
            self.unread += os.read(self.descriptor, 1 << 16)
            *frames, self.unread = self.unread.split(FRAME_END)
            self.draw(b"".join(frames).decode())

    def wait(self, seconds):
        end = time.monotonic() + seconds
        while (left := end - time.monotonic()) > 0:
            self.read(left)

    def press(self, keys, is_done):
        """Returns the seconds until the screen is as it should be."""
        started = time.monotonic()
        os.write(self.descriptor, keys.encode())
        while not is_done():
            assert time.monotonic() - started < PATIENCE_SECONDS, f"after {keys!r}\n{self.text()}"
            self.read(1)
        return time.monotonic() - started

    def press_and_see(self, keys, *texts):
        return self.press(keys, lambda: all(text in self.text() for text in texts))

    def type_slowly(self, keys):
        """Presses five keys a second."""
        for key in keys:
            os.write(self.descriptor, key.encode())
            self.wait(0.2)


@contextlib.contextmanager
def running(path):
    descriptor, child_side = pty.openpty()
    fcntl.ioctl(descriptor, termios.TIOCSWINSZ, struct.pack("HHHH", 24, 80, 0, 0))
    program = subprocess.Popen(
        [os.environ["PROGRAM"], path], stdin=child_side, stdout=child_side, stderr=child_side
    )
    try:
        terminal = Terminal(descriptor)
        terminal.press_and_see("", "confirmed")
        yield terminal
    finally:
        program.kill()


def orders(count):
    """Twelve columns. An order decides its customer, a product its price, and the rest is noise."""
    pick = random.Random(1).randrange
    names = "order customer product price qty discount ship pay status rep channel note".split()
    rows = []
    for line in range(count):
        order, product = line // 3, pick(200)
        facts = [order, f"C{order % 4999}", f"P{product}", product % 70]
        rows.append([str(it) for it in facts + [pick(k) for k in (9, 4, 3, 4, 4, 12, 3, 5)]])
    return names, rows


def pasted(text):
    return f"\x1b[200~{text}\x1b[201~"


def type_an_address(folder):
    names, rows = orders(20_000)
    path = os.path.join(folder, "orders.csv")
    with open(path, "w") as file:
        file.writelines(",".join(row) + "\n" for row in [names] + rows)

    with running(path) as terminal:
        terminal.press_and_see(RIGHT * 11 + "\r", "escape cancel")
        paste = terminal.press(
            pasted(ADDRESS),
            lambda: f"3{ADDRESS}" in terminal.text() and "Checking" not in terminal.text(),
        )
        after_paste = terminal.text()
        assert "551 guesses" in after_paste

    with running(path) as terminal:
        terminal.press_and_see(RIGHT * 11 + "\r", "escape cancel")
        terminal.type_slowly(ADDRESS[:-1])
        wait = terminal.press(ADDRESS[-1], lambda: terminal.text() == after_paste)
        print(f"20,000 rows: a paste takes {paste:.2f} s, and the last key {wait:.2f} s")
        assert wait < 3 * paste + SLACK_SECONDS

    with running(path) as terminal:
        for keys, value in [(f"{RIGHT * 11}\r{ADDRESS}\rs", f"3{ADDRESS}"), ("us", "3")]:
            terminal.press("1", lambda: "Saved" not in terminal.text())
            terminal.press_and_see(keys, "Saved")
            with open(os.path.join(folder, "orders.json")) as file:
                assert json.load(file)["rows"] == [rows[0][:-1] + [value]] + rows[1:]


def type_anywhere(folder):
    """No key in any text may cost a pass over the sample, even while the rules are behind."""
    names, rows = orders(100_000)
    confirmed = [{"given": ["order"], "decided": "customer"}]
    path = os.path.join(folder, "large.json")
    with open(path, "w") as file:
        json.dump({"columns": names, "rows": rows, "confirmed": confirmed}, file)

    with running(path) as terminal:
        terminal.press_and_see(RIGHT + "\r", "escape cancel")
        paste = terminal.press_and_see(pasted("!"), "confirmed, broken")

        def answers_at_once(keys, is_done):
            wait = terminal.press(keys, is_done)
            print(f"  {len(keys)} bytes: {wait:.2f} s")
            assert wait < paste / 4 + SLACK_SECONDS

        print(f"100,000 rows: a paste takes {paste:.2f} s")
        answers_at_once("\x1b", lambda: "escape cancel" not in terminal.text())
        for start in ["\r", "e", "\x7f", f"{UP}\r", "S", "2S"]:
            print(f"typing after {start!r}")
            terminal.press_and_see(start, "escape cancel")
            answers_at_once("long " * 60 + "END", lambda: "END" in terminal.text())

            # By now the rules are being worked out.
            terminal.wait(0.5)
            answers_at_once((LEFT + RIGHT) * 100 + HOME, lambda: "END" not in terminal.text())
            answers_at_once("\x1b", lambda: "escape cancel" not in terminal.text())


with tempfile.TemporaryDirectory() as folder:
    type_an_address(folder)
    type_anywhere(folder)
