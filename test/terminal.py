# Runs the built program, PROGRAM, on a terminal whose screen a script can read.
import contextlib
import fcntl
import os
import pty
import re
import select
import struct
import subprocess
import termios
import time

PATIENCE_SECONDS = 60
UP, DOWN, RIGHT, LEFT, HOME, END = "\x1b[A", "\x1b[B", "\x1b[C", "\x1b[D", "\x1b[H", "\x1b[F"
REDRAW = "\x0c"
FRAME_END = b"\x1b[?2026l"


def pasted(text):
    return f"\x1b[200~{text}\x1b[201~"


class Terminal:
    """Keeps the screen, by following the few escape sequences that the program draws with."""

    def __init__(self, program, descriptor, rows, columns):
        self.program, self.descriptor, self.unread = program, descriptor, b""
        self.lines, self.row, self.column = [[" "] * columns for _ in range(rows)], 0, 0

    def text(self):
        return "\n".join("".join(line) for line in self.lines)

    def draw(self, frame):
        for numbers, command, char in re.findall(r"\x1b\[([0-9;?]*)([A-Za-z])|(.)", frame):
            if command == "H":
                self.row, self.column = (int(n) - 1 for n in (numbers or "1;1").split(";"))
            elif command in ("J", "K"):
                for row in range(len(self.lines)) if command == "J" else [self.row]:
                    self.lines[row] = [" "] * len(self.lines[row])
            elif char:
                self.lines[self.row][self.column] = char
                self.column += 1

    def read(self, seconds):
        if select.select([self.descriptor], [], [], seconds)[0]:
            self.unread += os.read(self.descriptor, 1 << 16)
            *frames, self.unread = self.unread.split(FRAME_END)
            self.draw(b"".join(frames).decode())

    def wait(self, seconds):
        end = time.monotonic() + seconds
        while (left := end - time.monotonic()) > 0:
            self.read(left)

    def press(self, keys, is_done):
        """Returns the seconds until the screen is as it should be."""
        started = time.monotonic()
        os.write(self.descriptor, keys.encode())
        while not is_done():
            assert time.monotonic() - started < PATIENCE_SECONDS, f"after {keys!r}\n{self.text()}"
            self.read(1)
        seconds = time.monotonic() - started
        print(f"  {keys[:40]!r}: {seconds:.3f} s")
        return seconds

    def press_and_see(self, keys, *texts):
        def sees_all():
            return all(text in self.text() for text in texts)

        assert not sees_all(), f"{keys!r} wouldn't have to do anything\n{self.text()}"
        return self.press(keys, sees_all)

    def type_slowly(self, keys):
        """Presses five keys a second."""
        for key in keys:
            os.write(self.descriptor, key.encode())
            self.wait(0.2)

    def quit(self, keys="q"):
        os.write(self.descriptor, keys.encode())
        assert self.program.wait(PATIENCE_SECONDS) == 0


@contextlib.contextmanager
def running(path, rows=24, columns=80):
    """Opens the file in the program, and gives its terminal."""
    descriptor, child_side = pty.openpty()
    fcntl.ioctl(descriptor, termios.TIOCSWINSZ, struct.pack("HHHH", rows, columns, 0, 0))
    program = subprocess.Popen(
        [os.environ["PROGRAM"], path], stdin=child_side, stdout=child_side, stderr=child_side
    )
    try:
        terminal = Terminal(program, descriptor, rows, columns)
        terminal.press_and_see("", "confirmed")
        yield terminal
    finally:
        program.kill()
