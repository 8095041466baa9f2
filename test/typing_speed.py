#!/usr/bin/env python3
# Types into a large sample in the built program, PROGRAM, and compares each wait with a paste's.
import json
import os
import tempfile

from designs import orders_with_notes, write_csv, write_json
from terminal import HOME, LEFT, RIGHT, UP, pasted, running

# Other programs may be using the machine.
SLACK_SECONDS = 0.5
ADDRESS = "Leave at the side door, 14 Station Road"


def type_an_address(folder):
    design = orders_with_notes(20_000)
    rows = design["rows"]
    path = os.path.join(folder, "orders.csv")
    write_csv(design, path, encoding="utf-8", line_end="\n")

    with running(path) as terminal:
        terminal.press_and_see(RIGHT * 11 + "\r", "escape cancel")
        paste = terminal.press(
            pasted(ADDRESS),
            lambda: f"3{ADDRESS}" in terminal.text() and "Checking" not in terminal.text(),
        )
        after_paste = terminal.text()
        assert "551 guesses" in after_paste

    with running(path) as terminal:
        terminal.press_and_see(RIGHT * 11 + "\r", "escape cancel")
        terminal.type_slowly(ADDRESS[:-1])
        wait = terminal.press(ADDRESS[-1], lambda: terminal.text() == after_paste)
        print(f"20,000 rows: a paste takes {paste:.2f} s, and the last key {wait:.2f} s")
        assert wait < 3 * paste + SLACK_SECONDS

    with running(path) as terminal:
        for keys, value in [(f"{RIGHT * 11}\r{ADDRESS}\rs", f"3{ADDRESS}"), ("us", "3")]:
            terminal.press("1", lambda: "Saved" not in terminal.text())
            terminal.press_and_see(keys, "Saved")
            with open(os.path.join(folder, "orders.json")) as file:
                assert json.load(file)["rows"] == [rows[0][:-1] + [value]] + rows[1:]


def type_anywhere(folder):
    """No key in any text may cost a pass over the sample, even while the rules are behind."""
    design = orders_with_notes(100_000)
    design["confirmed"] = [{"given": ["order"], "decided": "customer"}]
    path = os.path.join(folder, "large.json")
    write_json(design, path)

    with running(path) as terminal:
        terminal.press_and_see(RIGHT + "\r", "escape cancel")
        paste = terminal.press_and_see(pasted("!"), "confirmed, broken")

        def answers_at_once(keys, is_done):
            assert terminal.press(keys, is_done) < paste / 4 + SLACK_SECONDS

        print(f"100,000 rows: a paste takes {paste:.2f} s")
        answers_at_once("\x1b", lambda: "escape cancel" not in terminal.text())
        for start in ["\r", "e", "\x7f", f"{UP}\r", "S", "2S"]:
            print(f"typing after {start!r}")
            terminal.press_and_see(start, "escape cancel")
            answers_at_once("long " * 60 + "END", lambda: "END" in terminal.text())

            # By now the rules are being worked out.
            terminal.wait(0.5)
            answers_at_once((LEFT + RIGHT) * 100 + HOME, lambda: "END" not in terminal.text())
            answers_at_once("\x1b", lambda: "escape cancel" not in terminal.text())


with tempfile.TemporaryDirectory() as folder:
    type_an_address(folder)
    type_anywhere(folder)
