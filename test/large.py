#!/usr/bin/env python3
# Opens samples far larger than anyone would type in the built program, PROGRAM, and goes through
# each screen. It prints how long each step took. It also saves under names that a fake disk lacks.
import contextlib
import csv
import fcntl
import json
import os
import pty
import random
import select
import struct
import subprocess
import tempfile
import termios
import time

PATIENCE_SECONDS = 60
DOWN, RIGHT, END = "\x1b[B", "\x1b[C", "\x1b[F"
# Ctrl-L draws the whole screen, and not just the letters that have changed.
REDRAW = "\x0c"


def orders(count):
    """Twelve columns, of which four follow from others and five are noise."""
    rng = random.Random(1)
    rows = []
    for line in range(count):
        order, product = line // 3, rng.randrange(50)
        customer = order % 40
        facts = [order, customer, customer % 7, product, product % 20, product % 5, line]
        rows.append([str(value) for value in facts + [rng.randrange(3) for _ in range(5)]])
    names = "order customer city product price shelf line a b c d e".split()
    rules = [("order", "customer"), ("customer", "city"), ("product", "price"), ("price", "shelf")]
    return {
        "columns": names,
        "rows": rows,
        "confirmed": [{"given": [given], "decided": decided} for given, decided in rules],
        "own_split": [[name] for name in names],
    }


def order_lines(count):
    """The example's six columns. An order decides its customer, and so its city."""
    rows = []
    for line in range(count):
        order, product = line // 3, line % 500
        customer = order % 997
        facts = [order, f"C{customer}", f"T{customer % 40}", f"P{product}", product % 70, line % 7]
        rows.append([str(value) for value in facts])
    return {"columns": "order customer city product price quantity".split(), "rows": rows}


def few_customers(count):
    """Five customers, whose rows all share one city. Two columns each decide the customer, and
    between them they tie each of a customer's rows to the next."""
    rows = []
    for line in range(count):
        customer = line * 5 // count
        order, invoice = f"{customer}-{line // 2}", f"{customer}-{(line + 1) // 2}"
        rows.append([order, invoice, f"C{customer}", f"T{customer % 2}"])
    rules = [("order", "customer"), ("invoice", "customer"), ("customer", "city")]
    return {
        "columns": ["order", "invoice", "customer", "city"],
        "rows": rows,
        "confirmed": [{"given": [given], "decided": decided} for given, decided in rules],
        # Only a chain of rules finds Table 1's repeats.
        "own_split": [["order", "invoice", "city"], ["order", "customer"]],
    }


def wide(width, count):
    """Each even column decides the next."""
    rng = random.Random(2)
    names = [f"c{at}" for at in range(width)]
    pairs = [[rng.randrange(9) for _ in range(width // 2)] for _ in range(count)]
    return {
        "columns": names,
        "rows": [[str(value) for key in row for value in (key, key % 4)] for row in pairs],
        "confirmed": [{"given": [names[at]], "decided": names[at + 1]} for at in range(0, width, 2)],
        "own_split": [[name] for name in names],
    }


def press(terminal, keys, expected):
    """Returns the seconds that it took to show what's expected."""
    started, output = time.monotonic(), b""
    os.write(terminal, keys.encode())
    while expected.encode() not in output:
        ready, _, _ = select.select([terminal], [], [], PATIENCE_SECONDS)
        assert ready, f"after {keys!r}, it didn't show {expected!r}"
        output += os.read(terminal, 1 << 16)
    seconds = time.monotonic() - started
    print(f"  {keys!r}: {seconds:.3f} s")
    return seconds


@contextlib.contextmanager
def running(design, path, rows, columns):
    """Opens the design in the program, and gives its terminal. The program has to quit by itself."""
    if path.endswith(".csv"):
        with open(path, "w", encoding="utf-8-sig", newline="") as file:
            csv.writer(file).writerows([design["columns"]] + design["rows"])
    else:
        with open(path, "w") as file:
            json.dump(design, file)

    terminal, child_side = pty.openpty()
    fcntl.ioctl(terminal, termios.TIOCSWINSZ, struct.pack("HHHH", rows, columns, 0, 0))
    program = subprocess.Popen(
        [os.environ["PROGRAM"], path], stdin=child_side, stdout=child_side, stderr=child_side
    )
    try:
        press(terminal, "", "confirmed")
        yield terminal
        assert program.wait(PATIENCE_SECONDS) == 0
    finally:
        program.kill()


def go_through(design, folder):
    print(f"{len(design['columns'])} columns, {len(design['rows'])} rows")
    path = os.path.join(folder, "large.json")
    with running(design, path, 40, 120) as terminal:
        press(terminal, "\rzz\r", "zz")
        press(terminal, "2", f"exactly the sample's {len(design['rows']):,} distinct rows")
        press(terminal, "3", "invents at least")
        press(terminal, "s", "Saved")
        os.write(terminal, b"q")

    with open(path) as file:
        saved = json.load(file)
    design["rows"][0][0] += "zz"
    assert all(saved[field] == design[field] for field in design)
    assert len(saved["proposal"]) == len(design["confirmed"]) + 1


def follow_repeats(folder):
    print("repeats in 12 columns, 1000 rows")
    design = orders(1000)
    names = design["columns"]
    design["own_split"] = [[name for name in names if name != "customer"], ["order", "customer"]]

    def repeats(given):
        return 1000 - len({row[names.index(given)] for row in design["rows"]})

    in_sample = sum(repeats(rule["given"][0]) for rule in design["confirmed"])
    in_split = repeats("order") + repeats("product") + repeats("price")
    copies = [row for row in design["rows"] if row[1] == "0"]
    path = os.path.join(folder, "repeats.json")
    with running(design, path, 24, 80) as terminal:
        press(terminal, "2", f"The sample has {in_sample:,} repeats.")
        press(terminal, "3", f"{in_split:,} in Table 1.")
        press(terminal, "v\t\x1b[6~\x1b[C?", "row 10 of Table 1.")
        press(terminal, "\x1b", "Your tables")
        press(terminal, "1\x1b[C\x1b[Cezz\r", f"Changed {len(copies)} cells.")
        press(terminal, "s", "Saved")
        os.write(terminal, b"q")

    for row in copies:
        row[2] += "zz"
    with open(path) as file:
        assert json.load(file)["rows"] == design["rows"]


def read_and_save_elsewhere(folder):
    print("a value of a million letters")
    design = {
        "columns": ["product", "price"],
        "rows": [["PEN", "1"], ["PEN", "x" * 1_000_000 + "END"]],
        "confirmed": [{"given": ["product"], "decided": "price"}],
    }
    pipe, other = os.path.join(folder, "pipe"), os.path.join(folder, "other.json")
    os.mkfifo(pipe)
    with running(design, os.path.join(folder, "long.json"), 24, 80) as terminal:
        press(terminal, "\t?", "↓ more")
        press(terminal, "\x1b[F", "END")
        press(terminal, "\x1b", "Why")

        # Neither would keep the design, so neither may count as a save.
        for name in [os.devnull, pipe]:
            press(terminal, "S", "Save as")
            press(terminal, f"{name}\r", "Not saved: it's a pipe")

        press(terminal, f"S{other}\r", "Saved in")
        os.write(terminal, b"q")

    with open(other) as file:
        saved = json.load(file)
    assert all(saved[field] == design[field] for field in design)


def start_from_csv(design, folder):
    print(f"a CSV file of {len(design['columns'])} columns, {len(design['rows'])} rows")
    design["rows"][-1][-1] = 'a 12" ruler, ' + "é" * 1000
    with tempfile.TemporaryDirectory(dir=folder) as own:
        # The name isn't UTF-8.
        stem = os.path.join(own, os.fsdecode(b"caf\xe9"))
        with running(design, stem + ".csv", 24, 80) as terminal:
            assert len(os.listdir(own)) == 1
            press(terminal, "s", "Saved")
            os.write(terminal, b"q")

        with open(stem + ".json") as file:
            saved = json.load(file)
        assert saved["columns"] == design["columns"] and saved["rows"] == design["rows"]
        assert saved["confirmed"] == saved["own_split"] == []

        os.remove(stem + ".json")
        with open(stem + ".csv", "a") as file:
            file.write("too few")
        refused = subprocess.run([os.environ["PROGRAM"], stem + ".csv"], capture_output=True)
        assert refused.returncode == 1 and len(os.listdir(own)) == 1
        assert f"line {len(design['rows']) + 2} has 1 value".encode() in refused.stderr


def split_order_lines(folder):
    print("a split of 6 columns, 100000 rows")
    with running(order_lines(100_000), os.path.join(folder, "lines.csv"), 24, 80) as terminal:
        for count, given in enumerate([0, 1, 3], 1):
            press(terminal, f"w{RIGHT * given} {DOWN}{RIGHT} \r", f"{count} confirmed")
        for keys, expected in [
            ("2", "The sample has 265,169 repeats. These tables have none."),
            ("p", "Rejoining gives back exactly the sample's 100,000 distinct rows."),
            (f"{RIGHT * 2} ", "66,666 repeats: 66,666 in Table 1."),
        ]:
            # It's a second or two, unless the machine is busy.
            assert press(terminal, keys, expected) < 15
        os.write(terminal, b"qd")


def time_each_command(count, folder):
    print(f"each command on 4 columns, {count} rows")
    steps = [
        (f"{RIGHT * 2}e{REDRAW}", "escape cancel"),
        ("x\r", f"Changed {count // 5:,} cells."),
        (f"{RIGHT}e{REDRAW}", "escape cancel"),
        ("x\r", f"Changed {count // 5:,} cells."),
        (f"{END}?", f"is row {count * 4 // 5 + 1}."),
        ("\x1b", "Why"),
        ("2", f"exactly the sample's {count:,} distinct rows"),
        ("3", f"{count - 5:,} in Table 1."),
        (f"v\t{END}{RIGHT * 2}?", f"is row {count - 1} of Table 1."),
        ("\x1b", "Your tables"),
        (f"v{DOWN} ", "invents at least"),
        ("p", "No repeats in these rows."),
        ("d", "Not in any table yet"),
        ("s", "Saved"),
    ]
    with running(few_customers(count), os.path.join(folder, "few.json"), 24, 80) as terminal:
        waits = [(keys, press(terminal, keys, expected)) for keys, expected in steps]
        os.write(terminal, b"q")
    return waits


def keep_in_step_with_rows(folder):
    """Four times the rows take four times as long, or sixteen if each is compared with the rest."""
    small, large = time_each_command(15_000, folder), time_each_command(60_000, folder)
    for (keys, short), (_, long) in zip(small, large):
        assert long < 8 * short + 1, f"{keys!r} went from {short:.1f} s to {long:.1f} s"


with tempfile.TemporaryDirectory() as folder:
    for design in [orders(30), orders(1000), wide(40, 30)]:
        go_through(design, folder)
    follow_repeats(folder)
    read_and_save_elsewhere(folder)
    for design in [orders(20_000), wide(200, 30)]:
        start_from_csv(design, folder)
    split_order_lines(folder)
    keep_in_step_with_rows(folder)
