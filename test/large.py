#!/usr/bin/env python3
# Opens samples far larger than anyone would type in the built program, PROGRAM, and goes through
# each screen. It prints how long each step took. It also saves under names that a fake disk lacks.
import json
import os
import subprocess
import tempfile

from designs import few_customers, order_lines, orders_on_shelves, wide, write_csv, write_json
from terminal import DOWN, END, REDRAW, RIGHT, running


def go_through(design, folder):
    print(f"{len(design['columns'])} columns, {len(design['rows'])} rows")
    path = os.path.join(folder, "large.json")
    write_json(design, path)
    with running(path, rows=40, columns=120) as terminal:
        terminal.press_and_see("\rzz\r", "zz")
        terminal.press_and_see("2", f"exactly the sample's {len(design['rows']):,} distinct rows")
        terminal.press_and_see("3", "invents at least")
        terminal.press_and_see("s", "Saved")
        terminal.quit()

    with open(path) as file:
        saved = json.load(file)
    design["rows"][0][0] += "zz"
    assert all(saved[field] == design[field] for field in design)
    assert len(saved["proposal"]) == len(design["confirmed"]) + 1


def follow_repeats(folder):
    print("repeats in 12 columns, 1000 rows")
    design = orders_on_shelves(1000)
    names = design["columns"]
    design["own_split"] = [[name for name in names if name != "customer"], ["order", "customer"]]

    def repeats(given):
        return 1000 - len({row[names.index(given)] for row in design["rows"]})

    in_sample = sum(repeats(rule["given"][0]) for rule in design["confirmed"])
    in_split = repeats("order") + repeats("product") + repeats("price")
    copies = [row for row in design["rows"] if row[1] == "0"]
    path = os.path.join(folder, "repeats.json")
    write_json(design, path)
    with running(path) as terminal:
        terminal.press_and_see("2", f"The sample has {in_sample:,} repeats.")
        terminal.press_and_see("3", f"{in_split:,} in Table 1.")
        terminal.press_and_see("v\t\x1b[6~\x1b[C?", "row 10 of Table 1.")
        terminal.press_and_see("\x1b", "Your tables")
        terminal.press_and_see("1\x1b[C\x1b[Cezz\r", f"Changed {len(copies)} cells.")
        terminal.press_and_see("s", "Saved")
        terminal.quit()

    for row in copies:
        row[2] += "zz"
    with open(path) as file:
        assert json.load(file)["rows"] == design["rows"]


def read_and_save_elsewhere(folder):
    print("a value of a million letters")
    design = {
        "columns": ["product", "price"],
        "rows": [["PEN", "1"], ["PEN", "x" * 1_000_000 + "END"]],
        "confirmed": [{"given": ["product"], "decided": "price"}],
    }
    pipe, other = os.path.join(folder, "pipe"), os.path.join(folder, "other.json")
    os.mkfifo(pipe)
    path = os.path.join(folder, "long.json")
    write_json(design, path)
    with running(path) as terminal:
        terminal.press_and_see("\t?", "↓ more")
        terminal.press_and_see("\x1b[F", "END")
        terminal.press_and_see("\x1b", "Why")

        # Neither would keep the design, so neither may count as a save.
        for name in [os.devnull, pipe]:
            terminal.press_and_see("S", "Save as")
            terminal.press_and_see(f"{name}\r", "Not saved: it's a pipe")

        terminal.press_and_see(f"S{other}\r", "Saved in")
        terminal.quit()

    with open(other) as file:
        saved = json.load(file)
    assert all(saved[field] == design[field] for field in design)


def start_from_csv(design, folder):
    print(f"a CSV file of {len(design['columns'])} columns, {len(design['rows'])} rows")
    design["rows"][-1][-1] = 'a 12" ruler, ' + "é" * 1000
    with tempfile.TemporaryDirectory(dir=folder) as own:
        # The name isn't UTF-8.
        stem = os.path.join(own, os.fsdecode(b"caf\xe9"))
        write_csv(design, stem + ".csv")
        with running(stem + ".csv") as terminal:
            assert len(os.listdir(own)) == 1
            terminal.press_and_see("s", "Saved")
            terminal.quit()

        with open(stem + ".json") as file:
            saved = json.load(file)
        assert saved["columns"] == design["columns"] and saved["rows"] == design["rows"]
        assert saved["confirmed"] == saved["own_split"] == []

        os.remove(stem + ".json")
        with open(stem + ".csv", "a") as file:
            file.write("too few")
        refused = subprocess.run([os.environ["PROGRAM"], stem + ".csv"], capture_output=True)
        assert refused.returncode == 1 and len(os.listdir(own)) == 1
        assert f"line {len(design['rows']) + 2} has 1 value".encode() in refused.stderr


def split_order_lines(folder):
    print("a split of 6 columns, 100000 rows")
    path = os.path.join(folder, "lines.csv")
    write_csv(order_lines(100_000), path)
    with running(path) as terminal:
        for count, given in enumerate([0, 1, 3], 1):
            terminal.press_and_see(f"w{RIGHT * given} {DOWN}{RIGHT} \r", f"{count} confirmed")
        for keys, *expected in [
            ("2", "The sample has 265,169 repeats. These tables have none."),
            (
                "p",
                "[3 Your split]",
                "Rejoining gives back exactly the sample's 100,000 distinct rows.",
            ),
            (f"{RIGHT * 2} ", "66,666 repeats: 66,666 in Table 1."),
        ]:
            # It's a second or two, unless the machine is busy.
            assert terminal.press_and_see(keys, *expected) < 15
        terminal.quit("qd")


def time_each_command(count, folder):
    print(f"each command on 4 columns, {count} rows")
    steps = [
        (f"{RIGHT * 2}e{REDRAW}", "escape cancel"),
        ("x\r", f"Changed {count // 5:,} cells."),
        (f"{RIGHT}e{REDRAW}", "escape cancel"),
        ("x\r", f"Changed {count // 5:,} cells."),
        (f"{END}?", f"is row {count * 4 // 5 + 1}."),
        ("\x1b", "Why"),
        ("2", f"exactly the sample's {count:,} distinct rows"),
        ("3", f"{count - 5:,} in Table 1."),
        (f"v\t{END}{RIGHT * 2}?", f"is row {count - 1} of Table 1."),
        ("\x1b", "Your tables"),
        (f"v{DOWN} ", "invents at least"),
        ("p", "No repeats in these rows."),
        ("d", "Not in any table yet"),
        ("s", "Saved"),
    ]
    path = os.path.join(folder, "few.json")
    write_json(few_customers(count), path)
    with running(path) as terminal:
        waits = [(keys, terminal.press_and_see(keys, expected)) for keys, expected in steps]
        terminal.quit()
    return waits


def keep_in_step_with_rows(folder):
    """Four times the rows take four times as long, or sixteen if each is compared with the rest."""
    small, large = time_each_command(15_000, folder), time_each_command(60_000, folder)
    for (keys, short), (_, long) in zip(small, large):
        assert long < 8 * short + 1, f"{keys!r} went from {short:.1f} s to {long:.1f} s"


with tempfile.TemporaryDirectory() as folder:
    for design in [orders_on_shelves(30), orders_on_shelves(1000), wide(40, 30)]:
        go_through(design, folder)
    follow_repeats(folder)
    read_and_save_elsewhere(folder)
    for design in [orders_on_shelves(20_000), wide(200, 30)]:
        start_from_csv(design, folder)
    split_order_lines(folder)
    keep_in_step_with_rows(folder)
