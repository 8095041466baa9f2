# Large designs for the scripts, as a saved file has them.
import csv
import json
import random


def write_json(design, path):
    with open(path, "w") as file:
        json.dump(design, file)


def write_csv(design, path, encoding="utf-8-sig", line_end="\r\n"):
    """By default it has a byte-order mark and CR LF, as a spreadsheet's does."""
    with open(path, "w", encoding=encoding, newline="") as file:
        csv.writer(file, lineterminator=line_end).writerows([design["columns"]] + design["rows"])


def orders_on_shelves(count):
    """Twelve columns, of which four follow from others by confirmed rules, and five are noise."""
    rng = random.Random(1)
    rows = []
    for line in range(count):
        order, product = line // 3, rng.randrange(50)
        customer = order % 40
        facts = [order, customer, customer % 7, product, product % 20, product % 5, line]
        rows.append([str(value) for value in facts + [rng.randrange(3) for _ in range(5)]])
    names = "order customer city product price shelf line a b c d e".split()
    rules = [("order", "customer"), ("customer", "city"), ("product", "price"), ("price", "shelf")]
    return {
        "columns": names,
        "rows": rows,
        "confirmed": [{"given": [given], "decided": decided} for given, decided in rules],
        "own_split": [[name] for name in names],
    }


def orders_with_notes(count):
    """Twelve columns and no confirmed rule. An order decides its customer and a product its price,
    and the other eight are noise, which makes the search for rules slow."""
    pick = random.Random(1).randrange
    names = "order customer product price qty discount ship pay status rep channel note".split()
    rows = []
    for line in range(count):
        order, product = line // 3, pick(200)
        facts = [order, f"C{order % 4999}", f"P{product}", product % 70]
        rows.append([str(it) for it in facts + [pick(k) for k in (9, 4, 3, 4, 4, 12, 3, 5)]])
    return {"columns": names, "rows": rows}


def order_lines(count):
    """The example's six columns. An order decides its customer, and so its city."""
    rows = []
    for line in range(count):
        order, product = line // 3, line % 500
        customer = order % 997
        facts = [order, f"C{customer}", f"T{customer % 40}", f"P{product}", product % 70, line % 7]
        rows.append([str(value) for value in facts])
    return {"columns": "order customer city product price quantity".split(), "rows": rows}


def few_customers(count):
    """Five customers, whose rows all share one city. Two columns each decide the customer, and
    between them they tie each of a customer's rows to the next."""
    rows = []
    for line in range(count):
        customer = line * 5 // count
        order, invoice = f"{customer}-{line // 2}", f"{customer}-{(line + 1) // 2}"
        rows.append([order, invoice, f"C{customer}", f"T{customer % 2}"])
    rules = [("order", "customer"), ("invoice", "customer"), ("customer", "city")]
    return {
        "columns": ["order", "invoice", "customer", "city"],
        "rows": rows,
        "confirmed": [{"given": [given], "decided": decided} for given, decided in rules],
        # Only a chain of rules finds Table 1's repeats.
        "own_split": [["order", "invoice", "city"], ["order", "customer"]],
    }


def wide(width, count):
    """Each even column decides the next."""
    rng = random.Random(2)
    names = [f"c{at}" for at in range(width)]
    pairs = [[rng.randrange(9) for _ in range(width // 2)] for _ in range(count)]
    return {
        "columns": names,
        "rows": [[str(value) for key in row for value in (key, key % 4)] for row in pairs],
        "confirmed": [
            {"given": [names[at]], "decided": names[at + 1]} for at in range(0, width, 2)
        ],
        "own_split": [[name] for name in names],
    }
