#!/usr/bin/env python3
"""Runs the built program, $PROGRAM, on a kitchen far larger than a real one, and times each page."""
import contextlib
import fcntl
import json
import os
import pty
import select
import struct
import subprocess
import termios
import time

PRODUCTS, SAUCES, DISHES, LABELS = 2000, 300, 500, 2000
DINERS, MEALS = 500, 20000
ALLERGENS = ["Milk"] + [f"Other {number}" for number in range(13)]
foods = []


def add(name, kind):
    foods.append([len(foods) + 1, {"name": name, "kind": kind}])
    return len(foods)


def add_recipe(name, ingredients, is_on_menu):
    return add(name, {"recipe": {"ingredients": ingredients, "is_on_menu": is_on_menu}})


free = {allergen: "free" for allergen in ALLERGENS}
products = [add(f"Product {n:04}", {"product": {"marks": free}}) for n in range(PRODUCTS)]

# Each sauce includes the one before it, so the first product is in every dish, up to 300 deep.
sauces = [add_recipe("Sauce 000", products[:1], False)]
for n in range(1, SAUCES):
    sauces.append(add_recipe(f"Sauce {n:03}", [sauces[-1], products[n]], False))
dishes = [
    add_recipe(f"Dish {n:03}", [sauces[-1 - n % SAUCES]] + products[1000 + n : 1008 + n], True)
    for n in range(DISHES)
]
labels = [
    {"number": n + 1, "dish": dishes[n % DISHES], "printed_on": "2027-01-08", "name": "Old name",
     "ingredients": [], "answers": free}
    for n in range(LABELS)
]
approvals = [{"original": products[n], "substitute": products[-1 - n]} for n in range(SAUCES)]

kitchen = {"allergens": ALLERGENS, "foods": foods, "approvals": approvals, "next_id": len(foods) + 1}


@contextlib.contextmanager
def opened(folder, records):
    """Runs the program on these records, and quits it at the end."""
    global keyboard
    os.mkdir(folder)
    with open(f"{folder}/kitchen.json", "w") as file:
        json.dump(records, file)

    keyboard, terminal = pty.openpty()
    fcntl.ioctl(terminal, termios.TIOCSWINSZ, struct.pack("4H", 24, 80, 0, 0))
    program = subprocess.Popen([os.environ["PROGRAM"], folder], stdin=terminal, stdout=terminal)
    os.close(terminal)
    try:
        yield
        os.write(keyboard, b"q")
        try:
            while os.read(keyboard, 65536):
                pass
        except OSError:
            pass  # On Linux, this is how a read says that the program has closed the terminal.
        assert program.wait(60) == 0
    finally:
        program.kill()


def press(keys, word, is_notice=False):
    """Types the keys, and waits for the word. Ctrl-L has the whole screen sent, but ends a notice."""
    start, output = time.monotonic(), b""
    os.write(keyboard, keys.encode() + (b"\x0c" if keys and not is_notice else b""))
    while word.encode() not in output:
        assert select.select([keyboard], [], [], 60)[0], f"{word} never came after {keys!r}"
        output += os.read(keyboard, 65536)
    print(f"{keys!r}: {time.monotonic() - start:.2f} s")


with opened("kitchen", {"kitchen": kitchen, "labels": labels}):
    press("", "Dish")
    press("3", "Product")
    press("c", "unsafe")
    press("1\x1b[Dt", "└")
    press("1s", "removes:")
    press("\r", "swap?")
    press("y4", "Renamed")
    press("/Dish 499\rp", "Ingredients:")
    press("y4\x1b[F", "current")
    press("/Dish 498\rapro\r", "then", is_notice=True)
    press("duct  1900\r", "take")
    press("3AKiwi\r", "Kiwi:")
    press("/Product 0001\rm", "unsafe")
    press("Dy", "Can't", is_notice=True)
    press("1dy", "1501", is_notice=True)
    press("4w", "PgDn")
    press("y", "Withdrew", is_notice=True)

with open(f"kitchen/labels/{LABELS + 1}.txt") as file:
    label = file.read()
assert "Product 1999" in label and "Product 0000" not in label and "Free of: Milk" in label, label

# The same kitchen with diners, who all avoid Milk. Each label has gone to ten of them.
diners = [[n + 1, {"name": f"Diner-{n:03}", "marks": {"Milk": "avoids"}}] for n in range(DINERS)]
meals = [
    [{"label": n % LABELS + 1, "diner": n * DINERS // MEALS + 1, "given_on": "2027-01-08"},
     {"name": "Old name", "accepted": {}}]
    for n in range(MEALS)
]
kitchen.update(diners=diners, next_diner=DINERS + 1)
with opened("served", {"kitchen": kitchen, "labels": labels, "meals": meals}):
    press("", "Dish")
    press("5", "Diner-001")
    press("\r\x1b[F", "Given")
    press("dy", "Took", is_notice=True)
    press("1e", "Diner-001")
    press("1py4\x1b[Fe", "Diner-001")
    press("g", "Gave", is_notice=True)
    press("3n", f"{MEALS}")
    press("c", "0:")
    press("5", "Diner-001")
    press("\x1b[B", "·")
    press("dy", "Can't", is_notice=True)
    press("uuR", "(Milk)")
    press("\r", "Rung?")
    press("y", f"{MEALS - 1}")

with open("served/kitchen.json") as file:
    assert sum(meal["unrung"] == ["Milk"] for _, meal in json.load(file)["meals"]) == MEALS - 1

# The same meals, with every other one given long ago.
for serving, _ in meals[::2]:
    serving["given_on"] = "2020-01-01"
with opened("forgetting", {"kitchen": kitchen, "labels": labels, "meals": meals}):
    press("", "Dish")
    press("5F", "cancel")
    press("\x152020-01-02\r", f"{MEALS // 2:,}")
    press("y", "Forgot", is_notice=True)

with open("forgetting/kitchen.json") as file:
    left = [serving for serving, _ in json.load(file)["meals"]]
assert left == [serving for serving, _ in meals[1::2]]

# The same meals, with labels from before their products were kept, each listing up to 308 of them.
for n, label in enumerate(labels):
    dish = n % DISHES
    inside = [*range(SAUCES - dish % SAUCES), *range(1000 + dish, 1008 + dish)]
    label["ingredients"] = [f"Product {number:04}" for number in inside]
with opened("recall", {"kitchen": kitchen, "labels": labels, "meals": meals}):
    press("", "Dish")
    press("/Sauce 000\raProduct 1999\r", "take")
    press("\x1b[Ad", "Took", is_notice=True)
    press("3c", f"{MEALS}")
    press("dy", "1995", is_notice=True)
    press("4", "Made")
    press("R", "(Milk)")
