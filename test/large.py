#!/usr/bin/env python3
"""Checks, prints and edits keys to 500 plants with the built program, $PROGRAM."""
import fcntl
import json
import os
import pty
import random
import struct
import subprocess
import termios
import time

PLANTS = 500
COLOURS = "white pink red blue yellow green purple orange".split()
PARTS = "flower fruit bark seed root twig bract sepal".split()
MONTHS = "Jan Feb Mar Apr May June July Aug Sept Oct Nov Dec".split()
program = os.environ["PROGRAM"]


def flora_cells(n):
    """Returns a range of months, and a colour that's plain, denied, or a kind all of its own."""
    colour = random.choice(COLOURS)
    sap = random.choice([colour, f"not {colour}", f"shade {n} {colour}"])
    return "-".join(random.sample(MONTHS, 2)), sap


# Plant n is the only one that's n m tall, so the heights alone can make a key.
random.seed(1)
with open("plants.csv", "w") as file:
    headings = (f"{p} colour,{p} length (cm)" for p in PARTS)
    print("name,height (m),flowering months,sap colour", *headings, sep=",", file=file)
    for n in range(PLANTS):
        lows = [random.randrange(1000) for _ in PARTS]
        cells = (f"{random.choice(COLOURS)},{low}-{low + 20}" for low in lows)
        print(f"Plant {n},{n}", *flora_cells(n), *cells, sep=",", file=file)


def write_key(cut_of, has_terms, has_otherwise):
    pairs, terms = [], []

    def in_my_words(text, words):
        if not has_terms:
            return text
        terms.append({"words": words, "meaning": text})
        return words

    def lead(low, high):
        if low == high:
            return {"plant": f"Plant {low}"}
        pair, cut = {}, cut_of(low, high)
        pairs.append(pair)
        number = len(pairs)
        below = in_my_words(f"Up to {cut} m tall", f"Below mark {cut}")
        pair["a"] = {"text": f"{below}; smells of garlic (crush it)", **lead(low, cut)}
        pair["b"] = {"text": f"Over {cut} m tall; bark peeling, rough", **lead(cut + 1, high)}
        if has_otherwise:
            pair["a"]["text"] = f"{below}; bark up to {2000 + cut} cm long"
            pair["b"]["text"] = "Not as above; bark peeling, rough"
        return {"go_to": number}

    lead(0, PLANTS - 1)
    with open("key.json", "w") as file:
        json.dump({"title": "Large", "pairs": pairs, **({"terms": terms} if terms else {})}, file)


def run(option):
    command = [program, "plants.csv", "key.json", option]
    return subprocess.run(command, check=True, capture_output=True, encoding="utf-8").stdout


def type_into_editor(keys):
    keyboard, terminal = pty.openpty()
    fcntl.ioctl(terminal, termios.TIOCSWINSZ, struct.pack("4H", 40, 120, 0, 0))
    editor = subprocess.Popen([program, "plants.csv", "key.json"], stdin=terminal, stdout=terminal)
    os.close(terminal)
    screen = b""
    while b"Possible" not in screen:
        screen += os.read(keyboard, 65536)

    start = time.monotonic()
    os.write(keyboard, keys + b"\x11")
    try:
        while os.read(keyboard, 65536):
            pass
    except OSError:
        pass  # On Linux, this is how a read says that the program has closed the terminal.
    assert editor.wait() == 0
    return (time.monotonic() - start) / len(keys)


# The second key is as deep as a key can be, since each pair splits off one plant. The third has
# a term for each pair. In the last two, each second choice is the opposite of two traits.
even, deep = lambda low, high: (low + high) // 2, lambda low, _: low
for shape, cut_of in [
    ("even", even), ("deep", deep), ("terms", even), ("even otherwise", even), ("deep otherwise", deep)
]:
    write_key(cut_of, shape == "terms", "otherwise" in shape)
    assert run("--check") == ""
    page = run("--print")
    assert "DRAFT" not in page and page.count(". Plant ") == PLANTS

    keys = b"; flowers not white; flowering Nov-May; sap not red"
    if shape == "deep otherwise":
        keys = b"; sap not red"  # Each key takes longest here.
    print(f"{shape}: {type_into_editor(keys) * 1000:.0f} ms for each key")
    with open("key.json") as file:
        assert json.load(file)["pairs"][0]["a"]["text"].endswith(keys.decode())
