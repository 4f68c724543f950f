#!/usr/bin/env python3
"""Opens a very large draft in the built program, changes a measurement, saves and exports it."""
import csv, fcntl, json, os, pty, select, struct, termios, time
import xml.dom.minidom

PANELS, SIZES = 100, 30


def panel(n):
    """A darted panel with two curves, whose side is notched and sewn to the previous panel's.
    Its grain line is as long as its top, once that's sewn."""
    a, b, c, d, e, f = (f"{letter}{n}" for letter in "ABCDEF")
    offset = lambda start, across, down: {"is": "offset", "from": start, "across": across, "down": down}
    edge = lambda start, end, bow: {"is": "edge", "from": start, "to": end, "course": {"bowed": bow}}
    sides = [(a, b, "-1"), (b, c, "2"), (c, d, "0"), (d, a, "0")]
    steps = [
        (a, offset(None, str(n % 10 * 50), str(n // 10 * 70))),
        (b, offset(a, "waist / 4", "0")),
        (c, offset(b, "0", "60")),
        (d, offset(a, "0", "60")),
        (e, offset(a, "waist / 8", "12")),
        *((start + end, edge(start, end, bow)) for start, end, bow in sides),
        (f"dart {n}", {"is": "dart", "edge": a + b, "tip": e, "intake": "3"}),
        (f, offset(e, "0", f"sewn({a}{b})")),
        (f"Panel {n}", {"is": "piece", "sides": [
            {"corner": start, "edge": start + end, "allowance": {"width": "1.5"}} for start, end, _ in sides
        ], "grain": {"from": e, "to": f}, "count": 2}),
    ]
    if n > 1:
        steps.append((f"Seam {n}", {
            "is": "seam", "first": [b + c], "second": [f"B{n - 1}C{n - 1}"], "ease": "0",
            "direction": {"first": [b], "second": [f"B{n - 1}"]},
        }))
        steps.append((f"notch {n}", {"is": "notch", "seam": f"Seam {n}", "distance": "waist / 4"}))
    return [{"name": name, "action": action} for name, action in steps]


def press(keys, expected):
    started, output = time.monotonic(), b""
    os.write(terminal, keys.encode())
    while expected.encode() not in output:
        assert select.select([terminal], [], [], 50)[0], f"it didn't show {expected!r}: {output[-2000:]!r}"
        output += os.read(terminal, 1 << 16)
    print(f"{keys!r} took {time.monotonic() - started:.2f} s")


sizes = [{"name": f"s{i}", "measured": {"waist": 60 + i}} for i in range(SIZES)]
steps = [step for n in range(1, PANELS + 1) for step in panel(n)]
with open("large.json", "w") as file:
    json.dump({"chart": {"measurements": ["waist"], "sizes": sizes}, "steps": steps}, file)

child, terminal = pty.fork()
if child == 0:
    fcntl.ioctl(0, termios.TIOCSWINSZ, struct.pack("HHHH", 50, 160, 0, 0))
    os.execv(os.environ["PROGRAM"], ["drafter", "large.json"])

press("", "Steps")
press("A", "Picked")
press("m", "cancel")
press("\x15100\r", "saved")
press("w", "Saved")
press("e", "Exported")
os.write(terminal, b"q")
try:
    while os.read(terminal, 1 << 16):
        pass
except OSError:  # This is how a terminal reports that its program has ended.
    pass
assert os.waitpid(child, 0)[1] == 0

with open("large.json") as file:
    saved = json.load(file)
assert len(saved["steps"]) == len(steps) and saved["chart"]["sizes"][0]["measured"]["waist"] == 100

# With a waist of 100, each panel's top corners are 25 cm apart.
with open("patterns/large-s0.csv", encoding="utf-8-sig") as file:
    rows = list(csv.DictReader(file))
across = {row["label"]: float(row["across_cm"]) for row in rows}
assert all(abs(across[f"B{n}"] - across[f"A{n}"] - 25) < 0.011 for n in range(1, PANELS + 1))
assert len(xml.dom.minidom.parse("patterns/large-s0.svg").getElementsByTagName("polyline")) == 2 * PANELS

# Each notch has two marks of two points each.
assert sum(row["line"] == "notch" for row in rows) == 4 * (PANELS - 1)
assert sum(row["line"] == "grain" for row in rows) == 2 * PANELS
assert sum(row["label"] == "cut 2" for row in rows) == PANELS

# Each top is 25.11 round its curve, less its dart.
grain = [float(row["down_cm"]) for row in rows if row["line"] == "grain"]
assert all(abs(end - start - 22.11) < 0.02 for start, end in zip(grain[::2], grain[1::2]))
