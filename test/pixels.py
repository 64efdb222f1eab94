#!/usr/bin/env python3
"""Checks that each paper and pen reaches the screen in its own color.

The page tests read a note's shapes, which a style sheet can still hide or repaint. This has
Chromium photograph the note on the desk and both notes in "Why?", and counts their pixels.
"""
import collections
import re
import struct
import subprocess
import sys
import zlib

# Whom to write like, the color of their paper, and the color of their pen.
STYLES = {
    "Yourself": ("fbeea0", "23449e"),
    "Grimsby": ("fdfcf7", "1e1c1a"),
    "Pym": ("fde4e8", "5b2a86"),
    "Dex": ("dab583", "1d1a1a"),
    "Rao": ("eef8f3", "45484d"),
    "Valeska": ("f6e9cd", "bd1238"),
    "A seafarer": ("e2eefa", "14603f"),
    "A phantom": ("e4dfe6", "f7d957"),  # Some of the cuttings are yellow.
}
STRANGERS = ["A seafarer", "A phantom"]

# A window's width, height and pixel ratio. "Why?" has a layout for each.
PHONE, WIDE = (360, 800, 3), (900, 600, 2)


# Each of `places` is a selector for a note that the steps bring up, in the model's style.
Shot = collections.namedtuple("Shot", "model window steps places")


def at_desk(model):
    return Shot(model, PHONE, [f'click("Write like {model}")', 'focus("Pin it up")'], [".preview"])


def in_evidence(model, window):
    presses = [f"Write like {model}", "Pin it up"]
    if model in STRANGERS:  # They have no signed note to be remembered by, so they write twice.
        presses += ["Wait for nightfall", "Pin it up"]
    presses.append("Why does Dr. Rao think so?")
    return Shot(model, window, [f'click("{press}")' for press in presses], [".this", ".that"])


def photograph(shots):
    """Yields each picture's path, and the left, top, width and height of each note in it."""
    lines = ""
    for number, shot in enumerate(shots):
        width, height, ratio = shot.window
        setup = [f"resize({width}, {height}, pixel_ratio: {ratio}.0)", "set_reduced_motion(true)"]
        steps = setup + shot.steps + [f'screenshot("pixels-{number}")']
        calls = "; ".join(f"tab.{step}" for step in steps)
        wanted = ", ".join(f'tab.bounding_box(css("{place} .sheet"))' for place in shot.places)
        lines += f'tab = open_tab("/"); {calls}; [{wanted}]\n'

    printed = subprocess.run(
        ["stet", "eval", "site/src/app.stet"], input=lines, text=True, capture_output=True
    )
    answers = re.findall(r"=> \[BoundingBox.*", printed.stdout)
    if len(answers) != len(shots):
        sys.exit(printed.stdout + printed.stderr)
    for number, (shot, answer) in enumerate(zip(shots, answers)):
        boxes = re.findall(r"\{ x: (.+?), y: (.+?), width: (.+?), height: (.+?) \}", answer)
        assert len(boxes) == len(shot.places), answer
        ratio = shot.window[2]
        yield f"tmp/screenshots/pixels-{number}.png", [[int(float(n) * ratio) for n in box] for box in boxes]


def read_png(path, row_count):
    """Returns the picture's first rows as bytes, and how many bytes a pixel takes."""
    with open(path, "rb") as file:
        data = file.read()
    width, _, _, color_type = struct.unpack(">IIBB", data[16:26])
    step = {2: 3, 6: 4}[color_type]
    at, packed = 8, b""
    while at < len(data):
        size, kind = struct.unpack(">I4s", data[at : at + 8])
        if kind == b"IDAT":
            packed += data[at + 8 : at + 8 + size]
        at += size + 12

    filtered, stride = zlib.decompress(packed), width * step + 1
    rows, above = [], bytes(stride)
    for start in range(0, row_count * stride, stride):
        kind, row = filtered[start], bytearray(filtered[start + 1 : start + stride])
        for i in range(len(row)):
            left, corner = (row[i - step], above[i - step]) if i >= step else (0, 0)
            row[i] = (row[i] + predict(kind, left, above[i], corner)) % 256
        rows.append(row)
        above = row
    return rows, step


def predict(kind, left, up, corner):
    if kind == 4:
        return min(left, up, corner, key=lambda near: abs(left + up - corner - near))
    return (0, left, up, (left + up) // 2)[kind]


def share_of(colors, wanted):
    """The share of the pixels that are close to a color. Typed letters are a little faint."""
    target = bytes.fromhex(wanted)
    near = sum(n for color, n in colors.items() if all(abs(a - b) <= 12 for a, b in zip(color, target)))
    return near / sum(colors.values())


shots = [at_desk(model) for model in STYLES]
shots += [in_evidence(model, PHONE) for model in STYLES] + [in_evidence("Dex", WIDE)]
failures = 0
for shot, (path, boxes) in zip(shots, photograph(shots)):
    paper, pen = STYLES[shot.model]
    rows, step = read_png(path, max(top + height for _, top, _, height in boxes))
    for place, (left, top, width, height) in zip(shot.places, boxes):
        colors = collections.Counter(
            bytes(row[x * step : x * step + 3])
            for row in rows[top : top + height]
            for x in range(left, left + width)
        )
        paper_share, pen_share = share_of(colors, paper), share_of(colors, pen)
        is_right = paper_share > 0.25 and pen_share > 0.005
        shares = f"{paper_share:.1%} paper, {pen_share:.1%} pen"
        print(f"{'ok' if is_right else 'WRONG'}: {shot.model}, {place}, {shot.window[0]} wide: {shares}")
        failures += not is_right
sys.exit(1 if failures else 0)
