#!/usr/bin/env python3
"""Checks that each paper and pen reaches the screen in its own color.

The page tests read a note's shapes, which a style sheet can still hide or repaint. This has
Chromium photograph the note on the desk, and counts its pixels.
"""
import collections
import re
import struct
import subprocess
import sys
import zlib

# Whom to write like, the color of their paper, and the color of their pen.
STYLES = [
    ("Yourself", "fbeea0", "23449e"),
    ("Grimsby", "fdfcf7", "1e1c1a"),
    ("Pym", "fde4e8", "5b2a86"),
    ("Dex", "dab583", "1d1a1a"),
    ("Rao", "eef8f3", "45484d"),
    ("Valeska", "f6e9cd", "bd1238"),
    ("A seafarer", "e2eefa", "14603f"),
    ("A phantom", "e4dfe6", "f7d957"),  # Some of the cuttings are yellow.
]
PIXEL_RATIO = 3


def photograph(model):
    """Returns the picture's path, and the note's left, top, width and height in it."""
    steps = (
        f'tab = open_tab("/"); tab.resize(360, 800, pixel_ratio: {PIXEL_RATIO}.0); '
        f'tab.click("Write like {model}"); tab.focus("Pin it up"); tab.screenshot("pixels"); '
        'tab.bounding_box(css(".preview .sheet"))\n'
    )
    printed = subprocess.run(
        ["stet", "eval", "site/src/app.stet"], input=steps, text=True, capture_output=True
    )
    box = re.search(r"BoundingBox \{ x: (.+?), y: (.+?), width: (.+?), height: (.+?) \}", printed.stdout)
    if not box:
        sys.exit(printed.stdout + printed.stderr)
    return "tmp/screenshots/pixels.png", [int(float(n) * PIXEL_RATIO) for n in box.groups()]


def read_png(path, row_count):
    """Returns the picture's first rows as bytes, and how many bytes a pixel takes."""
    with open(path, "rb") as file:
        data = file.read()
    width, _, _, color_type = struct.unpack(">IIBB", data[16:26])
    step = {2: 3, 6: 4}[color_type]
    at, packed = 8, b""
    while at < len(data):
        size, kind = struct.unpack(">I4s", data[at : at + 8])
        if kind == b"IDAT":
            packed += data[at + 8 : at + 8 + size]
        at += size + 12

    filtered, stride = zlib.decompress(packed), width * step + 1
    rows, above = [], bytes(stride)
    for start in range(0, row_count * stride, stride):
        kind, row = filtered[start], bytearray(filtered[start + 1 : start + stride])
        for i in range(len(row)):
            left, corner = (row[i - step], above[i - step]) if i >= step else (0, 0)
            row[i] = (row[i] + predict(kind, left, above[i], corner)) % 256
        rows.append(row)
        above = row
    return rows, step


def predict(kind, left, up, corner):
    if kind == 4:
        return min(left, up, corner, key=lambda near: abs(left + up - corner - near))
    return (0, left, up, (left + up) // 2)[kind]


def share_of(colors, wanted):
    """The share of the pixels that are close to a color. Typed letters are a little faint."""
    target = bytes.fromhex(wanted)
    near = sum(n for color, n in colors.items() if all(abs(a - b) <= 12 for a, b in zip(color, target)))
    return near / sum(colors.values())


failures = 0
for model, paper, pen in STYLES:
    path, (left, top, width, height) = photograph(model)
    rows, step = read_png(path, top + height)
    colors = collections.Counter(
        bytes(row[x * step : x * step + 3]) for row in rows[top:] for x in range(left, left + width)
    )
    paper_share, pen_share = share_of(colors, paper), share_of(colors, pen)
    is_right = paper_share > 0.25 and pen_share > 0.005
    print(f"{'ok' if is_right else 'WRONG'}: {model}: {paper_share:.1%} paper, {pen_share:.1%} pen")
    failures += not is_right
sys.exit(1 if failures else 0)
