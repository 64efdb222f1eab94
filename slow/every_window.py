#!/usr/bin/env python3
"""Runs the checks of test/fit.py at each font size from 16 to 24, and at 31 widths for each.

Run `stet build` first, and then this from the project's top. It takes about three minutes.
"""
import sys

sys.path.insert(0, "test")
from chromium import open_page
from fit import check_windows, report


def windows(shift):
    """The widths are closest together on phones, and differ for each font size."""
    for size in range(16, 25):
        steps = [0] + [step - ((size * 4 + shift) % 9 + 1) / 10 for step in range(1, 30)] + [29]
        yield from ((round(360 * (1920 / 360) ** (step / 29)), size) for step in steps)


with open_page() as page:
    page.set_media()
    check_windows(page, list(windows(0)), list(windows(4)))
report.finish()
