#!/usr/bin/env python3
"""Runs the checks of test/fit.py at each font size from 16 to 24, and at 31 widths for each.

Run `stet build` first, and then this from the project's top. It takes about three minutes.
"""
import sys

sys.path.insert(0, "test")
from chromium import open_page
from fit import check_windows, report

NARROWEST, WIDEST, STEPS = 360, 1920, 29

# Each step is about 6% wider than the last, so the widths are closest together on phones.
GROWTH = (WIDEST / NARROWEST) ** (1 / STEPS)

# Each font size starts a different share of a step along, so that between them they fill the gaps.
TOUCH_STARTS = {16: 0.8, 17: 0.4, 18: 0.9, 19: 0.5, 20: 0.1, 21: 0.6, 22: 0.2, 23: 0.7, 24: 0.3}
DESKTOP_STARTS = {16: 0.4, 17: 0.9, 18: 0.5, 19: 0.1, 20: 0.6, 21: 0.2, 22: 0.7, 23: 0.3, 24: 0.8}


def widths(start):
    between = [round(NARROWEST * GROWTH ** (start + step)) for step in range(STEPS)]
    return [NARROWEST, *between, WIDEST]


def windows(starts):
    return [(width, font_size) for font_size, start in starts.items() for width in widths(start)]


with open_page() as page:
    page.set_media()
    check_windows(page, windows(TOUCH_STARTS), windows(DESKTOP_STARTS))
report.finish()
