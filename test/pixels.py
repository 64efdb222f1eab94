#!/usr/bin/env python3
"""Checks that each paper and pen reaches the screen in its own color.

The page tests read a note's shapes, which a style sheet can still hide or repaint. This has
Chromium photograph the note on the desk and both notes in "Why?", and counts their pixels.
"""
from chromium import Report, open_page

# Whom to write like, the color of their paper, and the color of their pen.
STYLES = {
    "Yourself": (0xFBEEA0, 0x23449E),
    "Grimsby": (0xFDFCF7, 0x1E1C1A),
    "Pym": (0xFDE4E8, 0x5B2A86),
    "Dex": (0xDAB583, 0x1D1A1A),
    "Rao": (0xEEF8F3, 0x45484D),
    "Valeska": (0xF6E9CD, 0xBD1238),
    "A seafarer": (0xE2EEFA, 0x14603F),
    "A phantom": (0xE4DFE6, 0xF7D957),  # Some of the cuttings are yellow.
}
STRANGERS = ["A seafarer", "A phantom"]

# The shares of a note that its paper and its pen have to exceed.
LEAST_PAPER, LEAST_PEN = 0.25, 0.005

# "Why?" has a layout for each of these. The pixels are small enough for a thin line to fill some.
PHONE = {"width": 360, "height": 800, "pixel_ratio": 3}
WIDE = {"width": 900, "height": 600, "pixel_ratio": 2}

report = Report()


def expect_colors(page, model, window, places):
    """Each of `places` is a selector for a note that should be in the model's style."""
    paper, pen = STYLES[model]
    page.photograph("notes")
    for place in places:
        for part, color, least in [("paper", paper, LEAST_PAPER), ("pen", pen, LEAST_PEN)]:
            share = page.run("shareOfColor", "notes", f"{place} .sheet", color)
            what = f"{model}'s {part} shows in {place}, {window['width']} wide, with {share:.1%} of it"
            report.expect(what, share > least, True)


def check_desk(page, model, window):
    page.set_window(**window)
    page.load()
    page.press(f"Write like {model}")
    page.run("focusOn", "Pin it up")  # This scrolls down, and the note stays at the top.
    expect_colors(page, model, window, [".preview"])


def check_evidence(page, model, window):
    page.set_window(**window)
    page.load()

    # A stranger has no signed note to be remembered by, so they write twice.
    page.play([[f"Write like {model}"]] * (2 if model in STRANGERS else 1))
    page.press("Why does Dr. Rao think so?")
    expect_colors(page, model, window, [".this", ".that"])


with open_page() as page:
    page.set_media()
    for model in STYLES:
        check_desk(page, model, PHONE)
        check_evidence(page, model, PHONE)
    check_evidence(page, "Dex", WIDE)
report.finish()
