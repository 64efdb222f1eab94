#!/usr/bin/env python3
"""Checks the page in high-contrast mode, by its pixels, in a dark theme and a light one."""
from chromium import Report, open_page
from weeks import MIXED_WEEK

THEMES = ["dark", "light"]
report = Report()


def expect_seen(page, what, wanted, measure, *arguments):
    page.show_whole_page(1280)
    for theme in THEMES:
        page.set_media(theme)
        page.photograph(theme)
        report.expect(f"{theme}, {what}", page.run(measure, theme, *arguments), wanted)


def out_of_five(*scores):
    return ["●" * score + "○" * (5 - score) for score in scores]


def check_monday(page):
    page.load()
    choices = ["Complain", "Paper: Letterhead", "Pen: Fountain pen", "Greeting: Yo"]
    choices += ["Phrasing: Clinical", "Punctuation: Exclaiming", "Lobby, 5 readers"]
    page.press(*choices)
    for focus in ["Pen: Fountain pen", "Pen: Marker", "Pin it up"]:
        page.run("label => control(label).focus({ focusVisible: true })", focus)
        expect_seen(page, f"chosen tiles, with the focus on {focus}", choices, "filledTiles")
    expect_seen(page, "pen samples", [True] * 8, "canBeSeen", ".pen svg")
    expect_seen(page, "night's title", [True], "canBeSeen", "h1")

    page.press("Pin it up")
    expect_seen(page, "morning's title", [True], "canBeSeen", "h1")
    expect_seen(page, "morning's scores", out_of_five(2, 2, 2, 2, 2), "dots", ".why")
    page.press("Why does Dex think so?")
    expect_seen(page, "Dex's points", ["○", "●●", "○", "○"], "dots", ".comparison")
    expect_seen(page, "Dex's best scores", out_of_five(0, 1, 2, 0, 1, 1), "dots", ".line-up")


def check_meeting(page):
    page.load()
    page.play(MIXED_WEEK)
    page.press("Go to the meeting", "Dex")
    expect_seen(page, "meeting's seat", ["Dex"], "filledTiles")
    page.press("Noticeboard")
    expect_seen(page, "first view", ["Everyone"], "filledTiles")
    page.press("As Dr. Rao sees it")
    expect_seen(page, "chosen view", ["As Dr. Rao sees it"], "filledTiles")
    page.press("Neighbors")
    expect_seen(page, "names in the ring", [True] * 7, "canBeSeen", ".circle .name")
    page.press("Meeting", "You", "Own up")
    expect_seen(page, "reveal's first seat", ["You"], "filledTiles")
    page.press("Mrs. Pym")
    expect_seen(page, "reveal's chosen seat", ["Mrs. Pym"], "filledTiles")


with open_page() as page:
    check_monday(page)
    check_meeting(page)
report.finish()
