#!/usr/bin/env python3
"""Checks the page in high-contrast mode, by its pixels, in a dark theme and a light one."""
import itertools
import pathlib
import re

from chromium import Report, open_page
from weeks import MIXED_WEEK, every_screen

THEMES = ["dark", "light"]
report = Report()


def expect_seen(page, what, wanted, measure, *arguments):
    page.show_whole_page(1280)
    for theme in THEMES:
        page.set_media(theme)
        page.photograph(theme)
        report.expect(f"{theme}, {what}", page.run(measure, theme, *arguments), wanted)


def out_of_five(*scores):
    return ["●" * score + "○" * (5 - score) for score in scores]


def check_monday(page):
    page.load()
    choices = ["Complain", "Paper: Letterhead", "Pen: Fountain pen", "Greeting: Yo"]
    choices += ["Phrasing: Clinical", "Punctuation: Exclaiming", "Lobby, 5 readers"]
    page.press(*choices)
    for focus in ["Pen: Fountain pen", "Pen: Marker", "Pin it up"]:
        page.run("focusOn", focus)
        expect_seen(page, f"chosen tiles, with the focus on {focus}", choices, "filledTiles")
    expect_seen(page, "pen samples", [True] * 8, "canBeSeen", ".pen svg")
    expect_seen(page, "night's title", [True], "canBeSeen", "h1")

    page.press("Pin it up")
    expect_seen(page, "morning's title", [True], "canBeSeen", "h1")
    expect_seen(page, "morning's scores", out_of_five(2, 2, 2, 2, 2), "dots", ".why")
    page.press("Why does Dex think so?")
    expect_seen(page, "Dex's points", ["○", "●●", "○", "○"], "dots", ".comparison")
    expect_seen(page, "Dex's best scores", out_of_five(0, 1, 2, 0, 1, 1), "dots", ".line-up")


def check_meeting(page):
    page.load()
    page.play(MIXED_WEEK)
    page.press("Go to the meeting", "Dex")
    expect_seen(page, "meeting's seat", ["Dex"], "filledTiles")
    page.press("Noticeboard")
    expect_seen(page, "first view", ["Everyone"], "filledTiles")
    page.press("As Dr. Rao sees it")
    expect_seen(page, "chosen view", ["As Dr. Rao sees it"], "filledTiles")
    page.press("Neighbors")
    expect_seen(page, "names in the ring", [True] * 7, "canBeSeen", ".circle .name")
    page.press("Meeting", "You", "Own up")
    expect_seen(page, "reveal's first seat", ["You"], "filledTiles")
    page.press("Mrs. Pym")
    expect_seen(page, "reveal's chosen seat", ["Mrs. Pym"], "filledTiles")


def marks_in_views():
    """Every class that a view turns on and off, and every way to say that a control is chosen."""
    views = "".join(path.read_text() for path in pathlib.Path("site/src").rglob("*.stet"))
    classes = sorted(set(re.findall(r"\sclass(\.[\w-]+)=", views)))
    return classes + [":checked", "[aria-pressed=true]", "[aria-selected=true]"]


def look_at(page, theme, marks):
    """Returns how much ink each word and drawing has, and how much each mark changes its elements."""
    page.set_media(theme)
    page.photograph("marked")
    strengths = {}
    for mark in marks:
        page.run("mark => { globalThis.putBack = takeOff(mark) }", mark)
        page.photograph("unmarked")
        page.run("putBack")
        strengths[mark] = page.run("markStrengths", "marked", "unmarked", mark)
    return page.run("inkOfEverything", "marked"), strengths


def check_nothing_fades(page):
    """Whatever can be seen in ordinary colors has to be at least half as plain in high contrast."""
    all_marks, met = marks_in_views(), set()
    for screen in every_screen(page):
        page.show_whole_page(1280)
        marks = page.run("marks => marks.filter(it => all(it, screenOnShow()).length)", all_marks)
        met.update(marks)
        usual_inks, usual_strengths = look_at(page, None, marks)
        for theme in THEMES:
            inks, strengths = look_at(page, theme, marks)
            pairs = zip(usual_inks, inks, strict=True)
            faint = {what for (_, usual), (what, ink) in pairs if ink < usual / 2}
            report.expect(f"{theme}, too faint on {screen}", sorted(faint), [])

            # A line all around an element is plain enough, however much ordinary colors do.
            lost = [
                mark
                for mark in marks
                if any(now < min(usual / 2, 1) for usual, now in zip(usual_strengths[mark], strengths[mark]))
            ]
            report.expect(f"{theme}, marks lost on {screen}", lost, [])
    report.expect("marks that no screen had", sorted(set(all_marks) - met), [])


def check_focus(page):
    """Chosen, focused, both and neither all have to look different from one another."""
    page.load()
    page.show_whole_page(1280)
    for theme in THEMES:
        page.set_media(theme)
        for label, other in [("Threaten", "Complain"), ("Write like Dex", "Write like Pym")]:
            looks = {}
            for chosen, focus in itertools.product([label, other], [label, "Pin it up"]):
                page.press(chosen)
                page.run("focusOn", focus)
                looks[chosen, focus] = f"{chosen} chosen, and the focus on {focus}"
                page.photograph(looks[chosen, focus])
            for pair in itertools.combinations(looks.values(), 2):
                strength = page.run("(a, b, label) => difference(a, b, control(label))", *pair, label)
                report.expect(f"{theme}, {label} differs with {pair}", strength >= 1, True)


with open_page() as page:
    check_monday(page)
    check_meeting(page)
    check_nothing_fades(page)
    check_focus(page)
report.finish()
