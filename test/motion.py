#!/usr/bin/env python3
"""Checks that the page is never wider than a phone's screen, even while things are moving."""
from chromium import Report, open_page
from weeks import MISCHIEVOUS_WEEK, MIXED_WEEK, every_screen

report = Report()


def check_reveal(page, week, accusation, stamps, widths):
    page.load()
    page.play(week)
    page.press("Go to the meeting")
    meeting = page.run("() => localStorage.game")
    for width in widths:
        page.set_window(width, is_touch=True)
        page.load(meeting)
        page.press(*accusation)
        report.expect("stamps", page.run("() => all('.stamp').length"), stamps)
        report.expect(f"widths with {stamps} stamps", page.run("widthsUntilSettled"), [width])
        page.reload()
        report.expect(f"widths with {stamps} stamps, reloaded", page.run("widthsUntilSettled"), [width])


def check_width_in_motion(page):
    windows = [(width, 16) for width in [360, 375, 390, 412, 430, 480, 600, 744, 844, 1024, 1280]]
    windows += [(360, 20), (744, 20), (360, 24), (412, 24), (1180, 24)]
    for screen in every_screen(page):
        too_narrow = []
        for width, font_size in windows:
            # Turning motion off and on starts the screen's animations again.
            page.set_media(is_still=True)
            page.set_window(width, font_size=font_size, is_touch=True)
            page.run("nextFrame")
            page.set_media(is_still=False)
            if page.run("widestInMotion") != width:
                too_narrow.append(f"{width}/{font_size}")
        report.expect(f"widths and font sizes that {screen} outgrows", too_narrow, [])


with open_page() as page:
    page.set_media(is_still=False)
    page.send("Animation.enable")
    page.send("Animation.setPlaybackRate", playbackRate=3)
    check_reveal(page, MIXED_WEEK, ["You", "Own up"], 3, [360, 390, 412, 430])
    accusation = ["Mr. Grimsby", "Accuse Mr. Grimsby"]
    check_reveal(page, MISCHIEVOUS_WEEK, accusation, 10, [360, 375, 390, 412, 430, 844])
    check_width_in_motion(page)
report.finish()
