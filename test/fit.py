#!/usr/bin/env python3
"""Checks that the page fits its window, with the browser's default font size from 16 to 24 pixels."""
from chromium import Report, open_page

report = Report()


def check_desk(page, width, font_size, is_touch):
    page.set_window(width, is_touch=is_touch)
    page.load()
    usual_sizes = page.run("textSizes")
    page.set_window(width, font_size=font_size, is_touch=is_touch)
    where = f"at {width} with {font_size}-pixel text"
    has_grown = all(now > usual for usual, now in zip(usual_sizes, page.run("textSizes"), strict=True))
    report.expect(f"larger text {where}", has_grown, True)
    for lines in ["folded", "unfolded"]:
        for fact, holds in page.run("deskFacts").items():
            report.expect(f"{fact} {where}, {lines}", holds, True)
        page.press("Think it over")


with open_page() as page:
    page.set_media()
    for width in [360, 768, 1280, 1920]:
        check_desk(page, width, 24, is_touch=False)
    check_desk(page, 360, 24, is_touch=True)
    for width in [744, 810, 1180]:
        check_desk(page, width, 20, is_touch=True)
report.finish()
