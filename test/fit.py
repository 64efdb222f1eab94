#!/usr/bin/env python3
"""Checks that the page fits its window, with the browser's default font size from 16 to 24 pixels."""
from chromium import Report, open_page
from weeks import every_screen

# What the desk has to get right at any size of text.
DESK_FACTS = """() => {
  const box = element => element.getBoundingClientRect(), onShow = words()
  const boxesOf = wanted => onShow.find(({ word }) => word == wanted).boxes
  const lobby = control("Lobby, 5 readers").parentElement
  return {
    "buttons in the panel": ["Pin it up", "Think it over"]
      .every(label => isInside(box(control(label)), box(document.querySelector(".panel")))),
    "whole words": ["Sympathize", "Letterhead", "Questioning"].every(word => boxesOf(word).length == 1),
    "strangers apart": ["seafarer", "phantom"]
      .every(word => isInside(boxesOf(word)[0], box(control(`Write like A ${word}`)))),
    "five faces in the lobby": all(".portrait", lobby).filter(face => isInside(box(face), box(lobby))).length == 5,
    "no scrolling sideways": !scrollsSideways(document.documentElement),
  }
}"""

report = Report()


def check_desk(page, width, font_size, is_touch):
    page.set_window(width, is_touch=is_touch)
    page.load()
    usual_sizes = page.run("textSizes")
    page.set_window(width, font_size=font_size, is_touch=is_touch)
    where = f"at {width} with {font_size}-pixel text"
    has_grown = all(now > usual for usual, now in zip(usual_sizes, page.run("textSizes"), strict=True))
    report.expect(f"larger text {where}", has_grown, True)
    for lines in ["folded", "unfolded"]:
        for fact, holds in page.run(DESK_FACTS).items():
            report.expect(f"{fact} {where}, {lines}", holds, True)
        page.press("Think it over")


def check_screens_fit(page, windows, tenant_name, is_touch):
    """Nothing may scroll sideways, leave its frame, break in the middle or overlap."""
    for screen in every_screen(page, tenant_name):
        misfits = {}
        for width, font_size in windows:
            page.set_window(width, font_size=font_size, is_touch=is_touch)
            for misfit in page.run("misfits", tenant_name):
                misfits.setdefault(misfit, []).append(f"{width}/{font_size}")
        device = "by touch" if is_touch else "with a scrollbar"
        report.expect(f"{screen}, {device}, at these widths and font sizes", misfits, {})


def check_windows(page, touch_windows, desktop_windows):
    check_screens_fit(page, touch_windows, "W" * 22, is_touch=True)
    check_screens_fit(page, desktop_windows, "", is_touch=False)


if __name__ == "__main__":
    with open_page() as page:
        page.set_media()
        for width in [360, 768, 1280, 1920]:
            check_desk(page, width, 24, is_touch=False)
        check_desk(page, 360, 24, is_touch=True)
        for width in [744, 810, 1180]:
            check_desk(page, width, 20, is_touch=True)

        # slow/every_window.py tries many more.
        touch_windows = [(width, size) for size in [16, 20, 24] for width in [360, 412, 600, 744, 1024, 1180]]
        desktop_windows = [(width, size) for size in [16, 20, 24] for width in [360, 480, 880, 1280, 1920]]
        check_windows(page, touch_windows, desktop_windows)
    report.finish()
