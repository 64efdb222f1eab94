// The page fits a phone. test/fit.py tries other windows, and larger text.
import test_tabs { BrowserTab, css, open_tab, role }
import ./helpers { game_at, open_game, write }
import ./rules/plots { all_the_mischief, motley_week, pyms_kettle }
import ./rules/progress { Stage }

with test_tabs

test "every section fits a phone" {
  set_time_limit(120s)
  tab = open_tab("/")
  tab.resize(360, 740)
  expect not tab.overflows_horizontally(css("html"))
  write(tab, ["Write like A phantom"])
  for section in ["Neighbors", "Noticeboard", "Mischief 1/10", "Night 1 of 7"] {
    tab.click(role(:tab, section))
    expect not tab.overflows_horizontally(css("html"))
  }
}

test "all four tabs are whole on a phone, and in one row from 360 pixels" {
  set_time_limit(120s)
  (progress, story, mischief) = each(
    (game_at(:night, all_the_mischief[..6]), "Night 7 of 7", "Mischief 7/10"),
    (game_at(:reveal, all_the_mischief, accused: :neighbor(:grimsby)), "Meeting", "Mischief 10/10"),
  )
  tab = open_game(progress)
  names = [story, "Noticeboard", "Neighbors", mischief]
  for width in [360, 320] {
    tab.resize(width, 740)
    for name in names {
      tab.click(role(:tab, name))
      expect not tab.overflows_horizontally(css("html, [role=tablist], [role=tab]"))
      boxes = tab.bounding_boxes(css(".toolbar [role=tab]"))
      expect boxes.size == 4 and not boxes.any(box => box.overlaps(tab.bounding_box("Start over")))
      if width == 360 { expect boxes.all(box => box.y == boxes[0].y) }
    }
  }
}

const widest_name = "WWWWWWWWWWWWWWWWWWWWWW"

fn expect_name_to_fit(tab: BrowserTab) {
  expect not tab.overflows_horizontally(css("html"))
  holders =
    css(":is(.panel, dialog) :is(h2, h3, p, li, label, button, summary, .account)", showing: "WWW")
  expect tab.count(holders) == 0 or not tab.overflows_horizontally(holders)
}

test "the widest name that the doorbell takes fits wherever it's shown on a phone" {
  set_time_limit(120s)
  stage = each(Stage.morning, Stage.meeting, Stage.reveal)
  progress =
    game_at(stage, motley_week, kettle: pyms_kettle, accused: :tenant, tenant_name: widest_name)
  tab = open_game(progress)
  tab.resize(360, 740)
  if stage != :morning { tab.click(role(:radio, "{widest_name} (attic)")) }
  expect tab.has_text(css(".panel"), widest_name)
  expect_name_to_fit(tab)
  if stage != :morning { return }

  expect tab.has_text(css(".reactions"), widest_name)
  expect not tab.overflows_horizontally(css(".account"))
  tab.click("Why does Dr. Rao think so?")
  expect tab.has_text(css(".evidence h3"), widest_name)
  expect_name_to_fit(tab)
  tab.click("Close")
  tab.click(role(:tab, "Neighbors"))
  expect_name_to_fit(tab)
  tab.click(role(:tab, "Noticeboard"))
  tab.click("As Dr. Rao sees it")
  expect_name_to_fit(tab)

  attic = ".doorway[data-person=tenant]"
  expect tab.bounding_box(css("{attic} > text")).width
    < tab.bounding_box(css("{attic} > rect")).width
}
