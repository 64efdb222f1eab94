// Only a move's own button makes it, and the focus stays in sight at the desk.
import json
import test_tabs { css, open_tab, role }
import ./helpers { game_at, open_game, require_chromium, tile_of_each_group }
import ./rules/plots { motley_week, pyms_kettle }

with test_tabs

test "Enter on a tile doesn't pin the note, and Enter on the button does" {
  tab = open_tab("/")
  choices = ["Confess", "Pen: Marker", "Top landing, 2 readers"]
  for choice in choices {
    tab.click(choice)
    tab.press_in(choice, "enter")
  }

  expect tab.is_visible("Monday night, 3 a.m.") and choices.all(choice => tab.is_checked(choice))
  tab.click(role(:tab, "Noticeboard"))
  expect tab.count(css(".cork li")) == 6 and tab.count(css(".label"), showing: "Signed by") == 6
  tab.click(role(:tab, "Night 1 of 7"))
  tab.press_in("Pin it up", "enter")
  expect tab.is_visible("Tuesday morning")
  expect tab.count(css(".yours .sheet")) == 1 and tab.count(css(".reaction")) == 2
}

test "Enter on a seat doesn't accuse, and Enter or Space on the button does" {
  tab = open_game(game_at(:meeting, motley_week, kettle: pyms_kettle))
  tab.click(role(:radio, "Dex"))
  tab.press_in(role(:radio, "Dex"), "enter")
  expect tab.is_visible("The residents' meeting")
  tab.press_in("Accuse Dex", each("enter", "space"))
  expect tab.is_visible("You accused Dex")
}

test "Space on the button pins the note" {
  tab = open_tab("/")
  tab.press_in("Pin it up", "space")
  expect tab.is_visible("Tuesday morning")
}

test "in Chromium, Enter and Space choose any kind of tile or seat, and no key there makes a move" {
  set_time_limit(120s)
  progress = each(
    game_at(:night, motley_week[..1], kettle: pyms_kettle),
    game_at(:meeting, motley_week, kettle: pyms_kettle),
  )
  tab = open_game(progress)
  require_chromium(tab)
  for (from_end, key) in [(1, "enter"), (2, "space")] {
    for choice in tile_of_each_group(tab, from_end) {
      tile = role(:radio, choice)
      expect not tab.is_checked(tile)
      tab.press_in(tile, key)
      expect tab.is_checked(tile) and tab.is_focused(tile)
      for again in ["enter", "shift+enter", "ctrl+enter"] { tab.press(again) }
      expect tab.stored(:local, "game") == json.encode(progress)
    }
  }
}

test "in a narrow window, the note doesn't cover a tile that the keyboard goes back to" {
  tab = open_tab("/")
  tab.resize(360, 740)
  tab.focus("Pin it up")
  for _ in 0..4 { tab.press("shift+tab") }
  expect tab.is_focused("Greeting: Hi all")
  expect not tab.bounding_box("Greeting: Hi all").overlaps(tab.bounding_box(css(".preview")))
}

test "each control of the desk is in sight when the keyboard reaches it, in any window" {
  set_time_limit(120s)
  (width, height) = each((360, 740), (640, 400), (900, 600), (1280, 800))
  tab = open_tab("/")
  tab.resize(width, height)
  tab.focus("Pin it up")
  while not tab.is_focused("Listen") {
    // An arrow moves within a group of tiles, whose rows are above one another in a narrow window.
    for key in ["shift+tab", "up", "down"] {
      if key != "shift+tab" and tab.count(css("input:focus")) == 0 { continue }
      tab.press(key)
      focus = tab.bounding_box(css(":focus"))
      expect 0.0 <= focus.y + focus.height / 2.0 <= F64(height)
      expect not focus.overlaps(tab.bounding_box(css(".preview")))
    }
  }
}
