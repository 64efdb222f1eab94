// The desk. "Think it over" has tests of its own, in thinking.tests.
import test_tabs { css, open_tab, wait }
import ../helpers { game_at, open_game, require_chromium, spend_night }
import ../rules/plots { motley_week, pyms_kettle }

with test_tabs

test "the note on the desk follows each choice" {
  tab = open_tab("/")
  tab.click("Confess")
  tab.click("Write like Grimsby")
  tab.click("Paper: Pizza box")
  tab.click("Punctuation: Exclaiming")
  expect tab.attribute(css(".preview .sheet"), "aria-label")
    == "Pizza box, Typewriter: To all residents! Let the record show that the kettle is mine!! I regret nothing, per Bylaw 9!!! Signed, a Neighbor"
  expect tab.is_checked("Pen: Typewriter") and not tab.is_checked("Paper: Letterhead")
}

test "a message is used up, and the style carries over to the next night" {
  tab = open_tab("/")
  tab.click("Write like Dex")
  tab.click("Pin it up")
  tab.click("Wait for nightfall")
  expect tab.is_visible("Tuesday night, 3 a.m.")
  expect tab.is_disabled("Complain") and tab.is_checked("Threaten")
  expect tab.is_checked("Pen: Marker")
}

test "listening to the kettle doesn't pin up the note" {
  tab = open_tab("/")
  tab.click("Listen")
  expect tab.is_disabled("Singing…")
  wait(6s)
  expect tab.is_enabled("Listen") and tab.is_visible("Monday night, 3 a.m.")
}

test "the desk suggests mischief that hasn't been managed yet" {
  tab = open_tab("/")
  expect tab.texts(css(".idea")) == ["Some mischief to try. Get a cake left at your own door."]
  spend_night(tab, [])
  expect tab.has_text(css(".idea"), "on the same real neighbor")
}

test "each night teaches one more thing about friends, enemies and the vote" {
  (nights_played, lesson) = each(
    (0, "Two more cakes than pranks make a pair friends"),
    (1, "A friend of yours will vote as you do"),
    (2, "Nobody leaves cake for an enemy"),
    (3, "as two against an enemy, and for nothing against a friend"),
    (4, "the latest note settles a tie"),
    (5, "Being an enemy isn't enough"),
    (6, "A confession counts as three with the enemies"),
  )
  tab = open_game(game_at(:night, motley_week[..nights_played], kettle: pyms_kettle))
  expect tab.has_text(css(".politics"), lesson)
}

test "a double click pins one note, and doesn't skip its morning" {
  tab = open_tab("/")

  // In a real browser, the second click lands on whatever is there by then.
  require_chromium(tab)
  tab.double_click("Pin it up")
  expect tab.is_visible("Tuesday morning")
}
