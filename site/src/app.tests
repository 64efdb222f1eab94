import test_tabs { css, open_tab }

with test_tabs

test "the note on the desk follows each choice" {
  tab = open_tab("/")
  tab.click("Confess")
  tab.click("Write like Grimsby")
  tab.click("Paper: Pizza box")
  tab.click("Punctuation: Exclaiming")
  expect tab.attribute(css(".preview .sheet"), "aria-label")
    == "Pizza box, Typewriter: To all residents! Let the record show that the kettle is mine!! I regret nothing, per Bylaw 9!!! Signed, a Neighbor"
  expect tab.is_checked("Pen: Typewriter") and not tab.is_checked("Paper: Letterhead")
}

test "a message is used up, and the style carries over to the next night" {
  tab = open_tab("/")
  tab.click("Write like Dex")
  tab.click("Pin it up")
  tab.click("Wait for nightfall")
  expect tab.is_visible("Tuesday night, 3 a.m.")
  expect tab.is_disabled("Complain") and tab.is_checked("Threaten")
  expect tab.is_checked("Pen: Marker")
}
