import test_tabs { css, open_tab, role }
import ../helpers { write }

with test_tabs

test "the board shows who is blamed, and what each resident has seen" {
  tab = open_tab("/")
  write(tab, [
    "Review it",
    "Write like Grimsby",
    "Pen: Fountain pen",
    "Greeting: Dearest neighbors",
    "Middle landing, 3 readers",
  ])
  tab.click(role(:tab, "Noticeboard"))
  expect tab.count(css(".cork li")) == 7
  expect tab.is_visible(role(:img, "Blamed on Mr. Grimsby by 3"))

  tab.click("As Dex sees it")
  expect tab.texts(css(".label"))[..2] == ["Mr. Grimsby?", "Signed by Madame Valeska"]
  tab.click("As Mrs. Pym sees it")
  expect tab.texts(css(".tally"))
    == ["Mrs. Pym has seen 6 of the 7 notes, and has put a name to each."]
  expect tab.count(css(".cork li")) == 6
}

test "a half-written note survives a look at the board" {
  tab = open_tab("/")
  tab.click("Threaten")
  tab.click("Pen: Lipstick")
  tab.click(role(:tab, "Noticeboard"))
  tab.click(role(:tab, "Night 1 of 7"))
  expect tab.is_checked("Threaten") and tab.is_checked("Pen: Lipstick")
}
