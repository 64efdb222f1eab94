import test_tabs { BrowserTab, css, open_tab, role }
import ../helpers { spend_night, write }

with test_tabs

fn lit_pips(tab: BrowserTab, list: Str, rows: Int) -> List<Int> {
  List.filled_by(rows, row => tab.count(css("{list} li:nth-child({row + 1}) .lit")))
}

test "a guess shows the note that it rests on, and what each trait scored" {
  tab = open_tab("/")
  write(tab, ["Write like Pym", "Paper: Pizza box", "Pen: Marker", "Phrasing: Slangy"])
  tab.click("Why does Dr. Rao think so?")
  expect tab.texts(css(".reason"))
    == ["The closest note she had seen scores 3 of 5, and was signed by Dex."]
  expect tab.texts(css(".comparison .habit")) == [
    "Both: Pizza box",
    "Both: Marker",
    "Dearest neighbors ≠ Yo",
    "Both: Slangy",
    "Trailing off ≠ None at all",
  ]
  expect lit_pips(tab, ".comparison", 5) == [2, 1, 0, 0, 0]
  expect lit_pips(tab, ".line-up", 7) == [0, 0, 2, 3, 0, 0, 0]
  expect tab.texts(css(".line-up .chosen > span:not(.pips)")) == ["Dex"]
  expect tab.attribute(css(".that .sheet"), "aria-label")?.ends_with("dex flat 4") == true

  tab.click(role(:tab, "Grimsby"))
  expect tab.texts(css(".evidence h3")) == ["Mr. Grimsby thinks it's from Mrs. Pym"]
  expect lit_pips(tab, ".comparison", 5) == [0, 0, 1, 0, 2]
  tab.press("escape")
  expect tab.count(css(".evidence")) == 0
}

test "a chain of guesses can be followed back to a signed note" {
  tab = open_tab("/")
  spend_night(tab, ["Write like A phantom", "Paper: Floral card"])
  write(tab, ["Write like A phantom"])
  tab.click("Why does Dr. Rao think so?")
  expect tab.texts(css(".reason"))
    == ["The closest note she had seen scores 3 of 5, and she had put that one down to Mrs. Pym."]
  tab.click(css(".that button", text: "A note from Monday, in the lobby"))
  expect tab.texts(css(".reason"))
    == ["The closest note she had seen scores 2 of 5, and was signed by Mrs. Pym."]
  tab.click(css(".that button"))
  expect tab.is_visible("Everyone has seen this note, and knows from it how Mrs. Pym would write.")
}

test "a note that's like nobody's shows the nearest miss" {
  tab = open_tab("/")
  write(tab, ["Write like A seafarer", "Pen: Lipstick", "Top landing, 2 readers"])
  tab.click(css(".yours button"))
  expect tab.texts(css("dialog [role=tab]")) == ["Rao", "Valeska"]
  expect tab.texts(css(".evidence h3")) == ["Dr. Rao thinks it's from the attic tenant"]
  expect tab.has_text(css(".reason"), "scores only 1 of 5")
  expect tab.texts(css(".that button")) == ["A signed note from Madame Valeska"]
}
