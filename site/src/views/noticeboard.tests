import test_tabs { BrowserTab, css, open_tab, role }
import ../art/faces { slug }
import ../helpers { game_at, open_game, write }
import ../rules/people { Person }
import ../rules/plots { framing_rao, motley_week, pyms_kettle }

with test_tabs

test "the board shows who is blamed, and what each resident has seen" {
  tab = open_tab("/")
  write(tab, [
    "Review it",
    "Write like Grimsby",
    "Pen: Fountain pen",
    "Greeting: Dearest neighbors",
    "Middle landing, 3 readers",
  ])
  tab.click(role(:tab, "Noticeboard"))
  expect tab.count(css(".cork li")) == 7
  expect tab.is_visible(role(:img, "Blamed on Mr. Grimsby by 3"))

  tab.click("As Dex sees it")
  expect tab.texts(css(".label"))[..2] == ["Mr. Grimsby?", "Signed by Madame Valeska"]
  tab.click("As Mrs. Pym sees it")
  expect tab.texts(css(".tally"))
    == ["Mrs. Pym has seen 6 of the 7 notes, and has put a name to each."]
  expect tab.count(css(".cork li")) == 6
}

test "the newest notes come first, and a label has the day, the suspect and how many agree" {
  tab = open_game(game_at(:morning, framing_rao))
  tab.click(role(:tab, "Noticeboard"))
  expect tab.texts(css(".tally"))
    == ["9 notes, with the newest first. Open one to see why it's blamed on whom."]
  expect tab.texts(css(".label"))[..3] == ["Mon ×5", "Mon ×5", "Mon ×5"]
  for at, suspect in ["rao", "dex", "rao"] {
    expect tab.attribute(css(".cork li:nth-child({at + 1}) .portrait"), "data-person") == suspect
    expect tab.count(css(".cork li:nth-child({at + 1}) .portrait")) == 1
  }
}

test "a half-written note survives a look at the board" {
  tab = open_tab("/")
  tab.click("Threaten")
  tab.click("Pen: Lipstick")
  tab.click(role(:tab, "Noticeboard"))
  tab.click(role(:tab, "Night 1 of 7"))
  expect tab.is_checked("Threaten") and tab.is_checked("Pen: Lipstick")
}

test "the faces under a note are its readers' suspects, and a resident's view has only their own" {
  set_time_limit(120s)
  progress = game_at(:morning, motley_week, kettle: pyms_kettle)
  notes = progress.week().board.notes
  tab = open_game(progress)
  tab.click(role(:tab, "Noticeboard"))
  for pinned in notes {
    suspects = everyone.filter(person => pinned.readings.any(it => it.guess.suspect == person))
    expect_faces(tab, pinned, suspects)
  }

  for reader in Resident.all {
    tab.click("As {reader.title} sees it")
    expect tab.count(css(".cork li")) == notes.count(it => it.blamed_by(reader) is not none)
    for pinned in notes {
      if pinned.guess_by(reader) is some(guess) { expect_faces(tab, pinned, [guess.suspect]) }
    }
  }
}

fn expect_faces(tab: BrowserTab, pinned: Pinned, faces: [Person]) {
  place = ".cork li:has([data-note='{pinned.id}']) .portrait"
  expect tab.count(css(place)) == faces.size
  for person in faces {
    expect tab.count(css("{place}[data-person={slug(person)}]")) == 1
  }
}
