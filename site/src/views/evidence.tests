import test_tabs { BrowserTab, css, open_tab, role }
import ../drawn { expect_sheet }
import ../helpers { game_at, open_game, spend_night, write }
import ../rules/guess { resemblance }
import ../rules/plots { framing_rao, motley_week, pyms_kettle }
import ../rules/wording { capitalized }

with test_tabs

fn lit_pips(tab: BrowserTab, list: Str, rows: Int) -> List<Int> {
  List.filled_by(rows, row => tab.count(css("{list} li:nth-child({row + 1}) .lit")))
}

test "a guess shows the note that it rests on, and what each trait scored" {
  tab = open_tab("/")
  write(tab, ["Write like Pym", "Paper: Pizza box", "Pen: Marker", "Phrasing: Slangy"])
  tab.click("Why does Dr. Rao think so?")
  expect tab.texts(css(".reason"))
    == ["The closest note she had seen scores 3 of 5, and was signed by Dex."]
  expect tab.texts(css(".comparison .habit")) == [
    "Both: Pizza box",
    "Both: Marker",
    "Dearest neighbors ≠ Yo",
    "Both: Slangy",
    "Trailing off ≠ None at all",
  ]
  expect lit_pips(tab, ".comparison", 5) == [2, 1, 0, 0, 0]
  expect lit_pips(tab, ".line-up", 7) == [0, 0, 2, 3, 0, 0, 0]
  expect tab.texts(css(".line-up .chosen > span:not(.pips)")) == ["Dex"]
  expect tab.attribute(css(".that .sheet"), "aria-label")?.ends_with("dex flat 4") == true

  tab.click(role(:tab, "Grimsby"))
  expect tab.texts(css(".evidence h3")) == ["Mr. Grimsby thinks it's from Mrs. Pym"]
  expect lit_pips(tab, ".comparison", 5) == [0, 0, 1, 0, 2]
  tab.press("escape")
  expect tab.count(css(".evidence")) == 0
}

// test/pixels.py checks that these two notes reach the screen in their colors.
test "a perfect forgery scores full marks, and is shown on the same paper as the signed note" {
  tab = open_tab("/")
  write(tab, ["Write like Dex", "Complain", "Lobby, 5 readers"])
  tab.click("Why does Dr. Rao think so?")
  expect tab.texts(css(".reason"))
    == ["The closest note she had seen scores 5 of 5, and was signed by Dex."]
  for place in [".this", ".that"] {
    expect tab.name_of(css("{place} .sheet")).starts_with("Pizza box, Marker: ")
  }
}

test "a chain of guesses can be followed back to a signed note" {
  tab = open_tab("/")
  spend_night(tab, ["Write like A phantom", "Paper: Floral card"])
  write(tab, ["Write like A phantom"])
  tab.click("Why does Dr. Rao think so?")
  expect tab.texts(css(".reason"))
    == ["The closest note she had seen scores 3 of 5, and she had put that one down to Mrs. Pym."]
  tab.click(css(".that button", text: "A note from Monday, in the lobby"))
  expect tab.texts(css(".reason"))
    == ["The closest note she had seen scores 2 of 5, and was signed by Mrs. Pym."]
  tab.click(css(".that button"))
  expect tab.is_visible("Everyone has seen this note, and knows from it how Mrs. Pym would write.")
}

test "a chain that starts upstairs stays with its reader on the way down" {
  tab = open_tab("/")
  spend_night(tab, ["Write like A phantom", "Paper: Floral card"])
  write(tab, ["Write like A phantom", "Top landing, 2 readers"])
  tab.click(css(".yours button"))
  expect tab.texts(css(".reason"))
    == ["The closest note she had seen scores 3 of 5, and she had put that one down to Mrs. Pym."]
  tab.click(css(".that button"))
  expect tab.texts(css(".evidence h3")) == ["Dr. Rao thinks it's from Mrs. Pym"]
}

test "a resident who was taken in by a forgery remembers it as their own" {
  tab = open_game(game_at(:night, framing_rao))
  write(tab, ["Threaten", "Write like Rao", "Middle landing, 3 readers"])
  expect tab.is_visible(
    "Your note was on the middle landing, so Mr. Grimsby and Mrs. Pym never saw it."
  )
  tab.click("Why does Dr. Rao think so?")
  expect tab.texts(css("dialog h2")) == ["A note from Tuesday, on the middle landing"]
  expect tab.texts(css(".reason")) == [
    "The closest note she had seen scores 5 of 5, and she had put that one down to her own hand.",
  ]
}

test "a note in a resident's view of the board opens on the guess that's under it" {
  tab = open_tab("/")
  write(tab, ["Write like A phantom", "Paper: Floral card"])
  tab.click(role(:tab, "Noticeboard"))
  tab.click("As Dr. Rao sees it")
  expect tab.texts(css("li:has([data-note='6']) .label")) == ["Mrs. Pym?"]
  tab.click(css("[data-note='6']"))
  expect tab.texts(css(".evidence h3")) == ["Dr. Rao thinks it's from Mrs. Pym"]
}

test "a note that's like nobody's shows the nearest miss" {
  tab = open_tab("/")
  write(tab, ["Write like A seafarer", "Pen: Lipstick", "Top landing, 2 readers"])
  tab.click(css(".yours button"))
  expect tab.texts(css("dialog [role=tab]")) == ["Rao", "Valeska"]
  expect tab.texts(css(".evidence h3")) == ["Dr. Rao thinks it's from the attic tenant"]
  expect tab.has_text(css(".reason"), "scores only 1 of 5")
  expect tab.texts(css(".that button")) == ["A signed note from Madame Valeska"]
}

fn called(person: Person) -> Text {
  match person {
    :you => "you"
    :neighbor(resident) => resident.title
    :tenant => "the attic tenant"
  }
}

// The open evidence is the board's, and its pips add up to the score.
fn expect_evidence(tab: BrowserTab, notes: [Pinned], pinned: Pinned, reader: Resident) {
  found = pinned.guess_by(reader) else panic("the reader made no guess")
  best = found.closest else panic("the guess has no evidence")
  (note, earlier) = (pinned.note, notes[best.memory.note].note)
  expect_sheet(tab, ".this", note)
  expect_sheet(tab, ".that", earlier)
  expect tab.texts(css(".line-up .chosen > span:not(.pips)"))
    == [capitalized(called(found.suspect))]
  expect tab.has_text(css(".reason"), " {best.score} of 5")
  expect tab.count(css(".comparison .lit")) == best.score
  expect tab.texts(css(".comparison .habit")) == Trait.all.map(feature => {
    (now, then) = (note.style.describe(feature), earlier.style.describe(feature))
    if now == then { "Both: {now}" } else { "{now} ≠ {then}" }
  })

  if found.suspect != :neighbor(reader) {
    expect tab.texts(css(".evidence h3"))
      == ["{reader.title} thinks it's from {called(found.suspect)}"]
  }

  // Nobody's best score counts this note, a later one, or one that the reader never saw.
  expect lit_pips(tab, ".line-up", 7) == everyone.map(
    person => notes[..pinned.id]
        .filter(seen => seen.blamed_by(reader) == person)
        .map(seen => resemblance(reader, note.style, seen.note.style))
        .max()
      else 0
  )
}

test "every guess of a whole week shows its own evidence, from the noticeboard" {
  set_time_limit(120s)
  progress = game_at(:morning, motley_week, kettle: pyms_kettle)
  notes = progress.week().board.notes
  tab = open_game(progress)
  tab.click(role(:tab, "Noticeboard"))

  // Four runs share the notes, so that none of them is slow.
  share = each(0..4)
  for pinned in notes.filter(it => it.id % 4 == share) {
    tab.click(css("[data-note='{pinned.id}']"))
    expect tab.texts(css("dialog [role=tab]")) == pinned.readings.map(it => Text(it.reader.short))
    if pinned.readings.is_empty() { expect_sheet(tab, ".signed", pinned.note) }
    for reading in pinned.readings {
      tab.click(role(:tab, reading.reader.short))
      expect_evidence(tab, notes, pinned, reading.reader)
    }

    tab.click("Close")
  }
}

test "each Why? of a later morning opens that reader's evidence about that night's note" {
  set_time_limit(120s)
  progress = game_at(:morning, motley_week[..4], kettle: pyms_kettle)
  week = progress.week()
  tab = open_game(progress)
  for reader in Resident.all {
    tab.click("Why does {reader.title} think so?")
    expect_evidence(tab, week.board.notes, week.board.notes[13], reader)
    tab.click("Close")
  }
}

fn reader_on_show(tab: BrowserTab) -> List<Text> { tab.texts(css("dialog [aria-selected=true]")) }

test "a guess is explained by one reader all the way back, whoever was looked at before" {
  set_time_limit(120s)
  progress = game_at(:morning, motley_week[..3], kettle: pyms_kettle)
  notes = progress.week().board.notes
  tab = open_game(progress)
  tab.click(role(:tab, "Noticeboard"))
  viewer = Resident.all.get(each(0..6))  // The sixth is everyone's view.
  if viewer is some(resident) { tab.click("As {resident.title} sees it") }
  for start in notes {
    reader =
      start.readings.map(it => it.reader).first_where(it => it == (viewer else it)) else continue

    // Somebody else, who reads nothing upstairs, was the last to be looked at.
    tab.click(css("[data-note='6']"))
    tab.click(role(:tab, if viewer == :grimsby { "Pym" } else { "Grimsby" }))
    tab.click("Close")

    tab.click(css("[data-note='{start.id}']"))
    var id = start.id
    while notes[id].guess_by(reader)?.closest is some(best) {
      expect reader_on_show(tab) == [reader.short]
      expect_sheet(tab, ".this", notes[id].note)
      tab.click(css(".that button"))
      id = best.memory.note
    }

    expect_sheet(tab, ".signed", notes[id].note)
    tab.click("Close")
  }
}
