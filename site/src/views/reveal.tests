import test_tabs { BrowserTab, css, open_tab, role }
import ../helpers { play_week }
import ../rules/people { Resident }
import ../rules/style { Trait }

with test_tabs

// Solves the mystery as a player would, from the habits that are listed under the three clues.
fn deduce(tab: BrowserTab) -> (Resident, Trait) {
  clues = tab.texts(css(".clues figcaption"))
  expect clues.size == 3
  for resident in Resident.all {
    for feature in Trait.all {
      habit = resident.style().describe(feature)
      if clues.all(clue => clue.split_text(" · ").has(habit)) { return (resident, feature) }
    }
  }

  panic("no habit is in all three clues")
}

test "the clues lead to the owner, and nothing is given away until the accusation" {
  set_time_limit(120s)
  tab = open_tab("/")
  play_week(tab)
  expect tab.is_disabled("Choose a suspect")
  expect tab.count(css(".string")) == 0 and tab.count(css(".faded")) == 0
  (owner, tell) = deduce(tab)
  tab.click(role(:radio, owner.title))
  tab.click(role(:tab, "Noticeboard"))
  tab.click(role(:tab, "Meeting"))
  tab.click("Accuse {owner.title}")
  expect tab.count(css(".string")) == 26 and tab.count(css(".faded")) == 18
  expect tab.texts(css(".truth h3")) == ["The kettle is {owner.title}'s"]
  expect tab.texts(css(".tell"))
    == ["You were right. The giveaway was the {tell.name}: {owner.style().describe(tell)}."]
  expect tab.texts(css("h2")) == ["The meeting blames the attic tenant"]
  expect tab.has_text(css(".outcome"), "With 5 of the 6 votes.")
  expect tab.texts(css(".votes span"))[4..]
    == ["Madame Valeska accused the attic tenant", "You accused {owner.title}"]
  tab.click("Dex's evidence: the kettle is mine")
  expect tab.texts(css(".evidence h3")) == ["Dex thinks it's from the attic tenant"]
}

test "the reveal gives every note to its true author" {
  set_time_limit(120s)
  tab = open_tab("/")
  play_week(tab)
  (owner, _) = deduce(tab)
  tab.click(role(:radio, "You"))
  tab.click("Own up")
  expect not tab.has_text(css(".tell"), "You were right")
  expect tab.texts(css(".credit")) == ["You wrote 8 notes, which drew 27 wrong guesses."]
  expect tab.texts(css(".works figcaption"))[..5] == [
    "Signed",
    "Monday: fooled 0 of 5",
    "Tuesday: fooled 5 of 5",
    "Wednesday: fooled 5 of 5",
    "Thursday: fooled 2 of 2",
  ]

  // Each resident has a signed note and their answers, and the owner has three more.
  for (resident, own) in [
    (Resident.grimsby, 2),
    (Resident.pym, 4),
    (Resident.dex, 3),
    (Resident.rao, 3),
    (Resident.valeska, 3),
  ] {
    written = own + if resident == owner { 3 } else { 0 }
    tab.click(role(:radio, resident.title))
    expect tab.has_text(css(".credit"), "{resident.title} wrote {written} notes")
    expect tab.count(css(".works figure")) == written
    expect tab.count(css(".string[data-author={resident.name}]")) == written
    expect tab.count(css(".works [aria-label*='my kettle' i]")) == written - own
  }

  tab.click(role(:radio, "The attic tenant"))
  expect tab.texts(css(".credit"))
    == ["The attic tenant wrote nothing at all. The attic has been empty for years."]
}
