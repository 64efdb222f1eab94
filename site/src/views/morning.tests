import test_tabs { css, open_tab }
import ../helpers { spend_night, write }

with test_tabs

test "a mixed note divides the building, and each deed goes to the suspect's door" {
  tab = open_tab("/")
  write(tab, ["Write like Pym", "Pen: Marker", "Paper: Pizza box", "Punctuation: Full stops"])

  // Mr. Grimsby gives two points each to Mrs. Pym's card and to yours, which is the later.
  expect tab.texts(css(".reaction strong")) == [
    "Mr. Grimsby thinks it's from you",
    "Mrs. Pym fears she wrote it in her sleep",
    "Dex fears they wrote it in their sleep",
    "Dr. Rao thinks it's from Dex",
    "Madame Valeska thinks it's from Mrs. Pym",
  ]
  expect tab.texts(css(".deed")) == [
    "Leaves a regulation fruitcake at your door.",
    "Retaliates with Gerald the gnome at her own door.",
    "Pins up an answer.",
    "Pins up an answer.",
    "Retaliates with three dead roses at Mrs. Pym's door.",
  ]
  faces = [1, 2, 3, 4, 5].filter_map(
    row => tab.attribute(css(".reaction:nth-child({row}) .delivery .portrait"), "data-person")
  )
  expect faces == ["you", "pym", "dex", "dex", "pym"]
  scores = [1, 2, 3, 4, 5].map(row => tab.count(css(".reaction:nth-child({row}) .lit")))
  expect scores == [2, 3, 3, 3, 3]
  expect tab.texts(css("figcaption")) == ["Dex's answer", "Dr. Rao's answer"]
}

test "a note on the top landing has two readers" {
  tab = open_tab("/")
  write(tab, ["Invite to tea", "Write like A phantom", "Top landing, 2 readers"])
  expect tab.is_visible(
    "Your note was on the top landing, so Mr. Grimsby, Mrs. Pym and Dex never saw it."
  )
  expect tab.texts(css(".deed"))
    == ["Leaves a carrot cake at the attic door.", "Pins up an answer."]
}

test "the kettle's owner writes on the second night" {
  tab = open_tab("/")
  spend_night(tab, [])
  write(tab, ["Review it"])
  expect tab.is_visible("Wednesday morning")
  expect tab.texts(css("figcaption"))
    == ["Mrs. Pym's answer", "From the kettle's owner, in disguise"]
}
