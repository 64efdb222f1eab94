import test_tabs { css, open_tab, role }
import ../helpers { spend_night, write }

with test_tabs

test "a dossier says what its resident notices and does, and what's at their door" {
  tab = open_tab("/")
  write(tab, ["Complain", "Write like Dex"])
  tab.click(role(:tab, "Neighbors"))
  expect tab.texts(css("[data-person=dex] .eye")) == ["Has an eye for pen. Never notices greeting."]
  expect tab.texts(css("[data-person=dex] .temper li"))
    == ["Cross: answers", "Kind: retaliates", "Pro-kettle: bakes"]
  expect tab.texts(css("[data-person=dex] .doorstep")) == ["On the doorstep: 1 cake and 2 pranks."]
  expect tab.texts(css("[data-person=you] .doorstep"))
    == ["You're in Flat 3. Nothing on the doorstep."]
  expect tab.has_text(css(".believers"), "Nobody believes in them yet.")
}

test "the tenant gains believers, rumors and a name" {
  tab = open_tab("/")
  spend_night(tab, ["Write like Pym", "Pen: Cuttings"])
  write(tab, [
    "Write like A seafarer",
    "Greeting: Greetings, mortals",
    "Pen: Pencil",
    "Punctuation: None at all",
    "Middle landing, 3 readers",
  ])
  tab.click(role(:tab, "Neighbors"))
  expect tab.texts(css(".believers")) == ["Believed in by Dr. Rao and Madame Valeska."]
  expect tab.texts(css(".rumors li")) == [
    "Has a spouse in Valparaíso.",
    "Lost a ship, and won't say where.",
    "May not be strictly alive.",
  ]

  tab.type("Name on the doorbell", " Émile Ghost ")
  tab.click(role(:tab, "Night 2 of 7"))
  expect tab.is_visible("Madame Valeska thinks it's from Émile Ghost (attic)")
  expect tab.texts(css(".doorway[data-person=tenant] text")) == ["Émile Ghost"]

  tab.click(role(:tab, "Neighbors"))
  tab.type("Name on the doorbell", "  ")
  expect tab.texts(css(".doorway[data-person=tenant] text")) == ["Occupied?"]
}

test "each of the ten rumors is below the one before it" {
  tab = open_tab("/")
  spend_night(tab, ["Write like A seafarer"])
  write(tab, ["Write like A phantom"])
  tab.click(role(:tab, "Neighbors"))
  lines = tab.bounding_boxes(css(".rumors li"))
  expect lines.size == 10
  for at in 1..lines.size { expect lines[at].y >= lines[at - 1].y + lines[at - 1].height }
}
