// The game and the desk are kept in the browser, and older saves still open.
import test_tabs { css, open_tab, role }
import ./helpers { game_at, open_game, spend_night, tile_of_each_group, write }
import ./rules/plots { motley_week, pyms_kettle }
import ./rules/progress { Stage }

with test_tabs

test "a reload comes back to the same morning" {
  tab = open_tab("/")
  spend_night(tab, ["Write like Dex"])
  write(tab, ["Confess", "Write like A seafarer"])
  before =
    (tab.texts(css(".reaction")), tab.attribute(css("figure:last-child .sheet"), "aria-label"))
  tab.reload()
  expect tab.is_visible("Wednesday morning")
  expect (tab.texts(css(".reaction")), tab.attribute(css("figure:last-child .sheet"), "aria-label"))
    == before
}

test "a reload keeps the disguise that carries over, and the landing" {
  tab = open_tab("/")
  spend_night(tab, ["Write like A phantom", "Paper: Floral card", "Top landing, 2 readers"])
  tab.reload()
  expect tab.is_checked("Paper: Floral card") and tab.is_checked("Pen: Cuttings")
  expect tab.is_checked("Top landing, 2 readers")
}

test "whatever is chosen at the desk or the meeting is there after a reload, and in another tab" {
  set_time_limit(120s)
  (stage, nights_played) = each((Stage.night, 0), (Stage.night, 3), (Stage.meeting, 7))
  tab = open_game(game_at(stage, motley_week[..nights_played], kettle: pyms_kettle))
  for choice in tile_of_each_group(tab, each(1, 2)) {
    before = tab.screen()
    tab.click(role(:radio, choice))
    chosen = tab.screen()
    expect chosen != before
    tab.reload()
    expect tab.screen() == chosen
  }

  expect open_tab("/").screen() == tab.screen()
}

test "a game that the first version saved still opens on the same morning" {
  tab = open_tab("/")
  tab.store(
    :local,
    "game",
    `{"kettle":{"owner":"grimsby","tell":"phrasing"},"moves":[{"message":"complain","style":{"paper":"floral","pen":"marker","greeting":"dearest","phrasing":"doting","punctuation":"trailing"},"landing":"middle"}],"is_morning":true,"tenant_name":""}`,
  )
  tab.reload()
  expect tab.texts(css(".reaction strong")) == [
    "Dex thinks it's from Mrs. Pym",
    "Dr. Rao thinks it's from Mrs. Pym",
    "Madame Valeska thinks it's from Mrs. Pym",
  ]
  expect tab.texts(css("figcaption")) == ["Dex's answer", "Dr. Rao's answer"]
}

test "a game that a lone confession won, before there were standings, is counted by the new rules" {
  phantoms = `{"paper":"mourning","pen":"cuttings","greeting":"mortals","phrasing":"ominous","punctuation":"shouting"}`
  raos =
    `{"paper":"graph","pen":"pencil","greeting":"fyi","phrasing":"clinical","punctuation":"dashes"}`
  moves = ["complain", "threaten", "insinuate", "invite", "earplugs", "comfort"]
      .map(message => `{"message":"` + message + `","style":` + phantoms + `,"landing":"top"},`)
      .join("")
    + `{"message":"confess","style":`
    + raos
    + `,"landing":"lobby"}`
  tab = open_tab("/")
  tab.store(
    :local,
    "game",
    `{"kettle":{"owner":"grimsby","tell":"paper"},"moves":[`
      + moves
      + `],"is_morning":false,"accusation":"you","tenant_name":""}`,
  )
  tab.reload()
  expect tab.is_visible("You accused yourself") and tab.is_visible("Mrs. Pym accused Dex")
}

test "the game goes on when nothing can be saved, or the save is nonsense" {
  tab = open_tab("/")
  tab.store(:local, "game", `{"moves": 3}`)
  tab.reload()
  tab.set_storage_full(true)
  spend_night(tab, [])
  expect tab.is_visible("Tuesday night, 3 a.m.")
}
