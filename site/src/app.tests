import json
import test_tabs { BrowserTab, css, open_tab, role, wait }
import ./helpers { game_at, open_game, play_week, require_chromium, spend_night, write }
import ./rules/kettle { Kettle }
import ./rules/messages { Message }
import ./rules/people { Resident, your_style }
import ./rules/plots {
  all_the_mischief, attic_confession, motley_week, pyms_kettle, raos_kettle, written,
}
import ./rules/progress { Stage }
import ./rules/style { Trait }

with test_tabs

test "the note on the desk follows each choice" {
  tab = open_tab("/")
  tab.click("Confess")
  tab.click("Write like Grimsby")
  tab.click("Paper: Pizza box")
  tab.click("Punctuation: Exclaiming")
  expect tab.attribute(css(".preview .sheet"), "aria-label")
    == "Pizza box, Typewriter: To all residents! Let the record show that the kettle is mine!! I regret nothing, per Bylaw 9!!! Signed, a Neighbor"
  expect tab.is_checked("Pen: Typewriter") and not tab.is_checked("Paper: Letterhead")
}

test "a message is used up, and the style carries over to the next night" {
  tab = open_tab("/")
  tab.click("Write like Dex")
  tab.click("Pin it up")
  tab.click("Wait for nightfall")
  expect tab.is_visible("Tuesday night, 3 a.m.")
  expect tab.is_disabled("Complain") and tab.is_checked("Threaten")
  expect tab.is_checked("Pen: Marker")
}

test "a reload comes back to the same morning" {
  tab = open_tab("/")
  spend_night(tab, ["Write like Dex"])
  write(tab, ["Confess", "Write like A seafarer"])
  before =
    (tab.texts(css(".reaction")), tab.attribute(css("figure:last-child .sheet"), "aria-label"))
  tab.reload()
  expect tab.is_visible("Wednesday morning")
  expect (tab.texts(css(".reaction")), tab.attribute(css("figure:last-child .sheet"), "aria-label"))
    == before
}

test "a reload keeps the disguise that carries over, and the landing" {
  tab = open_tab("/")
  spend_night(tab, ["Write like A phantom", "Paper: Floral card", "Top landing, 2 readers"])
  tab.reload()
  expect tab.is_checked("Paper: Floral card") and tab.is_checked("Pen: Cuttings")
  expect tab.is_checked("Top landing, 2 readers")
}

test "whatever is chosen at the desk or the meeting is there after a reload, and in another tab" {
  set_time_limit(120s)
  (stage, nights_played) = each((Stage.night, 0), (Stage.night, 3), (Stage.meeting, 7))
  tab = open_game(game_at(stage, motley_week[..nights_played], kettle: pyms_kettle))
  for choice in tiles(tab, each(1, 2)) {
    before = tab.screen()
    tab.click(role(:radio, choice))
    chosen = tab.screen()
    expect chosen != before
    tab.reload()
    expect tab.screen() == chosen
  }

  expect open_tab("/").screen() == tab.screen()
}

// One tile from each group of them that's on the screen.
fn tiles(tab: BrowserTab, from_end: Int) -> List<Text> {
  groups = ["message", "landing", "seat"] + Trait.all.map(feature => "habit-{feature.name}")
  expect groups.sum(name => tab.count(css("input[name={name}]"))) == tab.count(css("input"))
  groups
    .filter(name => tab.count(css("input[name={name}]")) > 0)
    .map(
      name => tab.name_of(
        css("label:nth-last-child({from_end} of :has([name={name}]:enabled)) input")
      )
    )
}

test "a game that the first version saved still opens on the same morning" {
  tab = open_tab("/")
  tab.store(
    :local,
    "game",
    `{"kettle":{"owner":"grimsby","tell":"phrasing"},"moves":[{"message":"complain","style":{"paper":"floral","pen":"marker","greeting":"dearest","phrasing":"doting","punctuation":"trailing"},"landing":"middle"}],"is_morning":true,"tenant_name":""}`,
  )
  tab.reload()
  expect tab.texts(css(".reaction strong")) == [
    "Dex thinks it's from Mrs. Pym",
    "Dr. Rao thinks it's from Mrs. Pym",
    "Madame Valeska thinks it's from Mrs. Pym",
  ]
  expect tab.texts(css("figcaption")) == ["Dex's answer", "Dr. Rao's answer"]
}

test "a game that a lone confession won, before there were standings, is counted by the new rules" {
  phantoms = `{"paper":"mourning","pen":"cuttings","greeting":"mortals","phrasing":"ominous","punctuation":"shouting"}`
  raos =
    `{"paper":"graph","pen":"pencil","greeting":"fyi","phrasing":"clinical","punctuation":"dashes"}`
  moves = ["complain", "threaten", "insinuate", "invite", "earplugs", "comfort"]
      .map(message => `{"message":"` + message + `","style":` + phantoms + `,"landing":"top"},`)
      .join("")
    + `{"message":"confess","style":`
    + raos
    + `,"landing":"lobby"}`
  tab = open_tab("/")
  tab.store(
    :local,
    "game",
    `{"kettle":{"owner":"grimsby","tell":"paper"},"moves":[`
      + moves
      + `],"is_morning":false,"accusation":"you","tenant_name":""}`,
  )
  tab.reload()
  expect tab.is_visible("You accused yourself") and tab.is_visible("Mrs. Pym accused Dex")
}

test "when two tabs pin up a note at once, the first note stands" {
  tab = open_game(game_at(:night, [], kettle: raos_kettle))
  confession = written([:confess], Resident.dex.style(), landing: :top)
  first = json.encode(game_at(:morning, confession, kettle: raos_kettle))
  tab.store(:local, "game", first, is_heard: false)
  write(tab, ["Threaten"])
  expect tab.stored(:local, "game") == first
  expect tab.texts(css(".reaction strong"))
    == ["Dr. Rao thinks it's from Dex", "Madame Valeska thinks it's from Dex"]
}

test "a tab that slept at the reveal doesn't take down the week that another has begun" {
  tab = open_game(game_at(:reveal, motley_week, kettle: pyms_kettle, accused: :tenant))
  newer = json.encode(game_at(:morning, motley_week[..3], kettle: pyms_kettle))
  tab.store(:local, "game", newer, is_heard: false)
  tab.click("Play another week")
  expect tab.stored(:local, "game") == newer
  expect tab.is_visible("Thursday morning")
}

// How many nights a game at each stage has had, and the presses that move it on.
table scene_at(stage: Stage) -> (Int, List<Text>) {
  :night   => (2, ["Pin it up"])
  :morning => (2, ["Wait for nightfall"])
  :meeting => (7, ["Dex", "Accuse Dex"])
  :reveal  => (7, ["Play another week"])
}

test "no press in a tab that has fallen behind changes a game that it didn't show" {
  set_time_limit(120s)
  stage = Stage.all[each(0..4)]
  (nights_played, presses) = scene_at(stage)
  restart: List<Text> = ["Start over", "Take them down"]
  steps = each(presses, restart)
  shown = game_at(stage, motley_week[..nights_played], kettle: pyms_kettle, accused: :tenant)

  // The other tab is at any stage of the same week, or of another kettle's.
  for other_stage in Stage.all {
    for is_same_week in [true, false] {
      other_nights = if other_stage is :night | :morning { 3 } else { 7 }
      moves = if is_same_week {
        motley_week
      } else {
        written(Message.all, your_style, landing: :top)
      }

      kettle = if is_same_week { pyms_kettle } else { raos_kettle }
      newer = game_at(other_stage, moves[..other_nights], kettle: kettle, accused: :tenant)
      if newer == shown { continue }
      tab = open_game(shown, browser: "{other_stage.name}-{is_same_week}")
      tab.store(:local, "game", json.encode(newer), is_heard: false)
      for step in steps { tab.click(step) }
      expect tab.stored(:local, "game") == json.encode(newer)

      // It has caught up.
      heading = tab.texts(css("h2"))
      tab.reload()
      expect tab.texts(css("h2")) == heading
      tab.close()
    }
  }
}

test "two tabs play one game" {
  (first, second) = (open_tab("/"), open_tab("/"))
  second.click("Confess")
  spend_night(first, ["Confess"])
  wait(1s)
  expect second.is_visible("Tuesday night, 3 a.m.")
  expect second.is_disabled("Confess") and second.is_checked("Complain")

  // The other tab takes down the note that this one is looking at.
  write(second, [])
  second.click("Why does Dex think so?")
  first.click("Start over")
  first.click("Take them down")
  wait(1s)
  expect second.is_visible("Monday night, 3 a.m.") and second.count(css(".evidence")) == 0
  write(second, [])
  second.click("Wait for nightfall")
  write(second, [])
  expect second.count(css(".evidence")) == 0
}

test "starting over asks first, and clears the desk" {
  tab = open_tab("/")
  expect tab.is_disabled("Start over")
  spend_night(tab, ["Write like Dex"])
  tab.click("Start over")
  tab.press("escape")
  expect tab.is_visible("Tuesday night, 3 a.m.")
  tab.click(role(:tab, "Neighbors"))
  tab.click("Start over")
  tab.click("Take them down")
  expect tab.is_visible("Monday night, 3 a.m.")
  expect tab.is_checked("Complain") and tab.is_checked("Pen: Ballpoint")
}

test "starting over asks at the reveal too, another week doesn't, and both clear the doorbell" {
  set_time_limit(120s)
  progress = game_at(
    :reveal,
    motley_week,
    kettle: pyms_kettle,
    accused: :tenant,
    tenant_name: "Captain Nobody",
  )
  tab = open_game(progress)
  reveal_on_show = tab.screen()
  expect tab.is_visible("You accused Captain Nobody (attic)")
  tab.click("Start over")
  expect tab.is_visible("Start the week again?")
  tab.press("escape")
  tab.click("Start over")
  tab.click("Cancel")
  expect tab.screen() == reveal_on_show
  tab.reload()
  expect tab.screen() == reveal_on_show and tab.stored(:local, "game") == json.encode(progress)

  presses: List<Text> = each(["Play another week"], ["Start over", "Take them down"])
  for press in presses { tab.click(press) }
  expect tab.is_visible("Monday night, 3 a.m.") and not tab.is_visible("Start the week again?")
  tab.click(role(:tab, "Neighbors"))
  expect tab.value("Name on the doorbell") == ""
}

test "starting over can give the kettle to any resident, with any giveaway" {
  set_time_limit(120s)
  tab = open_tab("/")
  var owners = Set<Resident>(), tells = Set<Trait>()
  for _ in 0..60 {
    if owners.size == 5 and tells.size == 5 { break }
    write(tab, [])
    kettle = saved_kettle(tab)
    owners.add(kettle.owner)
    tells.add(kettle.tell)
    tab.click("Start over")
    tab.click("Take them down")
  }

  expect owners.size == 5 and tells.size == 5
}

test "a newcomer's first week can have any owner, and any giveaway" {
  set_time_limit(120s)
  var owners = Set<Resident>(), tells = Set<Trait>()
  for newcomer in 0..60 {
    if owners.size == 5 and tells.size == 5 { break }
    tab = open_tab("/", browser: "newcomer-{newcomer}")
    expect tab.stored(:local, "game") is none
    write(tab, [])
    kettle = saved_kettle(tab)
    owners.add(kettle.owner)
    tells.add(kettle.tell)
    tab.close()
  }

  expect owners.size == 5 and tells.size == 5
}

data SavedKettle { kettle: Kettle }
SavedKettle is json.Json

fn saved_kettle(tab: BrowserTab) -> Kettle {
  saved = tab.stored(:local, "game") else panic("the game wasn't saved")
  json.decode<SavedKettle>(saved).kettle
}

test "another week can be played after the reveal" {
  set_time_limit(120s)
  tab = open_tab("/")
  play_week(tab, attic_confession)
  tab.click(role(:radio, "Dex"))
  tab.click("Accuse Dex")
  tab.click("Play another week")
  expect tab.is_visible("Monday night, 3 a.m.") and tab.is_visible("Mischief 0/10")
}

test "the game goes on when nothing can be saved, or the save is nonsense" {
  tab = open_tab("/")
  tab.store(:local, "game", `{"moves": 3}`)
  tab.reload()
  tab.set_storage_full(true)
  spend_night(tab, [])
  expect tab.is_visible("Tuesday night, 3 a.m.")
}

test "a tab whose saves fail isn't taken for one that has fallen behind" {
  tab = open_game(game_at(:morning, motley_week[..1], kettle: pyms_kettle))
  tab.set_storage_full(true)
  tab.click("Wait for nightfall")
  spend_night(tab, ["Write like Dex"])
  expect tab.is_visible("Wednesday night, 3 a.m.") and tab.is_checked("Pen: Marker")
  tab.click("Start over")
  tab.click("Take them down")
  expect tab.is_visible("Monday night, 3 a.m.") and tab.is_checked("Pen: Ballpoint")
}

test "pressing things at random breaks nothing" {
  set_time_limit(120s)
  tab = open_tab("/")
  spend_night(tab, [])
  tab.run_random_steps(80)
}

test "listening to the kettle doesn't pin up the note" {
  tab = open_tab("/")
  tab.click("Listen")
  expect tab.is_disabled("Singing…")
  wait(6s)
  expect tab.is_enabled("Listen") and tab.is_visible("Monday night, 3 a.m.")
}

test "the desk suggests mischief that hasn't been managed yet" {
  tab = open_tab("/")
  expect tab.texts(css(".idea")) == ["Some mischief to try. Get a cake left at your own door."]
  spend_night(tab, [])
  expect tab.has_text(css(".idea"), "on the same real neighbor")
}

test "each night teaches one more thing about friends, enemies and the vote" {
  (nights_played, lesson) = each(
    (0, "Two more cakes than pranks make a pair friends"),
    (1, "A friend of yours will vote as you do"),
    (2, "Nobody leaves cake for an enemy"),
    (3, "as two against an enemy, and for nothing against a friend"),
    (4, "the latest note settles a tie"),
    (5, "Being an enemy isn't enough"),
    (6, "A confession counts as three with the enemies"),
  )
  tab = open_game(game_at(:night, motley_week[..nights_played], kettle: pyms_kettle))
  expect tab.has_text(css(".politics"), lesson)
}

test "a double click pins one note, and doesn't skip its morning" {
  tab = open_tab("/")

  // In a real browser, the second click lands on whatever is there by then.
  require_chromium(tab)
  tab.double_click("Pin it up")
  expect tab.is_visible("Tuesday morning")
}

test "Enter on a tile doesn't pin the note, and Enter on the button does" {
  tab = open_tab("/")
  choices = ["Confess", "Pen: Marker", "Top landing, 2 readers"]
  for choice in choices {
    tab.click(choice)
    tab.press_in(choice, "enter")
  }

  expect tab.is_visible("Monday night, 3 a.m.") and choices.all(choice => tab.is_checked(choice))
  tab.click(role(:tab, "Noticeboard"))
  expect tab.count(css(".cork li")) == 6 and tab.count(css(".label"), showing: "Signed by") == 6
  tab.click(role(:tab, "Night 1 of 7"))
  tab.press_in("Pin it up", "enter")
  expect tab.is_visible("Tuesday morning")
  expect tab.count(css(".yours .sheet")) == 1 and tab.count(css(".reaction")) == 2
}

test "Enter on a seat doesn't accuse, and Enter or Space on the button does" {
  tab = open_game(game_at(:meeting, motley_week, kettle: pyms_kettle))
  tab.click(role(:radio, "Dex"))
  tab.press_in(role(:radio, "Dex"), "enter")
  expect tab.is_visible("The residents' meeting")
  tab.press_in("Accuse Dex", each("enter", "space"))
  expect tab.is_visible("You accused Dex")
}

test "Space on the button pins the note" {
  tab = open_tab("/")
  tab.press_in("Pin it up", "space")
  expect tab.is_visible("Tuesday morning")
}

test "in Chromium, Enter and Space choose any kind of tile or seat, and no key there makes a move" {
  set_time_limit(120s)
  progress = each(
    game_at(:night, motley_week[..1], kettle: pyms_kettle),
    game_at(:meeting, motley_week, kettle: pyms_kettle),
  )
  tab = open_game(progress)
  require_chromium(tab)
  for (from_end, key) in [(1, "enter"), (2, "space")] {
    for choice in tiles(tab, from_end) {
      tile = role(:radio, choice)
      expect not tab.is_checked(tile)
      tab.press_in(tile, key)
      expect tab.is_checked(tile) and tab.is_focused(tile)
      for again in ["enter", "shift+enter", "ctrl+enter"] { tab.press(again) }
      expect tab.stored(:local, "game") == json.encode(progress)
    }
  }
}

test "every section fits a phone" {
  set_time_limit(120s)
  tab = open_tab("/")
  tab.resize(360, 740)
  expect not tab.overflows_horizontally(css("html"))
  write(tab, ["Write like A phantom"])
  for section in ["Neighbors", "Noticeboard", "Mischief 1/10", "Night 1 of 7"] {
    tab.click(role(:tab, section))
    expect not tab.overflows_horizontally(css("html"))
  }
}

test "all four tabs are whole on a phone, and in one row from 360 pixels" {
  set_time_limit(120s)
  (progress, story, mischief) = each(
    (game_at(:night, all_the_mischief[..6]), "Night 7 of 7", "Mischief 7/10"),
    (game_at(:reveal, all_the_mischief, accused: :neighbor(:grimsby)), "Meeting", "Mischief 10/10"),
  )
  tab = open_game(progress)
  names = [story, "Noticeboard", "Neighbors", mischief]
  for width in [360, 320] {
    tab.resize(width, 740)
    for name in names {
      tab.click(role(:tab, name))
      expect not tab.overflows_horizontally(css("html, [role=tablist], [role=tab]"))
      boxes = tab.bounding_boxes(css(".toolbar [role=tab]"))
      expect boxes.size == 4 and not boxes.any(box => box.overlaps(tab.bounding_box("Start over")))
      if width == 360 { expect boxes.all(box => box.y == boxes[0].y) }
    }
  }
}

test "a long name for the tenant doesn't push the morning off a phone" {
  progress =
    game_at(:morning, motley_week, kettle: pyms_kettle, tenant_name: "WOLFESCHLEGELSTEINHAUS")
  tab = open_game(progress)
  tab.resize(360, 740)
  expect tab.has_text(css(".reactions"), "WOLFESCHLEGELSTEINHAUS")
  expect not tab.overflows_horizontally(css(".account"))
}

const widest_name = "WWWWWWWWWWWWWWWWWWWWWW"

fn expect_name_to_fit(tab: BrowserTab) {
  expect not tab.overflows_horizontally(css("html"))
  holders =
    css(":is(.panel, dialog) :is(h2, h3, p, li, label, button, summary, .account)", showing: "WWW")
  expect tab.count(holders) == 0 or not tab.overflows_horizontally(holders)
}

test "the widest name that the doorbell takes fits wherever it's shown on a phone" {
  set_time_limit(120s)
  stage = each(Stage.morning, Stage.meeting, Stage.reveal)
  progress =
    game_at(stage, motley_week, kettle: pyms_kettle, accused: :tenant, tenant_name: widest_name)
  tab = open_game(progress)
  tab.resize(360, 740)
  if stage != :morning { tab.click(role(:radio, "{widest_name} (attic)")) }
  expect tab.has_text(css(".panel"), widest_name)
  expect_name_to_fit(tab)
  if stage != :morning { return }

  tab.click("Why does Dr. Rao think so?")
  expect tab.has_text(css(".evidence h3"), widest_name)
  expect_name_to_fit(tab)
  tab.click("Close")
  tab.click(role(:tab, "Neighbors"))
  expect_name_to_fit(tab)
  tab.click(role(:tab, "Noticeboard"))
  tab.click("As Dr. Rao sees it")
  expect_name_to_fit(tab)

  attic = ".doorway[data-person=tenant]"
  expect tab.bounding_box(css("{attic} > text")).width
    < tab.bounding_box(css("{attic} > rect")).width
}

test "in a narrow window, the note doesn't cover a tile that the keyboard goes back to" {
  tab = open_tab("/")
  tab.resize(360, 740)
  tab.focus("Pin it up")
  for _ in 0..4 { tab.press("shift+tab") }
  expect tab.is_focused("Greeting: Hi all")
  expect not tab.bounding_box("Greeting: Hi all").overlaps(tab.bounding_box(css(".preview")))
}

test "each control of the desk is in sight when the keyboard reaches it, in any window" {
  set_time_limit(120s)
  (width, height) = each((360, 740), (640, 400), (900, 600), (1280, 800))
  tab = open_tab("/")
  tab.resize(width, height)
  tab.focus("Pin it up")
  while not tab.is_focused("Listen") {
    // An arrow moves within a group of tiles, whose rows are above one another in a narrow window.
    for key in ["shift+tab", "up", "down"] {
      if key != "shift+tab" and tab.count(css("input:focus")) == 0 { continue }
      tab.press(key)
      focus = tab.bounding_box(css(":focus"))
      expect 0.0 <= focus.y + focus.height / 2.0 <= F64(height)
      expect not focus.overlaps(tab.bounding_box(css(".preview")))
    }
  }
}
