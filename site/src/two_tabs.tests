// Tabs share one game, and one that has missed the other's moves only catches up.
import json
import test_tabs { css, open_tab, wait }
import ./helpers { game_at, open_game, spend_night, write }
import ./rules/messages { Message }
import ./rules/people { Resident, your_style }
import ./rules/plots { motley_week, pyms_kettle, raos_kettle, written }
import ./rules/progress { Stage }

with test_tabs

test "two tabs play one game" {
  (first, second) = (open_tab("/"), open_tab("/"))
  second.click("Confess")
  spend_night(first, ["Confess"])
  wait(1s)
  expect second.is_visible("Tuesday night, 3 a.m.")
  expect second.is_disabled("Confess") and second.is_checked("Complain")

  // The other tab takes down the note that this one is looking at.
  write(second, [])
  second.click("Why does Dex think so?")
  first.click("Start over")
  first.click("Take them down")
  wait(1s)
  expect second.is_visible("Monday night, 3 a.m.") and second.count(css(".evidence")) == 0
  write(second, [])
  second.click("Wait for nightfall")
  write(second, [])
  expect second.count(css(".evidence")) == 0
}

test "when two tabs pin up a note at once, the first note stands" {
  tab = open_game(game_at(:night, [], kettle: raos_kettle))
  confession = written([:confess], Resident.dex.style(), landing: :top)
  first = json.encode(game_at(:morning, confession, kettle: raos_kettle))
  tab.store(:local, "game", first, is_heard: false)
  write(tab, ["Threaten"])
  expect tab.stored(:local, "game") == first
  expect tab.texts(css(".reaction strong"))
    == ["Dr. Rao thinks it's from Dex", "Madame Valeska thinks it's from Dex"]
}

test "a tab that slept at the reveal doesn't take down the week that another has begun" {
  tab = open_game(game_at(:reveal, motley_week, kettle: pyms_kettle, accused: :tenant))
  newer = json.encode(game_at(:morning, motley_week[..3], kettle: pyms_kettle))
  tab.store(:local, "game", newer, is_heard: false)
  tab.click("Play another week")
  expect tab.stored(:local, "game") == newer
  expect tab.is_visible("Thursday morning")
}

// How many nights a game at each stage has had, and the presses that move it on.
table scene_at(stage: Stage) -> (Int, List<Text>) {
  :night   => (2, ["Pin it up"])
  :morning => (2, ["Wait for nightfall"])
  :meeting => (7, ["Dex", "Accuse Dex"])
  :reveal  => (7, ["Play another week"])
}

test "no press in a tab that has fallen behind changes a game that it didn't show" {
  set_time_limit(120s)
  stage = Stage.all[each(0..4)]
  (nights_played, presses) = scene_at(stage)
  restart: List<Text> = ["Start over", "Take them down"]
  steps = each(presses, restart)
  shown = game_at(stage, motley_week[..nights_played], kettle: pyms_kettle, accused: :tenant)

  // The other tab is at any stage of the same week, or of another kettle's.
  for other_stage in Stage.all {
    for is_same_week in [true, false] {
      other_nights = if other_stage is :night | :morning { 3 } else { 7 }
      moves = if is_same_week {
        motley_week
      } else {
        written(Message.all, your_style, landing: :top)
      }

      kettle = if is_same_week { pyms_kettle } else { raos_kettle }
      newer = game_at(other_stage, moves[..other_nights], kettle: kettle, accused: :tenant)
      if newer == shown { continue }
      tab = open_game(shown, browser: "{other_stage.name}-{is_same_week}")
      tab.store(:local, "game", json.encode(newer), is_heard: false)
      for step in steps { tab.click(step) }
      expect tab.stored(:local, "game") == json.encode(newer)

      // It has caught up.
      heading = tab.texts(css("h2"))
      tab.reload()
      expect tab.texts(css("h2")) == heading
      tab.close()
    }
  }
}

test "a tab whose saves fail isn't taken for one that has fallen behind" {
  tab = open_game(game_at(:morning, motley_week[..1], kettle: pyms_kettle))
  tab.set_storage_full(true)
  tab.click("Wait for nightfall")
  spend_night(tab, ["Write like Dex"])
  expect tab.is_visible("Wednesday night, 3 a.m.") and tab.is_checked("Pen: Marker")
  tab.click("Start over")
  tab.click("Take them down")
  expect tab.is_visible("Monday night, 3 a.m.") and tab.is_checked("Pen: Ballpoint")
}
