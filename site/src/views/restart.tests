// Beginning a week, by "Start over", by "Play another week" or as a newcomer.
import json
import test_tabs { BrowserTab, open_tab, role }
import ../helpers { game_at, open_game, play_week, spend_night, write }
import ../rules/kettle { Kettle }
import ../rules/people { Resident }
import ../rules/plots { attic_confession, motley_week, pyms_kettle }
import ../rules/style { Trait }

with test_tabs

test "starting over asks first, and clears the desk" {
  tab = open_tab("/")
  expect tab.is_disabled("Start over")
  spend_night(tab, ["Write like Dex"])
  tab.click("Start over")
  tab.press("escape")
  expect tab.is_visible("Tuesday night, 3 a.m.")
  tab.click(role(:tab, "Neighbors"))
  tab.click("Start over")
  tab.click("Take them down")
  expect tab.is_visible("Monday night, 3 a.m.")
  expect tab.is_checked("Complain") and tab.is_checked("Pen: Ballpoint")
}

test "starting over asks at the reveal too, another week doesn't, and both clear the doorbell" {
  set_time_limit(120s)
  progress = game_at(
    :reveal,
    motley_week,
    kettle: pyms_kettle,
    accused: :tenant,
    tenant_name: "Captain Nobody",
  )
  tab = open_game(progress)
  reveal_on_show = tab.screen()
  expect tab.is_visible("You accused Captain Nobody (attic)")
  tab.click("Start over")
  expect tab.is_visible("Start the week again?")
  tab.press("escape")
  tab.click("Start over")
  tab.click("Cancel")
  expect tab.screen() == reveal_on_show
  tab.reload()
  expect tab.screen() == reveal_on_show and tab.stored(:local, "game") == json.encode(progress)

  presses: List<Text> = each(["Play another week"], ["Start over", "Take them down"])
  for press in presses { tab.click(press) }
  expect tab.is_visible("Monday night, 3 a.m.") and not tab.is_visible("Start the week again?")
  tab.click(role(:tab, "Neighbors"))
  expect tab.value("Name on the doorbell") == ""
}

test "another week can be played after the reveal" {
  set_time_limit(120s)
  tab = open_tab("/")
  play_week(tab, attic_confession)
  tab.click(role(:radio, "Dex"))
  tab.click("Accuse Dex")
  tab.click("Play another week")
  expect tab.is_visible("Monday night, 3 a.m.") and tab.is_visible("Mischief 0/10")
}

data SavedKettle { kettle: Kettle }
SavedKettle is json.Json

fn saved_kettle(tab: BrowserTab) -> Kettle {
  saved = tab.stored(:local, "game") else panic("the game wasn't saved")
  json.decode<SavedKettle>(saved).kettle
}

test "starting over can give the kettle to any resident, with any giveaway" {
  set_time_limit(120s)
  tab = open_tab("/")
  var owners = Set<Resident>(), tells = Set<Trait>()
  for _ in 0..60 {
    if owners.size == 5 and tells.size == 5 { break }
    write(tab, [])
    kettle = saved_kettle(tab)
    owners.add(kettle.owner)
    tells.add(kettle.tell)
    tab.click("Start over")
    tab.click("Take them down")
  }

  expect owners.size == 5 and tells.size == 5
}

test "a newcomer's first week can have any owner, and any giveaway" {
  set_time_limit(120s)
  var owners = Set<Resident>(), tells = Set<Trait>()
  for newcomer in 0..60 {
    if owners.size == 5 and tells.size == 5 { break }
    tab = open_tab("/", browser: "newcomer-{newcomer}")
    expect tab.stored(:local, "game") is none
    write(tab, [])
    kettle = saved_kettle(tab)
    owners.add(kettle.owner)
    tells.add(kettle.tell)
    tab.close()
  }

  expect owners.size == 5 and tells.size == 5
}
