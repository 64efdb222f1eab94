// What the page's tests share. To set one up, take a week from rules/plots.tests to some stage with
// `game_at`, and open it with `open_game`. To get there by the page's own buttons instead, use
// `write`, `spend_night` or `play_week`.
import json
import test_tabs { BrowserTab, css, open_blank_tab, role }
import ./rules/kettle { Kettle }
import ./rules/people { Landing, Person, readers_of, your_style }
import ./rules/plots { grimsbys_kettle }
import ./rules/progress { Progress, Stage }
import ./rules/style { Trait }
import ./rules/week { Move }

// A game that has reached this stage after these moves. Only a reveal has an accusation.
pub fn game_at(
  stage: Stage,
  moves: [Move],
  kettle: Kettle = grimsbys_kettle,
  accused: Person = :you,
  tenant_name: Str = "",
) -> Progress {
  var progress = Progress(kettle)
  progress.name_tenant(tenant_name)
  for move in moves {
    progress.end_morning()
    progress.pin(move)
  }

  if stage != :morning { progress.end_morning() }
  if stage == :reveal { progress.accuse(accused) }
  expect progress.stage() == stage
  progress
}

// Opens the page on a saved game. Tabs share a game unless they're in different browsers.
pub fn open_game(progress: Progress, browser: Str = "tab") -> BrowserTab {
  tab = open_blank_tab(browser: browser)
  tab.store(:local, "game", json.encode(progress))
  tab.visit("/")
  tab
}

pub fn open_neighbors(progress: Progress) -> BrowserTab {
  tab = open_game(progress)
  tab.click(role(:tab, "Neighbors"))
  tab
}

// A test runs in a simulated browser unless it asks about layout, which moves it to Chromium. So
// this asks, for the tests that need a real browser's clicks and keys. Stet's `browser_only()`
// wouldn't do, since the gate leaves those tests out.
pub fn require_chromium(tab: BrowserTab) { expect not tab.overflows_horizontally(css("html")) }

// Makes some choices at the desk, and pins up the note.
pub fn write(tab: BrowserTab, choices: [Str]) {
  for choice in choices { tab.click(choice) }
  tab.click("Pin it up")
}

// Writes a note, and goes on past the morning.
pub fn spend_night(tab: BrowserTab, choices: [Str]) {
  write(tab, choices)
  tab.click(
    if tab.is_visible("Go to the meeting") { "Go to the meeting" } else { "Wait for nightfall" }
  )
}

// Plays from Monday's desk to the meeting. As a player would, it chooses only the habits and the
// landing that don't carry over from the night before.
pub fn play_week(tab: BrowserTab, moves: [Move]) {
  var style = your_style, landing = Landing.lobby
  for move in moves {
    for feature in Trait.all.filter(it => not move.style.shares(style, it)) {
      tab.click("{feature.label}: {move.style.describe(feature)}")
    }

    if move.landing != landing {
      tab.click("{move.landing.label}, {readers_of(move.landing).size} readers")
    }

    spend_night(tab, [move.message.label])
    (style, landing) = (move.style, move.landing)
  }
}

// Each resident's vote in the forecast on show: the desk's, the meeting's or the one on Neighbors.
pub fn forecast_lines(tab: BrowserTab) -> List<Text> { tab.texts(css(".forecast span")) }

// What's written under each of those lines.
pub fn forecast_marks(tab: BrowserTab) -> List<Text> {
  [1, 2, 3, 4, 5].map(row => tab.texts(css(".forecast li:nth-child({row}) small")).join(""))
}

// The label of one enabled tile in each group on the screen. The last of a group is 1 from its end.
pub fn tile_of_each_group(tab: BrowserTab, from_end: Int) -> List<Text> {
  groups = ["message", "landing", "seat"] + Trait.all.map(feature => "habit-{feature.name}")
  expect groups.sum(name => tab.count(css("input[name={name}]"))) == tab.count(css("input"))
  groups
    .filter(name => tab.count(css("input[name={name}]")) > 0)
    .map(
      name => tab.name_of(
        css("label:nth-last-child({from_end} of :has([name={name}]:enabled)) input")
      )
    )
}
