import json
import test_tabs { BrowserTab, open_blank_tab, role }
import ./rules/kettle { Kettle }
import ./rules/plots { grimsbys_kettle }
import ./rules/progress { Progress }
import ./rules/week { Move }

// A game on the morning after the last of these moves.
pub fn played(kettle: Kettle, moves: [Move]) -> Progress {
  var progress = Progress(kettle)
  for move in moves {
    progress.end_morning()
    progress.pin(move)
  }

  progress
}

// The meeting of a week in which the kettle is Mr. Grimsby's, and the giveaway is his paper.
pub fn grimsbys_meeting(moves: [Move]) -> Progress {
  var progress = played(grimsbys_kettle, moves)
  progress.end_morning()
  progress
}

pub fn open_game(progress: Progress, browser: Str = "tab") -> BrowserTab {
  tab = open_blank_tab(browser: browser)
  tab.store(:local, "game", json.encode(progress))
  tab.visit("/")
  tab
}

// Opens Neighbors on the morning after these moves.
pub fn open_neighbors(moves: [Move]) -> BrowserTab {
  tab = open_game(played(grimsbys_kettle, moves))
  tab.click(role(:tab, "Neighbors"))
  tab
}

// Makes some choices at the desk, and pins up the note.
pub fn write(tab: BrowserTab, choices: [Str]) {
  for choice in choices { tab.click(choice) }
  tab.click("Pin it up")
}

// Writes a note, and goes on past the morning.
pub fn spend_night(tab: BrowserTab, choices: [Str]) {
  write(tab, choices)
  tab.click(
    if tab.is_visible("Go to the meeting") { "Go to the meeting" } else { "Wait for nightfall" }
  )
}

// Plays a week that ends with a confession from the attic, and stops at the meeting.
pub fn play_week(tab: BrowserTab) {
  spend_night(tab, ["Complain"])
  spend_night(tab, ["Threaten", "Write like Pym"])
  spend_night(tab, ["Invite to tea", "Write like A phantom"])
  spend_night(tab, ["Offer earplugs", "Top landing, 2 readers"])
  spend_night(tab, ["Review it", "Lobby, 5 readers"])
  spend_night(tab, ["Request Wagner"])
  spend_night(tab, ["Confess"])
}
