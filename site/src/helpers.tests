import test_tabs { BrowserTab }

// Makes some choices at the desk, and pins up the note.
pub fn write(tab: BrowserTab, choices: [Str]) {
  for choice in choices { tab.click(choice) }
  tab.click("Pin it up")
}

// Writes a note, and goes on past the morning.
pub fn spend_night(tab: BrowserTab, choices: [Str]) {
  write(tab, choices)
  tab.click(
    if tab.is_visible("Go to the meeting") { "Go to the meeting" } else { "Wait for nightfall" }
  )
}

// Plays a week that ends with a confession from the attic, and stops at the meeting.
pub fn play_week(tab: BrowserTab) {
  spend_night(tab, ["Complain"])
  spend_night(tab, ["Threaten", "Write like Pym"])
  spend_night(tab, ["Invite to tea", "Write like A phantom"])
  spend_night(tab, ["Offer earplugs", "Top landing, 2 readers"])
  spend_night(tab, ["Review it", "Lobby, 5 readers"])
  spend_night(tab, ["Request Wagner"])
  spend_night(tab, ["Confess"])
}
