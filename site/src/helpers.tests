import test_tabs { BrowserTab }

// Makes some choices at the desk, and pins up the note.
pub fn write(tab: BrowserTab, choices: [Str]) {
  for choice in choices { tab.click(choice) }
  tab.click("Pin it up")
}

// Writes a note, and goes on past the morning.
pub fn spend_night(tab: BrowserTab, choices: [Str]) {
  write(tab, choices)
  tab.click(
    if tab.is_visible("Go to the meeting") { "Go to the meeting" } else { "Wait for nightfall" }
  )
}
