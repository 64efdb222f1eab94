// Residents guess from a note's style, so every picture of a note has to show that very style.
// These tests read the shapes that are drawn, as well as the label that a screen reader hears.
import test_tabs { BrowserTab, css, open_tab, role }
import ./art/handwriting { strokes }
import ./art/layout { lay_out }
import ./helpers { game_at, open_game }
import ./rules/board { Note }
import ./rules/people { Landing }
import ./rules/plots { motley_week, patchwork, pyms_kettle }
import ./rules/style { Style, Trait }
import ./rules/week { Move }
import ./rules/wording

with test_tabs

// Something that's drawn on just one kind of paper, by the name that the player knows it by.
const paper_marks: List<(Text, Text)> = [
  ("Notepad", "rect[fill='#fbeea0']"),        // A yellow pad
  ("Letterhead", "path[fill='#24365e']"),     // The Association's crest
  ("Floral card", "rect[fill='#fde4e8']"),    // A pink card
  ("Pizza box", "path[fill='#dab583']"),      // Torn cardboard
  ("Graph paper", "path[stroke='#b4dccd']"),  // Green squares
  ("Sheet music", "path[stroke='#6f5b41']"),  // A stave
  ("Airmail", "rect[fill='#35569d']"),        // The "par avion" label
  ("Black-edged", "rect[fill='#26222b']"),    // The black edge
]

const pen_marks: List<(Text, Text)> = [
  ("Ballpoint", ".ink[stroke='#23449e'] > path"),  // Blue
  ("Typewriter", ".ink-typewriter > text"),
  ("Fountain pen", ".ink[stroke='#5b2a86'] > path"),  // Violet
  ("Marker", ".ink[stroke='#1d1a1a'] > path"),        // Black
  ("Pencil", ".ink[stroke='#45484d'] > path"),        // Gray
  ("Lipstick", ".ink[stroke='#bd1238'] > path"),      // Red
  ("Green quill", ".ink[stroke='#14603f'] > path"),
  ("Cuttings", ".ink-cuttings rect + text"),
]

fn recognized(tab: BrowserTab, place: Str, marks: [(Text, Text)]) -> List<Text> {
  marks.filter(((_, mark)) => tab.count(css("{place} {mark}")) > 0).map(((name, _)) => name)
}

pub fn expect_drawn(tab: BrowserTab, place: Str, note: Note) {
  Style { paper, pen, .. } = note.style
  letter = wording.write(note)
  expect recognized(tab, place, paper_marks) == [paper.label]
  expect recognized(tab, place, pen_marks) == [pen.label]
  if pen is :typewriter | :cuttings {
    expect tab.texts(css("{place} .ink text")).join(" ") == letter.text()
  } else {
    path = lay_out(letter, pen).map(it => strokes(it.text, pen, it.x, it.y, it.scale)).join("")
    expect tab.attribute(css("{place} .ink > path:first-child"), "d") == path
  }
}

pub fn expect_sheet(tab: BrowserTab, place: Str, note: Note) {
  expect_drawn(tab, "{place} .sheet", note)
  expect tab.attribute(css("{place} .sheet"), "aria-label")
    == "{note.style.paper.label}, {note.style.pen.label}: {wording.write(note).text()}"
}

test "the desk offers each paper and pen as it will look, and draws the note in the chosen ones" {
  tab = open_tab("/")
  for at in 0..8 {
    style = patchwork(at)
    for feature in Trait.all { tab.click("{feature.label}: {style.describe(feature)}") }
    expect_sheet(tab, ".preview", Move { message: :complain, style, landing: :lobby }.note(1))
    expect recognized(tab, ".habit:has(:checked)", paper_marks) == [style.paper.label]
    expect recognized(tab, ".habit:has(:checked)", pen_marks) == [style.pen.label]
  }
}

test "the morning draws the night's notes as they were written" {
  progress = game_at(:morning, motley_week[..6], kettle: pyms_kettle)
  tab = open_game(progress)
  notes = progress.week().latest_notes()
  expect tab.count(css(".morning .sheet")) == notes.size
  expect_sheet(tab, ".yours", notes[0].note)
  for at in 1..notes.size {
    expect_sheet(tab, ".new-notes figure:nth-child({at})", notes[at].note)
  }
}

test "the noticeboard draws every note as it was written, and the stairs show its paper" {
  set_time_limit(120s)
  progress = game_at(:morning, motley_week, kettle: pyms_kettle)
  tab = open_game(progress)
  tab.click(role(:tab, "Noticeboard"))
  notes = progress.week().board.notes.map(pinned => pinned.note)
  expect Set.of(notes.map(it => it.style.paper)).size == 8
  expect Set.of(notes.map(it => it.style.pen)).size == 8
  expect tab.count(css(".cork .sheet")) == notes.size
  for at, note in notes.reversed() { expect_sheet(tab, ".cork li:nth-child({at + 1})", note) }
  for landing in Landing.all {
    for at, note in notes.filter(it => it.landing == landing) {
      slip = "[data-landing={landing.name}] > .slip:nth-of-type({at + 1})"
      expect recognized(tab, slip, paper_marks) == [note.style.paper.label]
    }
  }
}

test "the meeting draws every note, and the three clues, as they were written" {
  set_time_limit(120s)
  progress = game_at(:meeting, motley_week, kettle: pyms_kettle)
  tab = open_game(progress)
  week = progress.week()
  expect tab.count(css(".hall > svg > g")) == week.board.notes.size
  for pinned in week.board.notes {
    expect_drawn(tab, ".hall > svg > g:nth-of-type({pinned.id + 1})", pinned.note)
  }

  for at, clue in week.clues() {
    expect_sheet(tab, ".clues figure:nth-of-type({at + 1})", clue.note)
  }
}
