import json
import test_tabs { BrowserTab, css, role }
import ../helpers { game_at, open_game, require_chromium }
import ../rules/messages { Message }
import ../rules/people { Resident }
import ../rules/plots { motley_week, pyms_kettle, raos_kettle, written }

with test_tabs

// This has as many notes as a week can, since all the answers that there are go up.
const busiest_week = written(Message.all[..7], Resident.dex.style())

fn on_board(id: Int) -> Text { css(".hall [data-note='{id}']") }

// The note's own label, and then all that the magnifier says of it under each reader's tab.
fn read_note(tab: BrowserTab, note: Str) -> List<Text> {
  var said: List<Text> = [tab.name_of(note)]
  tab.click(note)
  said.append(tab.texts(css("dialog h2, dialog .signed")))
  for reader in tab.texts(css("dialog [role=tab]")) {
    tab.click(role(:tab, reader))
    said.append(tab.texts(css("dialog")))
  }

  tab.click("Close")
  said
}

test "each note on the meeting's board tells just what it tells on the Noticeboard" {
  set_time_limit(120s)
  progress = game_at(:meeting, motley_week, kettle: pyms_kettle)
  (meeting, noticeboard) = (open_game(progress), open_game(progress, browser: "other"))
  noticeboard.click(role(:tab, "Noticeboard"))

  // Four runs share the notes, so that none of them is slow.
  share = each(0..4)
  for pinned in progress.week().board.notes.filter(it => it.id % 4 == share) {
    said = read_note(meeting, on_board(pinned.id))
    expect said == read_note(noticeboard, css("[data-note='{pinned.id}']"))
    expect said.size == 2 + max(1, pinned.readings.size)
  }

  expect meeting.is_disabled("Choose a suspect")
  expect meeting.stored(:local, "game") == json.encode(progress)
}

test "Enter and Space open a note on the board, and the focus comes back to it" {
  set_time_limit(120s)
  progress = game_at(:meeting, busiest_week, kettle: raos_kettle)
  tab = open_game(progress)

  // In a real browser, the same key could go on to press "Close".
  require_chromium(tab)
  tab.click(role(:radio, "Dex"))
  tab.press("shift+tab")
  last = on_board(progress.week().board.notes.size - 1)
  for key in ["enter", "space"] {
    expect tab.is_focused(last)
    tab.press(key)
    expect tab.texts(css("dialog h2")) == ["A note from Sunday, in the lobby"]
    tab.press("escape")
  }

  expect tab.is_focused(last) and tab.is_enabled("Accuse Dex")
}

test "a finger reaches every note of the busiest board, through the strings and on a phone" {
  set_time_limit(120s)
  progress = game_at(:reveal, busiest_week, kettle: raos_kettle)
  notes = progress.week().board.notes
  expect notes.size == 29
  tab = open_game(progress)
  tab.resize(360, 740)
  expect not tab.overflows_horizontally(css("html"))
  share = each(0..2)
  for pinned in notes.filter(it => it.id % 2 == share) {
    tab.tap(on_board(pinned.id))
    expect tab.name_of(css(".this .sheet, .signed .sheet")) == tab.name_of(on_board(pinned.id))
    tab.press("escape")
  }
}

test "each string ends just above its author's face, even where the seats take two rows" {
  set_time_limit(120s)
  tab = open_game(game_at(:reveal, busiest_week, kettle: raos_kettle))
  (window_width, rows) = each((1280, 1), (360, 1), (320, 2))
  tab.resize(window_width, 740)
  expect Set.of(tab.bounding_boxes(css(".seat")).map(seat => seat.y.to_fixed(0))).size == rows
  board = tab.bounding_box(css(".hall > svg"))
  for author in everyone.filter(person => person != :tenant) {
    face = tab.bounding_boxes(css(".hall .portrait[data-person={slug(author)}]"))[0]
    expect (face.y - board.y - board.height).abs() < 15.0

    // A path ends with its last point.
    strings = ".string[data-author={slug(author)}]"
    path = tab.attribute(css(":nth-child(1 of {strings})"), "d") else panic("a string has no path")
    end = path.words().list().reversed()[1].to_float() else panic("a string has no end")
    expect face.x < board.x + end * board.width / F64(width) < face.x + face.width
  }
}
