import ./people { phantom_style, seafarer_style }

const pyms = Resident.pym.style()

fn note_in(style: Style, landing: Landing = :lobby) -> Note {
  Note { night: 1, landing, style, words: Words { first: "it sang", second: "I heard" } }
}

fn board_with_pyms_card() -> Board {
  var board = Board()
  board.pin(Note { ..note_in(pyms), signature: :neighbor(:pym) })
  board
}

test "a signed note is remembered without a guess" {
  board = board_with_pyms_card()
  expect board.notes[0].readings.is_empty()
  expect memories(:dex, board.notes) == [Memory { note: 0, style: pyms, blamed: :neighbor(:pym) }]
}

test "a note upstairs never reaches the people downstairs" {
  var board = board_with_pyms_card()
  board.pin(note_in(seafarer_style, landing: :top))
  board.pin(note_in(seafarer_style))
  expect board.notes[1].blamed_by(:pym) is none
  expect board.notes[2].guess_by(:rao)?.closest?.score == 5
  expect board.notes[2].guess_by(:pym)?.closest?.score == 0
}

test "a reader learns from their own mistakes, and makes more" {
  var board = board_with_pyms_card()
  board.pin(note_in(phantom_style.borrowing(:paper, pyms)))
  board.pin(note_in(phantom_style))

  // Dr. Rao knew the paper, and so now takes the rest of that style for Mrs. Pym's too.
  expect board.notes[2].blamed_by(:rao) == :neighbor(:pym)
  expect board.notes[2].blamed_by(:dex) == :tenant
}

test "what a note says makes no difference to a guess" (
  style: Style,
  words: Words,
  stance: Stance,
) {
  var plain = board_with_pyms_card(), reworded = board_with_pyms_card()
  plain.pin(note_in(style))
  reworded.pin(Note { ..note_in(style), words, stance })
  expect plain.notes[1].readings == reworded.notes[1].readings
}
