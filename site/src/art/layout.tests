import ../rules/kettle { Kettle }
import ../rules/messages { Message }
import ../rules/people { phantom_style }
import ../rules/plots { week_of_allowed }
import ../rules/style { Phrasing, Style }
import ../rules/week { Move }
import ../rules/wording

test "every word of every note is on its paper, in order, and large enough to read" (
  kettle: Kettle,
  moves: List<Move>,
) {
  for pinned in week_of_allowed(moves, kettle).board.notes {
    letter = wording.write(pinned.note)
    words = lay_out(letter, pinned.note.style.pen)
    expect words.map(word => word.text).join(" ") == letter.text()
    expect words.all(word => word.x >= 27.9 and word.x + word.width <= 272.1 and word.y <= 230.0)
    expect words[0].scale > 0.6
  }
}

test "the widest notes, in capitals cut from a newspaper, are still large enough to read" {
  style = Style { ..phantom_style, phrasing: Phrasing.all[each(0..8)] }
  note = Move { message: Message.all[each(0..9)], style, landing: :lobby }.note(1)
  expect lay_out(wording.write(note), :cuttings)[0].scale > 0.6
}
