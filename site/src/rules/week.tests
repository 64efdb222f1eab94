import ./deeds { all_deeds, left_at }
import ./people { seafarer_style, your_style }
import ./plots { raos_kettle, week_of_allowed }
import ./solution { Solution }
import ./style { Trait }

fn in_lobby(message: Message, style: Style) -> Move { Move { message, style, landing: :lobby } }

test "a forgery sends cake and pranks to the wrong door" {
  var week = Week(raos_kettle)
  week.play(in_lobby(:complain, Resident.dex.style()))
  deeds = all_deeds(week)
  expect left_at(deeds, :neighbor(:dex), :cake) == [:grimsby]
  expect left_at(deeds, :neighbor(:dex), :prank) == [:pym, :valeska]
  expect left_at(deeds, :neighbor(:dex), :answer) == [:dex, :rao]
  expect deeds.all(deed => deed.suspect != :you)
  expect Solution(week, :you).written_by(:you).map(it => it.id) == [2, 6]
  expect Solution(week, :you).written_by(:neighbor(:dex)).map(it => it.id) == [3, 7]
}

test "an answer is pinned by the note it answers, and picks up one habit from it" {
  var week = Week(raos_kettle)
  week.play(Move { message: :invite, style: seafarer_style, landing: :top })
  expect week.origins[6..] == [:yours(:invite), :answer(:valeska)]
  expect week.board.notes[7].note.landing == :top
  expect week.board.notes[7].note.style == Style { ..Resident.valeska.style(), pen: :quill }
}

test "a message can be used once, and there are seven nights" {
  var week = Week(raos_kettle)
  week.play(in_lobby(:complain, your_style))
  expect week.play(in_lobby(:complain, seafarer_style)) fails :already_said
  for message in Message.all[1..7] { week.play(in_lobby(message, your_style)) }
  expect week.play(in_lobby(:confess, your_style)) fails :week_is_over
  expect Solution(week, :you)
      .written_by(:neighbor(:rao))
      .filter(it => it.note.stance != :neutral)
      .map(it => it.note.night)
    == [2, 4, 6]
}

// A second account of guessing, which is worked out from the notes alone and shares no scoring
// code.
fn plain_suspect(reader: Resident, notes: [Note]) -> Person? {
  var seen = List<(Style, Person)>(), suspect: Person? = none
  for note in notes {
    suspect = none
    if not reader.passes(note.landing) { continue }
    var blamed = Person.tenant, best = 2
    for (style, name) in seen {
      alike = Trait.all.filter(it => style.describe(it) == note.style.describe(it))
      score = alike.count(it => it != reader.blind_to) + alike.count(it => it == reader.keen_on)
      if score >= best { (blamed, best) = (name, score) }
    }

    suspect = note.signature else blamed
    seen.push((note.style, note.signature else blamed))
  }

  suspect
}

test "every belief in any week matches the plain account" (
  kettle: Kettle,
  moves: List<Move>,
  reader: Resident,
) {
  week = week_of_allowed(moves, kettle)
  notes = week.board.notes.map(it => it.note)
  for pinned in week.board.notes {
    expect pinned.blamed_by(reader) == plain_suspect(reader, notes[..pinned.id + 1])
  }

  expect Solution(week, :you).written_by(:you).size == week.said.size + 1
}
