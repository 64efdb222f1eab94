import ./kettle { Kettle }
import ./messages { Message }
import ./notices { notices }
import ./people { Resident, phantom_style, seafarer_style, your_style }
import ./plots { week_of_allowed }
import ./style { Style, Trait }
import ./week { Move }

fn complaint(style: Style) -> Text {
  write(Move { message: Message.complain, style, landing: :lobby }.note(1)).text()
}

test "one message reads differently in each style" {
  expect complaint(your_style)
    == "Hi all, Sorry to be a bother, but the kettle sang Tosca until four. It has to stop, if that's okay. Signed, a Neighbor"
  expect complaint(Resident.grimsby.style())
    == "To all residents: Let the record show that the kettle sang Tosca until four; it has to stop, per Bylaw 9. Signed, a Neighbor"
  expect complaint(Resident.dex.style())
    == "yo okay so basically the kettle sang tosca until four it has to stop no joke signed a neighbor"
  expect complaint(Resident.pym.style())
    == "Dearest neighbors... I'm not one to fuss, but the kettle sang Tosca until four... it has to stop, my ducks... Signed, a Neighbor"
  expect complaint(Resident.rao.style())
    == "FYI — Tests confirm that the kettle sang Tosca until four — it has to stop, statistically — Signed, a Neighbor"
  expect complaint(Resident.valeska.style())
    == "Darlings! Hear me, heavens, for the kettle sang Tosca until four!! It has to stop, upon my pearls!!! Signed, a Neighbor"
  expect complaint(seafarer_style)
    == "Ahoy there? By all the tides, the kettle sang Tosca until four? It has to stop, me hearties?? Signed, a Neighbor"
  expect complaint(phantom_style)
    == "GREETINGS, MORTALS. AS THE PIGEONS FORETOLD, THE KETTLE SANG TOSCA UNTIL FOUR. IT HAS TO STOP, SO IT IS WRITTEN. SIGNED, A NEIGHBOR"
}

test "a signed note shows its name" {
  expect write(notices[1]).sign_off == "Mrs. Pym, Flat 2"
  expect write(notices[2]).sign_off == "The new one in Flat 3"
}

test "every habit of language shows in the text" (style: Style, model: Style) {
  feature = each(Trait.greeting, Trait.phrasing, Trait.punctuation)
  looks_the_same = complaint(style.borrowing(feature, model)) == complaint(style)
  expect looks_the_same == style.shares(model, feature)
}

test "they show in answers, clues and signed notes too" (
  kettle: Kettle,
  moves: (Move, Move),
  model: Style,
) {
  for pinned in week_of_allowed([moves.0, moves.1], kettle).board.notes {
    for feature in [Trait.greeting, :phrasing, :punctuation] {
      changed = Note { ..pinned.note, style: pinned.note.style.borrowing(feature, model) }
      expect (write(changed).text() == write(pinned.note).text())
        == pinned.note.style.shares(model, feature)
    }
  }
}
