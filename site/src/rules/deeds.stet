// What the residents do about the player's notes, and to whom.
import ./board { Pinned }
import ./messages { Reaction, Response, response, temper }
import ./people { Person, Resident }
import ./standing { is_left, standing, standings_are_mutual, terms }
import ./week { Move, Origin, Week }

// `suspect` is whom the doer blames for the note. A prank or a cake goes to their door, unless it's
// eaten, and an answer goes on the board.
pub data Deed { note: Size, doer: Resident, suspect: Person, response: Response, is_eaten: Bool }

// Each reader does one thing about each of the player's notes. Other notes are only guessed at.
pub fn deeds_over(week: Week, pinned: Pinned) -> List<Deed> {
  require pinned.id < week.origins.size

  // A deed is meant for whoever is blamed, who needn't be the author.
  claim if week.origins[pinned.id] is :yours(message) {
    result.size == pinned.readings.size and every at, reading in pinned.readings {
      result[at].doer == reading.reader
        and result[at].note == pinned.id
        and result[at].response == response(reading.reader, message)
        and result[at].suspect == reading.guess.suspect
        and result[at].response.reaction() == temper(reading.reader, message.tone)
    }
  } else {
    result.is_empty()
  }

  // All that's eaten is a cake for someone who was an enemy before the note went up.
  claim every deed in result {
    deed.is_eaten
      == (deed.response is :cake(_)
        and standing(deeds_before(week, pinned.id), :neighbor(deed.doer), deed.suspect) <= -2)
  }

  react(week.origins[pinned.id], pinned, deeds_before(week, pinned.id))
}

// Every reader goes by the same earlier deeds, so it doesn't matter who gets up first.
internal fn react(origin: Origin, pinned: Pinned, earlier: [Deed]) -> List<Deed> {
  :yours(message) = origin else return []
  pinned.readings.map(reading => Deed {
    note: pinned.id,
    doer: reading.reader,
    suspect: reading.guess.suspect,
    response: response(reading.reader, message),
    is_eaten: temper(reading.reader, message.tone) == :cake
      and terms(earlier, :neighbor(reading.reader), reading.guess.suspect) == :enemies,
  })
}

// All that was done over the notes before this one.
pub fn deeds_before(week: Week, id: Size) -> List<Deed> {
  require id <= week.origins.size

  if id == 0 { return [] }
  earlier = deeds_before(week, id - 1)
  earlier + react(week.origins[id - 1], week.board.notes[id - 1], earlier)
}

// No cake passes between enemies, in either direction, so they stay enemies.
pub proof fn enemies_never_make_up(week: Week, id: Size, one: Person, other: Person) {
  require id < week.origins.size and standing(deeds_before(week, id), one, other) <= -2
  claim standing(deeds_before(week, id + 1), one, other) <= -2

  (earlier, latest) = (deeds_before(week, id), deeds_over(week, week.board.notes[id]))
  standings_are_mutual(earlier, one, other)
  prove deeds_before(week, id + 1) == earlier + latest
  prove latest.count(deed => is_left(deed, :cake, one, other)) == 0
}

// A later night changes nothing that was done, so a note's earlier deeds are last night's.
pub proof fn deeds_stay_done(earlier: Week, week: Week, id: Size) {
  require week.keeps(earlier) and id <= earlier.origins.size
  claim deeds_before(week, id) == deeds_before(earlier, id)

  if id > 0 { deeds_stay_done(earlier, week, id - 1) }
}

// The morning never says that someone pins up an answer unless it's on the board, in their words.
pub proof fn answers_go_up(earlier: Week, move: Move, week: Week, deed: Deed) {
  require week.is_night_after(earlier, move)
  require deeds_over(week, week.board.notes[earlier.origins.size]).has(deed)
  claim if deed.response is :answer(words) {
    any id in earlier.origins.size..week.origins.size {
      week.origins[id] == :answer(deed.doer) and week.board.notes[id].note.words == words
    }
  }

  if deed.response is :answer(_) {
    prove deed.doer.passes(move.landing) and deed.response == response(deed.doer, move.message)
    prove week.origins[earlier.origins.size..].has(:answer(deed.doer))
  }
}

pub fn all_deeds(week: Week) -> List<Deed> {
  claim result == week.board.notes.flat_map(pinned => deeds_over(week, pinned))

  proof deeds_go_note_by_note(week, week.origins.size)
  deeds_before(week, week.origins.size)
}

proof fn deeds_go_note_by_note(week: Week, id: Size) {
  require id <= week.origins.size
  claim deeds_before(week, id)
    == week.board.notes[..id].flat_map(pinned => deeds_over(week, pinned))

  if id > 0 { deeds_go_note_by_note(week, id - 1) }
}

// Who has left a cake, or a prank, at someone's door. A resident is listed once for each of theirs.
pub fn left_at(deeds: [Deed], person: Person, reaction: Reaction) -> List<Resident> {
  deeds
    .filter(
      deed => deed.suspect == person and deed.response.reaction() == reaction and not deed.is_eaten
    )
    .map(deed => deed.doer)
}
