// The residents' meeting votes on whose kettle it is, going by nothing but the board and the deeds.
import ./board { Board, Pinned, Stance }
import ./deeds { Deed }
import ./people { Person, Resident, everyone }
import ./standing { Terms, standing, terms }

// The notes that take the kettle's side, and that a reader blames on one person.
pub fn case_against(board: Board, reader: Resident, accused: Person) -> List<Pinned> {
  claim every pinned in result {
    board.notes.has(pinned) and reader.passes(pinned.note.landing)
  }

  claim every pinned in board.notes {
    result.has(pinned) == (pinned.note.stance != :neutral and pinned.blamed_by(reader) == accused)
  }

  board.notes.filter(
    pinned => pinned.note.stance != :neutral and pinned.blamed_by(reader) == accused
  )
}

// What a note counts for, by the terms that the voter is on with whoever they blame for it.
pub table suspicion_from(stance: Stance, with_author: Terms) -> Int {
  :neutral    | _        => 0
  _           | :friends => 0
  _           | :neutral => 1
  :fond       | :enemies => 2
  :confession | :enemies => 3
}

// The count as README.md gives it. It shares no code with the table, so a slip can't be in both.
spec fn counts_as(stance: Stance, score: Int) -> Int {
  if stance == :neutral or score >= 2 { return 0 }
  if score > -2 { 1 } else if stance == :confession { 3 } else { 2 }
}

pub fn suspicion(board: Board, deeds: [Deed], reader: Resident, accused: Person) -> Int {
  claim result == board.notes.sum(pinned => if pinned.blamed_by(reader) == accused {
    counts_as(pinned.note.stance, standing(deeds, :neighbor(reader), accused))
  } else {
    0
  })

  with_author = terms(deeds, :neighbor(reader), accused)
  case_against(board, reader, accused)
    .sum(pinned => suspicion_from(pinned.note.stance, with_author))
}

// The friends whom a voter blames for a pro-kettle note, and holds nothing against.
pub fn spared_by(board: Board, deeds: [Deed], voter: Resident) -> List<Person> {
  claim every person: Person {
    result.has(person)
      == (standing(deeds, :neighbor(voter), person) >= 2
        and board.notes.any(
          pinned => pinned.note.stance != :neutral and pinned.blamed_by(voter) == person
        ))
  }

  prove every person: Person {
    if case_against(board, voter, person).first() is some(pinned) {
      board.notes.has(pinned)
        and pinned.note.stance != :neutral
        and pinned.blamed_by(voter) == person
    }
  }

  everyone.filter(
    person => terms(deeds, :neighbor(voter), person) == :friends
      and not case_against(board, voter, person).is_empty()
  )
}

// By the notes, a resident accuses whoever else they suspect most. In a tie, the latest note
// decides.
fn vote_on_notes(board: Board, deeds: [Deed], voter: Resident) -> Person? {
  claim if result is some(accused) {
    accused != :neighbor(voter) and suspicion(board, deeds, voter, accused) > 0
  }

  claim every other: Person {
    other == :neighbor(voter)
      or suspicion(board, deeds, voter, other) <= match result {
        some(accused) => suspicion(board, deeds, voter, accused)
        none => 0
      }
  }

  // Whatever the voter holds against an equal suspect, they hold a later note against the accused.
  claim every rival: Person {
    if result is some(accused)
        and rival != accused
        and rival != :neighbor(voter)
        and suspicion(board, deeds, voter, rival) == suspicion(board, deeds, voter, accused) {
      every earlier in case_against(board, voter, rival) {
        any later in case_against(board, voter, accused) { earlier.id < later.id }
      }
    }
  }

  prove every person: Person {
    every pinned in case_against(board, voter, person) {
      case_against(board, voter, person).last() is some(last) and pinned.id <= last.id
    }
  } by {
    last_is_latest(board, voter, person)
  }

  everyone
    .filter(person => person != :neighbor(voter) and suspicion(board, deeds, voter, person) > 0)
    .max_by(
      person => (
        suspicion(board, deeds, voter, person),
        case_against(board, voter, person).last()?.id else 0,
      )
    )
}

// A case keeps the order of the board.
proof fn last_is_latest(board: Board, reader: Resident, accused: Person) {
  spec notes = case_against(board, reader, accused)
  claim every pinned in notes { notes.last() is some(last) and pinned.id <= last.id }
}

// A friend of the player's votes as they do, but not against themselves or a friend of their own.
pub fn follows_you(deeds: [Deed], voter: Resident, accusation: Person) -> Bool {
  claim result
    == (standing(deeds, :neighbor(voter), :you) >= 2
      and accusation != :you
      and accusation != :neighbor(voter)
      and standing(deeds, :neighbor(voter), accusation) < 2)

  terms(deeds, :neighbor(voter), :you) == :friends
    and accusation != :neighbor(voter)
    and terms(deeds, :neighbor(voter), accusation) != :friends
}

// With no accusation to follow, everyone goes by the notes.
pub fn vote(board: Board, deeds: [Deed], voter: Resident, accusation: Person?) -> Person? {
  claim if accusation is some(accused) and follows_you(deeds, voter, accused) {
    result == accused
  } else {
    result == vote_on_notes(board, deeds, voter)
  }

  // Whatever the player does, nobody is turned against themselves or a friend.
  claim if result is some(accused) {
    accused != :neighbor(voter) and standing(deeds, :neighbor(voter), accused) < 2
  }

  // Nobody is accused out of spite alone.
  claim if result is some(accused)
      and not (accusation == accused and follows_you(deeds, voter, accused)) {
    not case_against(board, voter, accused).is_empty()
  }

  if accusation is some(accused) and follows_you(deeds, voter, accused) { return accused }
  vote_on_notes(board, deeds, voter)
}

// With the same deeds, more notes that take no side leave a vote as it was.
pub proof fn neutral_notes_sway_no_vote(
  earlier: Board,
  board: Board,
  deeds: [Deed],
  voter: Resident,
) {
  spec first_new = earlier.notes.size

  require first_new <= board.notes.size and board.notes[..first_new] == earlier.notes
  require every pinned in board.notes[first_new..] { pinned.note.stance == :neutral }

  claim vote(board, deeds, voter, none) == vote(earlier, deeds, voter, none)

  prove board.notes == earlier.notes + board.notes[first_new..]
  prove every person: Person {
    case_against(board, voter, person) == case_against(earlier, voter, person)
  }

  prove every person: Person {
    suspicion(board, deeds, voter, person) == suspicion(earlier, deeds, voter, person)
  }
}

// The player's accusation counts as one vote, like anybody else's.
pub fn ballots(board: Board, deeds: [Deed], accusation: Person) -> List<Person> {
  // No vote is lost, made up or counted twice.
  claim every person: Person {
    result.count(ballot => ballot == person)
      == Resident.all.count(voter => vote(board, deeds, voter, accusation) == person)
        + if accusation == person { 1 } else { 0 }
  }

  prove every person: Person {
    Resident.all
        .filter_map(voter => vote(board, deeds, voter, accusation))
        .count(ballot => ballot == person)
      == Resident.all.count(voter => vote(board, deeds, voter, accusation) == person)
  } by {
    votes_are_kept(board, deeds, accusation, Resident.all, person)
  }

  Resident.all.filter_map(voter => vote(board, deeds, voter, accusation)) + [accusation]
}

proof fn votes_are_kept(
  board: Board,
  deeds: [Deed],
  accusation: Person,
  voters: [Resident],
  person: Person,
) {
  claim voters
      .filter_map(voter => vote(board, deeds, voter, accusation))
      .count(ballot => ballot == person)
    == voters.count(voter => vote(board, deeds, voter, accusation) == person)

  if not voters.is_empty() {
    votes_are_kept(board, deeds, accusation, voters[1..], person)
  }
}

pub fn votes_for(cast: [Person], person: Person) -> Int { cast.count(ballot => ballot == person) }

// Whoever has more votes than anyone else is found guilty. A tie convicts nobody.
pub fn verdict(cast: [Person]) -> Person? {
  claim every person: Person {
    (result == person) == every other: Person {
      other == person
        or cast.count(ballot => ballot == other) < cast.count(ballot => ballot == person)
    }
  }

  everyone.first_where(
    person => everyone.all(
      other => other == person or votes_for(cast, other) < votes_for(cast, person)
    )
  )
}

// The readers who put the wrong name to a note. An author only pretends to guess, so isn't counted.
pub fn fooled_by(pinned: Pinned, author: Person) -> List<Resident> {
  pinned.readings
    .filter(reading => :neighbor(reading.reader) != author and reading.guess.suspect != author)
    .map(reading => reading.reader)
}
