// The residents' meeting votes on whose kettle it is, going by nothing but the board.
import ./board { Board, Pinned }
import ./people { Person, Resident, everyone }

// The notes that take the kettle's side, and that a reader blames on one person.
pub fn case_against(board: Board, reader: Resident, accused: Person) -> List<Pinned> {
  claim every pinned in result {
    board.notes.has(pinned) and reader.passes(pinned.note.landing)
  }

  claim every pinned in board.notes {
    result.has(pinned) == (pinned.note.sympathy > 0 and pinned.blamed_by(reader) == accused)
  }

  board.notes.filter(pinned => pinned.note.sympathy > 0 and pinned.blamed_by(reader) == accused)
}

pub fn suspicion(board: Board, reader: Resident, accused: Person) -> Int {
  claim result == board.notes.sum(pinned => if pinned.blamed_by(reader) == accused {
    Int(pinned.note.sympathy)
  } else {
    0
  })

  case_against(board, reader, accused).sum(pinned => Int(pinned.note.sympathy))
}

// A resident votes against whoever else they suspect most. In a tie, the latest note decides.
pub fn vote(board: Board, voter: Resident) -> Person? {
  claim if result is some(accused) {
    accused != :neighbor(voter) and suspicion(board, voter, accused) > 0
  }

  claim every other: Person {
    other == :neighbor(voter)
      or suspicion(board, voter, other) <= match result {
        some(accused) => suspicion(board, voter, accused)
        none => 0
      }
  }

  // Whatever the voter holds against an equal suspect, they hold a later note against the accused.
  claim every rival: Person {
    if result is some(accused)
        and rival != accused
        and rival != :neighbor(voter)
        and suspicion(board, voter, rival) == suspicion(board, voter, accused) {
      every earlier in case_against(board, voter, rival) {
        any later in case_against(board, voter, accused) { earlier.id < later.id }
      }
    }
  }

  prove every person: Person {
    every pinned in case_against(board, voter, person) {
      case_against(board, voter, person).last() is some(last) and pinned.id <= last.id
    }
  } by {
    last_is_latest(board, voter, person)
  }

  everyone
    .filter(person => person != :neighbor(voter) and suspicion(board, voter, person) > 0)
    .max_by(
      person => (
        suspicion(board, voter, person),
        case_against(board, voter, person).last()?.id else 0,
      )
    )
}

// A case keeps the order of the board.
proof fn last_is_latest(board: Board, reader: Resident, accused: Person) {
  spec notes = case_against(board, reader, accused)
  claim every pinned in notes { notes.last() is some(last) and pinned.id <= last.id }
}

// The player's accusation counts as one vote, like anybody else's.
pub fn ballots(board: Board, accusation: Person) -> List<Person> {
  // No vote is lost, made up or counted twice.
  claim every person: Person {
    result.count(ballot => ballot == person)
      == Resident.all.count(voter => vote(board, voter) == person)
        + if accusation == person { 1 } else { 0 }
  }

  prove every person: Person {
    Resident.all.filter_map(voter => vote(board, voter)).count(ballot => ballot == person)
      == Resident.all.count(voter => vote(board, voter) == person)
  } by {
    votes_are_kept(board, Resident.all, person)
  }

  Resident.all.filter_map(voter => vote(board, voter)) + [accusation]
}

proof fn votes_are_kept(board: Board, voters: [Resident], person: Person) {
  claim voters.filter_map(voter => vote(board, voter)).count(ballot => ballot == person)
    == voters.count(voter => vote(board, voter) == person)

  if not voters.is_empty() { votes_are_kept(board, voters[1..], person) }
}

pub fn votes_for(cast: [Person], person: Person) -> Int { cast.count(ballot => ballot == person) }

// Whoever has more votes than anyone else is found guilty. A tie convicts nobody.
pub fn verdict(cast: [Person]) -> Person? {
  claim every person: Person {
    (result == person) == every other: Person {
      other == person
        or cast.count(ballot => ballot == other) < cast.count(ballot => ballot == person)
    }
  }

  everyone.first_where(
    person => everyone.all(
      other => other == person or votes_for(cast, other) < votes_for(cast, person)
    )
  )
}

// The readers who put the wrong name to a note. An author only pretends to guess, so isn't counted.
pub fn fooled_by(pinned: Pinned, author: Person) -> List<Resident> {
  pinned.readings
    .filter(reading => :neighbor(reading.reader) != author and reading.guess.suspect != author)
    .map(reading => reading.reader)
}
