// A second account of standings, which is worked out from the guesses and shares no counting code.
import ./messages { temper }
import ./people { Person, Resident, everyone }
import ./week { Week }

pub fn plain_standings(week: Week) -> Map<(Person, Person), Int> {
  var scores = Map<(Person, Person), Int>()
  for one in everyone {
    for other in everyone { scores[(one, other)] = 0 }
  }

  for pinned in week.board.notes {
    :yours(message) = week.origins[pinned.id] else continue
    last_night = copy scores
    for reader in Resident.all {
      suspect = pinned.blamed_by(reader) else continue
      doer = Person.neighbor(reader)
      if suspect == doer { continue }
      change = match temper(reader, message.tone) {
        :cake if last_night[(doer, suspect)] > -2 => 1
        :prank => -1
        else => 0
      }

      scores[(doer, suspect)] += change
      scores[(suspect, doer)] += change
    }
  }

  scores
}
