// A second account of standings and votes. It starts from the guesses, and shares no counting code.
import ./messages { temper }
import ./people { Person, Resident, everyone }
import ./week { Move, Week }

pub fn plain_standings(week: Week) -> Map<(Person, Person), Int> {
  var scores = Map<(Person, Person), Int>()
  for one in everyone {
    for other in everyone { scores[(one, other)] = 0 }
  }

  for pinned in week.board.notes {
    :yours(message) = week.origins[pinned.id] else continue
    last_night = copy scores
    for reader in Resident.all {
      suspect = pinned.blamed_by(reader) else continue
      doer = Person.neighbor(reader)
      if suspect == doer { continue }
      change = match temper(reader, message.tone) {
        :cake if last_night[(doer, suspect)] > -2 => 1
        :prank => -1
        else => 0
      }

      scores[(doer, suspect)] += change
      scores[(suspect, doer)] += change
    }
  }

  scores
}

// The voter can be made to overlook one of the clues, by its night.
pub fn plain_vote(
  week: Week,
  voter: Resident,
  accusation: Person?,
  without_clue_of: Int? = none,
) -> Person? {
  (scores, themselves) = (plain_standings(week), Person.neighbor(voter))
  safe = everyone.filter(it => it == themselves or scores[(themselves, it)] >= 2)
  if accusation is some(accused) and safe.has(:you) and not safe.has(accused) { return accused }

  // Whoever draws level has the latest note, so takes the lead.
  var totals = Map<Person, Int>(), leader: Person? = none, most = 0
  for pinned in week.board.notes {
    suspect = pinned.blamed_by(voter) else continue
    origin = week.origins[pinned.id]
    if origin == :clue and pinned.note.night == without_clue_of { continue }
    is_pro_kettle = origin == :clue or (origin is :yours(message) and message.tone == :fond)
    if not is_pro_kettle or safe.has(suspect) { continue }
    is_enemy = scores[(themselves, suspect)] <= -2
    count = if not is_enemy { 1 } else if origin == :yours(:confess) { 3 } else { 2 }
    totals.get_or_insert(suspect, 0) += count
    if totals[suspect] >= most { (leader, most) = (some(suspect), totals[suspect]) }
  }

  leader
}

// Those votes, as the page words them.
pub fn plain_forecast(week: Week, accusation: Person?) -> List<Text> {
  Resident.all.map(voter => match plain_vote(week, voter, accusation) {
    some(accused) => "{voter.title} would accuse {accused.called(none)}"
    none => "{voter.title} would abstain"
  })
}

// The lines of "Think it over", which leave out the note that the owner is about to pin.
pub fn plain_thoughts(tonight: Week, move: Move) -> List<Text> {
  var morning = copy tonight
  morning.play(move) catch _ { panic("the desk offers only moves that are allowed") }
  Resident.all.map(voter => {
    now = plain_vote(tonight, voter, none)?.called(none)
    next = plain_vote(morning, voter, none, without_clue_of: morning.said.size)?.called(none)
    match (next, now) {
      (none, none) => "{voter.title} would abstain"
      (none, some(former)) => "{voter.title} would abstain, instead of accusing {former}"
      (some(name), none) => "{voter.title} would accuse {name}, instead of abstaining"
      (some(name), some(former)) if name == former => "{voter.title} would accuse {name}"
      (some(name), some(former)) => "{voter.title} would accuse {name}, instead of {former}"
    }
  })
}
