// The things to try for in a week. A careful player can manage all of them in one.
import ./board { Pinned }
import ./deeds { Deed, all_deeds, deeds_over, left_at }
import ./meeting { ballots, verdict }
import ./messages { Reaction }
import ./people { Person, Resident }
import ./solution { Solution }
import ./style { Trait }
import ./tenant { believers }
import ./week { Week }

pub table Mischief | title: Str             | goal: Str {
  just_desserts    | "Just desserts"        | "Get a cake left at your own door."
  forgery          | "The perfect forgery"  | "Have all five residents blame one of your notes on the same real neighbor."
  quiet_word       | "A quiet word"         | "Pin up a note that nobody retaliates for."
  lodger           | "The lodger"           | "Make all five residents believe in the attic tenant."
  confusion        | "Utter confusion"      | "Have one of your notes blamed on four different people."
  feud             | "Feud"                 | "Get two neighbors to retaliate against each other."
  romance          | "Love on the landing"  | "Get two neighbors to leave each other cake."
  whispers         | "Guilt by association" | "Have a note of yours blamed on a neighbor, without using any of their habits."
  scapegoat        | "Scapegoat"            | "Have the meeting blame the kettle on the attic tenant."
  detective        | "Detective"            | "Accuse the kettle's real owner at the meeting."
}

// This is safe for the page, since the only accusation that it can be given is the final one.
pub fn earned(week: Week, solution: Solution?) -> List<Mischief> {
  claim result.has(:detective) == (solution?.accusation == :neighbor(week.kettle.owner))

  mischief_if_accusing(week, solution?.accusation)
}

// This is private, since a page that tried out accusations with it would learn whose kettle it is.
fn mischief_if_accusing(week: Week, accusation: Person?) -> List<Mischief> {
  deeds = all_deeds(week)
  yours = week.board.notes.filter(pinned => week.origins[pinned.id] is :yours(_))
  Mischief.all.filter(mischief => match mischief {
    :just_desserts => not left_at(deeds, :you, :cake).is_empty()
    :forgery => yours.any(is_perfect_forgery)
    :quiet_word =>
      yours.any(pinned => deeds_over(week, pinned).all(deed => deed.response is not :prank(_)))
    :lodger => believers(week.board).size == Resident.all.size
    :confusion => yours.any(pinned => Set.of(suspects(pinned)).size >= 4)
    :feud => is_mutual(deeds, :prank)
    :romance => is_mutual(deeds, :cake)
    :whispers => yours.any(is_blamed_without_likeness)
    :scapegoat =>
      accusation is some(person) and verdict(ballots(week.board, deeds, person)) == :tenant
    :detective => accusation == :neighbor(week.kettle.owner)
  })
}

fn suspects(pinned: Pinned) -> List<Person> {
  pinned.readings.map(reading => reading.guess.suspect)
}

fn is_perfect_forgery(pinned: Pinned) -> Bool {
  Resident.all.any(
    victim => suspects(pinned).count(it => it == :neighbor(victim)) == Resident.all.size
  )
}

fn is_blamed_without_likeness(pinned: Pinned) -> Bool {
  suspects(pinned).any(
    suspect => suspect is :neighbor(victim)
      and not Trait.all.any(feature => pinned.note.style.shares(victim.style(), feature))
  )
}

fn is_mutual(deeds: [Deed], reaction: Reaction) -> Bool {
  Resident.all.any(
    one => left_at(deeds, :neighbor(one), reaction)
      .any(other => other != one and left_at(deeds, :neighbor(other), reaction).has(one))
  )
}
