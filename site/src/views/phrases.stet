// Wording that several views share.
import unicode
import ../game
import ../rules/board { Note }
import ../rules/people { Person, Resident }
import ../rules/standing { Pair }
import ../rules/wording { capitalized }
import ./cast { character }

const days: List<Text> = [
  "Monday", "Tuesday", "Wednesday", "Thursday", "Friday", "Saturday", "Sunday",
]

// The first night is a Monday.
pub fn day(night: Int) -> Text { days[(night - 1).floor_mod(days.size)] }

pub fn short_day(night: Int) -> Text { day(night).first_chars(3) }

pub fn title_of(note: Note) -> Text {
  if note.signature is some(name) { return "A signed note from {name_of(name)}" }
  "A note from {day(note.night)}, {note.landing.place}"
}

pub fn name_of(person: Person) -> Text { person.called(name_on_bell()) }

// A name that stands alone, or begins a sentence.
pub fn capitalized_name(person: Person) -> Text { capitalized(name_of(person)) }

// This begins a sentence.
pub fn names_of(pair: Pair) -> Text { "{capitalized_name(pair.one)} and {name_of(pair.other)}" }

// The name that the player has given the tenant, if any.
pub fn name_on_bell() -> Text? {
  name = unicode.trim(game.tenant_name)
  if name.is_empty() { none } else { Text(name) }
}

pub fn door_of(person: Person) -> Text {
  match person {
    :you => "your door"
    :neighbor(resident) => "{resident.title}'s door"
    :tenant => "the attic door"
  }
}

// This is the same whether or not a resident who sees their own hand really wrote the note.
pub fn conclusion(reader: Resident, suspect: Person, is_yours: Bool) -> Text {
  if suspect != :neighbor(reader) { return "{reader.title} thinks it's from {name_of(suspect)}" }
  who = character(reader)
  if is_yours {
    "{reader.title} fears {who.they} wrote it in {who.their} sleep"
  } else {
    "{reader.title} sees {who.their} own hand, and admits nothing"
  }
}

// Joins names as in "a, b and c".
pub fn listed(names: [Text]) -> Text {
  last = names.last() else return ""
  if names.size == 1 { last } else { "{names[..names.size - 1].join(", ")} and {last}" }
}
