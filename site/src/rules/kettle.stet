// The mystery. The kettle's owner leaves three notes, which are the clues. Each is patched together
// from other people's habits, but there's one of their own that they never manage to hide.
import ./board { Note, Words }
import ./people { Resident, your_style }
import ./style { Style, Trait }

pub data Kettle { owner: Resident, tell: Trait }

pub table Clue | night: Int | first: Str                        | second: Str {
  opening      | 2          | "my kettle has a gift"            | "you will never find me"
  middle       | 4          | "my kettle has read your notes"   | "it is hurt but it will go on"
  closing      | 6          | "my kettle opens in Milan in May" | "it has to rehearse"
}

pub fn Kettle.note(self, clue: Clue) -> Note {
  Note {
    night: clue.night,
    landing: :lobby,
    style: @disguise(clue),
    words: Words { first: clue.first, second: clue.second },
    stance: :fond,
  }
}

pub fn Kettle.disguise(self, clue: Clue) -> Style {
  Style {
    paper: @model(clue, :paper).paper,
    pen: @model(clue, :pen).pen,
    greeting: @model(clue, :greeting).greeting,
    phrasing: @model(clue, :phrasing).phrasing,
    punctuation: @model(clue, :punctuation).punctuation,
  }
}

// Whose habit a clue uses for one trait. The borrowed habits move along by one neighbor each time.
fn Kettle.model(self, clue: Clue, feature: Trait) -> Style {
  if feature == @tell { return @owner.style() }
  distance = (Int(feature) - Int(@tell)).floor_mod(Trait.all.size)

  // One borrowed habit lasts for two notes, so that it takes all three to be sure of the tell.
  step = if distance == 1 and clue == :middle { 0 } else { Int(clue) }
  victim = Resident.all[(distance + step) % Resident.all.size]
  if victim == @owner { your_style } else { victim.style() }
}

// The mystery is fair: just one habit is in all three notes, and only the owner has it.
pub proof fn tell_gives_owner_away(kettle: Kettle, feature: Trait, resident: Resident) {
  claim Clue.all.all(clue => kettle.disguise(clue).shares(kettle.disguise(:opening), feature))
    == (feature == kettle.tell)
  claim kettle.disguise(:opening).shares(resident.style(), kettle.tell)
    == (resident == kettle.owner)
}

test "two notes narrow the tell down to two habits" (kettle: Kettle) {
  (first, second) = (kettle.disguise(:opening), kettle.disguise(:middle))
  expect Trait.all.count(feature => first.shares(second, feature)) == 2
}

test "no disguise takes two habits from one resident" (
  kettle: Kettle,
  clue: Clue,
  resident: Resident,
) {
  expect Trait.all.count(feature => kettle.disguise(clue).shares(resident.style(), feature)) <= 1
}
