// The mystery. The kettle's owner leaves three notes, each patched together from other people's
// habits, but there's one habit of their own that they never manage to hide.
import ./board { Note, Words }
import ./people { Resident, your_style }
import ./style { Style, Trait }

pub data Kettle { owner: Resident, tell: Trait }

pub table Taunt | night: Int | first: Str                        | second: Str {
  opening       | 2          | "my kettle has a gift"            | "you will never find me"
  middle        | 4          | "my kettle has read your notes"   | "it is hurt but it will go on"
  closing       | 6          | "my kettle opens in Milan in May" | "it has to rehearse"
}

pub fn Kettle.note(self, taunt: Taunt) -> Note {
  Note {
    night: taunt.night,
    landing: :lobby,
    style: @disguise(taunt),
    words: Words { first: taunt.first, second: taunt.second },
    stance: :fond,
  }
}

pub fn Kettle.disguise(self, taunt: Taunt) -> Style {
  Style {
    paper: @model(taunt, :paper).paper,
    pen: @model(taunt, :pen).pen,
    greeting: @model(taunt, :greeting).greeting,
    phrasing: @model(taunt, :phrasing).phrasing,
    punctuation: @model(taunt, :punctuation).punctuation,
  }
}

// Whose habit a taunt uses for one trait. The borrowed habits move along by one neighbor each time.
fn Kettle.model(self, taunt: Taunt, feature: Trait) -> Style {
  if feature == @tell { return @owner.style() }
  distance = (Int(feature) - Int(@tell)).floor_mod(Trait.all.size)

  // One borrowed habit lasts for two notes, so that it takes all three to be sure of the tell.
  step = if distance == 1 and taunt == :middle { 0 } else { Int(taunt) }
  victim = Resident.all[(distance + step) % Resident.all.size]
  if victim == @owner { your_style } else { victim.style() }
}

// The mystery is fair: just one habit is in all three notes, and only the owner has it.
pub proof fn tell_gives_owner_away(kettle: Kettle, feature: Trait, resident: Resident) {
  claim Taunt.all.all(taunt => kettle.disguise(taunt).shares(kettle.disguise(:opening), feature))
    == (feature == kettle.tell)
  claim kettle.disguise(:opening).shares(resident.style(), kettle.tell)
    == (resident == kettle.owner)
}

test "two notes narrow the tell down to two habits" (kettle: Kettle) {
  (first, second) = (kettle.disguise(:opening), kettle.disguise(:middle))
  expect Trait.all.count(feature => first.shares(second, feature)) == 2
}

test "no disguise takes two habits from one resident" (
  kettle: Kettle,
  taunt: Taunt,
  resident: Resident,
) {
  expect Trait.all.count(feature => kettle.disguise(taunt).shares(resident.style(), feature)) <= 1
}
