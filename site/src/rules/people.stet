// Who lives at Number Nine, what each of them notices, and how each of them writes.
import ./style { Style, Trait }

pub table Landing | label: Str       | place: Str {
  lobby           | "Lobby"          | "in the lobby"
  middle          | "Middle landing" | "on the middle landing"
  top             | "Top landing"    | "on the top landing"
}

// A resident is a neighbor who reads the notes and guesses who wrote them.
pub table Resident | title: Str | short: Str | flat: Int | home: Landing | keen_on: Trait
    | blind_to: Trait {
  grimsby | "Mr. Grimsby"    | "Grimsby" | 1 | :lobby  | :punctuation | :paper
  pym     | "Mrs. Pym"       | "Pym"     | 2 | :lobby  | :greeting    | :punctuation
  dex     | "Dex"            | "Dex"     | 4 | :middle | :pen         | :greeting
  rao     | "Dr. Rao"        | "Rao"     | 5 | :top    | :paper       | :phrasing
  valeska | "Madame Valeska" | "Valeska" | 6 | :top    | :phrasing    | :pen
}

// Whether a resident reads the notes on a landing. They may climb higher than their own door to
// leave a cake or a prank, but they don't read there.
pub fn Resident.passes(self, landing: Landing) -> Bool {
  claim result == (landing == :lobby or landing == @home or @home == :top)

  Int(landing) <= Int(@home)
}

pub fn readers_of(landing: Landing) -> List<Resident> {
  claim every resident: Resident { result.has(resident) == resident.passes(landing) }

  Resident.all.filter(resident => resident.passes(landing))
}

// Anyone whom a note can be blamed on. The attic is empty, so its tenant is imaginary.
pub type Person = you | neighbor(Resident) | tenant

pub const everyone: List<Person> = [
  :you, :neighbor(:grimsby), :neighbor(:pym), :neighbor(:dex), :neighbor(:rao), :neighbor(:valeska),
  :tenant,
]

claim every person: Person { everyone.count(it => it == person) == 1 }

// A person's name as it goes in the middle of a sentence. The player can put any name on the
// attic's doorbell, even a neighbor's, so the word "attic" is what tells the tenant from the rest.
pub fn Person.called(self, name_on_bell: Text?) -> Text {
  claim result.contains("attic") == (self == :tenant)

  match self {
    :you => "you"
    :neighbor(resident) => resident.title
    :tenant => if name_on_bell is some(name) { "{name} (attic)" } else { "the attic tenant" }
  }
}

pub proof fn no_two_share_a_name(one: Person, other: Person, name_on_bell: Text?) {
  claim (one.called(name_on_bell) == other.called(name_on_bell)) == (one == other)
}

pub const your_style = Style {
  paper: :notepad,
  pen: :ballpoint,
  greeting: :hi,
  phrasing: :apologetic,
  punctuation: :tidy,
}

pub fn Resident.style(self) -> Style {
  match self {
    :grimsby => Style {
      paper: :letterhead,
      pen: :typewriter,
      greeting: :residents,
      phrasing: :officious,
      punctuation: :semicolons,
    }
    :pym => Style {
      paper: :floral,
      pen: :fountain,
      greeting: :dearest,
      phrasing: :doting,
      punctuation: :trailing,
    }
    :dex => Style {
      paper: :pizza_box,
      pen: :marker,
      greeting: :yo,
      phrasing: :slangy,
      punctuation: :bare,
    }
    :rao => Style {
      paper: :graph,
      pen: :pencil,
      greeting: :fyi,
      phrasing: :clinical,
      punctuation: :dashes,
    }
    :valeska => Style {
      paper: :score,
      pen: :lipstick,
      greeting: :darlings,
      phrasing: :theatrical,
      punctuation: :exclaiming,
    }
  }
}

// Nobody in the building has any of these habits, so they're the makings of an imaginary tenant.
pub const seafarer_style = Style {
  paper: :airmail,
  pen: :quill,
  greeting: :ahoy,
  phrasing: :nautical,
  punctuation: :doubting,
}

pub const phantom_style = Style {
  paper: :mourning,
  pen: :cuttings,
  greeting: :mortals,
  phrasing: :ominous,
  punctuation: :shouting,
}

test "the higher a note is pinned, the fewer residents read it" {
  expect readers_of(:lobby) == [:grimsby, :pym, :dex, :rao, :valeska]
  expect readers_of(:middle) == [:dex, :rao, :valeska]
  expect readers_of(:top) == [:rao, :valeska]
}

test "no two styles have a habit in common" (feature: Trait) {
  styles = Resident.all.map(it => it.style()) + [your_style, seafarer_style, phantom_style]
  for one in styles {
    expect styles.count(other => other.shares(one, feature)) == 1
  }
}
