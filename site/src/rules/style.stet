// The visible features of a note, which are all that a resident can compare.

pub table Trait | label: Str {
  paper         | "Paper"
  pen           | "Pen"
  greeting      | "Greeting"
  phrasing      | "Phrasing"
  punctuation   | "Punctuation"
}

pub table Paper | label: Str {
  notepad       | "Notepad"
  letterhead    | "Letterhead"
  floral        | "Floral card"
  pizza_box     | "Pizza box"
  graph         | "Graph paper"
  score         | "Sheet music"
  airmail       | "Airmail"
  mourning      | "Black-edged"
}

pub table Pen | label: Str {
  ballpoint   | "Ballpoint"
  typewriter  | "Typewriter"
  fountain    | "Fountain pen"
  marker      | "Marker"
  pencil      | "Pencil"
  lipstick    | "Lipstick"
  quill       | "Green quill"
  cuttings    | "Cuttings"
}

pub table Greeting | label: Str {
  hi               | "Hi all"
  residents        | "To all residents"
  dearest          | "Dearest neighbors"
  yo               | "Yo"
  fyi              | "FYI"
  darlings         | "Darlings"
  ahoy             | "Ahoy there"
  mortals          | "Greetings, mortals"
}

// `lead` goes before a note's first clause, and `tag` after its second.
pub table Phrasing | label: Str   | lead: Str                   | tag: Str {
  apologetic       | "Apologetic" | "sorry to be a bother, but" | "if that's okay"
  officious        | "Officious"  | "let the record show that"  | "per Bylaw 9"
  doting           | "Doting"     | "I'm not one to fuss, but"  | "my ducks"
  slangy           | "Slangy"     | "okay so basically"         | "no joke"
  clinical         | "Clinical"   | "tests confirm that"        | "statistically"
  theatrical       | "Theatrical" | "hear me, heavens, for"     | "upon my pearls"
  nautical         | "Nautical"   | "by all the tides,"         | "me hearties"
  ominous          | "Ominous"    | "as the pigeons foretold,"  | "so it is written"
}

// These marks follow the greeting, the first clause and the second.
pub table Punctuation | label: Str     | after_greeting: Str | between: Str | at_end: Str {
  tidy                | "Full stops"   | ","                 | "."          | "."
  semicolons          | "Semicolons"   | ":"                 | ";"          | "."
  trailing            | "Trailing off" | "..."               | "..."        | "..."
  bare                | "None at all"  | ""                  | ""           | ""
  dashes              | "Dashes"       | " —"                | " —"         | " —"
  exclaiming          | "Exclaiming"   | "!"                 | "!!"         | "!!!"
  doubting            | "Questioning"  | "?"                 | "?"          | "??"
  shouting            | "All capitals" | "."                 | "."          | "."
}

pub data Style {
  paper: Paper,
  pen: Pen,
  greeting: Greeting,
  phrasing: Phrasing,
  punctuation: Punctuation,
}

pub fn Style.shares(self, other: Style, feature: Trait) -> Bool {
  match feature {
    :paper => @paper == other.paper
    :pen => @pen == other.pen
    :greeting => @greeting == other.greeting
    :phrasing => @phrasing == other.phrasing
    :punctuation => @punctuation == other.punctuation
  }
}

// Returns this style with one trait taken from another.
pub fn Style.borrowing(self, feature: Trait, model: Style) -> Style {
  claim result.shares(model, feature)
  claim every other: Trait { other == feature or result.shares(self, other) }

  match feature {
    :paper => Style { ..self, paper: model.paper }
    :pen => Style { ..self, pen: model.pen }
    :greeting => Style { ..self, greeting: model.greeting }
    :phrasing => Style { ..self, phrasing: model.phrasing }
    :punctuation => Style { ..self, punctuation: model.punctuation }
  }
}

pub fn Style.describe(self, feature: Trait) -> Text {
  match feature {
    :paper => @paper.label
    :pen => @pen.label
    :greeting => @greeting.label
    :phrasing => @phrasing.label
    :punctuation => @punctuation.label
  }
}

// The traits cover the whole of a style, so no visible feature is left out of a comparison.
pub proof fn traits_cover_a_style(a: Style, b: Style) {
  claim (a == b) == Trait.all.all(feature => a.shares(b, feature))
}
