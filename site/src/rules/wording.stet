// Turns what a note says, and its style, into the text that's on the paper.
import ./board { Note }
import ./people { Person }
import ./style { Punctuation }

pub data Letter { greeting: Text, body: Text, sign_off: Text }

pub fn Letter.text(self) -> Text { "{@greeting} {@body} {@sign_off}" }

pub fn write(note: Note) -> Letter {
  (phrasing, marks) = (note.style.phrasing, note.style.punctuation)
  first = capitalized("{phrasing.lead} {note.words.first}{marks.between}")
  second = "{note.words.second}, {phrasing.tag}{marks.at_end}"
  is_one_sentence = marks is :semicolons | :trailing | :dashes
  Letter {
    greeting: with_habit("{note.style.greeting.label}{marks.after_greeting}", marks),
    body: with_habit("{first} {if is_one_sentence { second } else { capitalized(second) }}", marks),
    sign_off: with_habit(sign_off(note.signature), marks),
  }
}

fn sign_off(signature: Person?) -> Text {
  match signature {
    some(:neighbor(resident)) => "{resident.title}, Flat {resident.flat}"
    some(_) => "The new one in Flat 3"
    none => "Signed, a Neighbor"
  }
}

fn with_habit(text: Str, marks: Punctuation) -> Text {
  match marks {
    :shouting => text.upper_ascii()
    :bare => text.lower_ascii().replace(",", "").replace("'", "").replace(".", "")
    else => text
  }
}

pub fn capitalized(text: Str) -> Text {
  initial = text.first_chars(1)
  initial.upper_ascii() + text[initial.size..]
}
