// Every note so far, or just those that one resident has seen.
import ../art/faces { Portrait }
import ../game
import ../rules/board { Pinned }
import ../rules/people { Resident, everyone }
import ./choice { Choice }
import ./magnifier { NoteButton }
import ./phrases { capitalized_name, name_of, short_day }

pub view Noticeboard() {
  var viewer: Resident? = none
  live notes =
    game.week.board.notes.filter(pinned => @viewer?.passes(pinned.note.landing) else true)

  <div class="brief">
    <h2>"The noticeboard"</h2>
    <p class="tally">
      if @viewer is some(reader) {
        "{reader.title} has seen {@notes.size} of the {game.week.board.notes.size} notes, and has put a name to each."
      } else {
        "{@notes.size} notes, with the newest first. Open one to see why it's blamed on whom."
      }
    </p>
  </div>
  <div class="viewers" role="radiogroup" aria-label="Through whose eyes">
    <Choice group="viewer" label="Everyone" is_chosen={@viewer is none} on.choose={@viewer = none}>
      "Everyone"
    </Choice>
    for resident in Resident.all {
      <Choice
        group="viewer"
        label="As {resident.title} sees it"
        is_chosen={@viewer == resident}
        on.choose={@viewer = resident}
      >
        <Portrait person={:neighbor(resident)}/>
        "{resident.short}'s view"
      </Choice>
    }
  </div>
  <ul class="cork">
    for pinned in @notes.reversed() {
      <li style.rotate="{pinned.id * 5 % 7 - 3}deg">
        <NoteButton pinned={pinned} reader={@viewer}/>
        <Label pinned={pinned} viewer={@viewer}/>
      </li>
    }
  </ul>
}

view Label(pinned: Pinned, viewer: Resident?) {
  <p class="label">
    if pinned.note.signature is some(name) {
      "Signed by {name_of(name)}"
    } else if viewer is some(reader) and pinned.blamed_by(reader) is some(suspect) {
      <Portrait person={suspect}/>
      "{capitalized_name(suspect)}?"
    } else {
      "{short_day(pinned.note.night)} "
      <Suspects pinned={pinned}/>
    }
  </p>
}

view Suspects(pinned: Pinned) {
  for index, person in everyone key index {
    accusers = pinned.readings.count(reading => reading.guess.suspect == person)
    if accusers > 0 {
      <span class="suspect" role="img" aria-label="Blamed on {name_of(person)} by {accusers}">
        <Portrait person={person}/>
        if accusers > 1 { "×{accusers}" }
      </span>
    }
  }
}
