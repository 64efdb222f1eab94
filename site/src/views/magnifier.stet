// A close look at one note, with each reader's guess about it.
import icons { Icon }
import widgets/dialog
import widgets/tabs
import ../art/faces { Portrait }
import ../art/sheet { Sheet }
import ../game
import ../rules/board { Pinned }
import ../rules/people { Resident }
import ./evidence { Evidence }
import ./phrases { name_of, title_of }

var open_note: Size? = none
var chosen_reader = Resident.grimsby

pub fn put_away() { @open_note = none }

// Opens a note on the guess of the reader who was looked at last.
pub fn inspect(note: Size) { @open_note = note }

pub fn inspect_guess(note: Size, reader: Resident) {
  @open_note = note
  @chosen_reader = reader
}

// A note that opens in the magnifier when it's pressed, on this reader's guess or else the last
// one's.
pub view NoteButton(pinned: Pinned, reader: Resident? = none) {
  <button
    type="button"
    class="plain note-button"
    data-note={pinned.id}
    on.click={inspect_guess(pinned.id, reader else @chosen_reader)}
  >
    <Sheet note={pinned.note}/>
  </button>
}

pub view Magnifier() {
  id = @open_note else return
  pinned = game.week.board.notes.get(id) else return

  <dialog.Dialog class="magnifier" aria-label={title_of(pinned.note)} on.close={put_away()}>
    <header>
      <h2>{title_of(pinned.note)}</h2>
      <button class="ghost icon" aria-label="Close" on.click={put_away()}>
        <Icon name={icons.x}/>
      </button>
    </header>
    if pinned.note.signature is some(name) {
      <div class="signed">
        <Sheet note={pinned.note}/>
        <p>"Everyone has seen this note, and knows from it how {name_of(name)} would write."</p>
      </div>
    } else {
      <Guesses pinned={pinned}/>
    }
  </dialog.Dialog>
}

view Guesses(pinned: Pinned) {
  live readers = pinned.readings.map(reading => reading.reader)
  live reader = if @readers.has(@chosen_reader) { @chosen_reader } else { @readers[0] }

  <tabs.Tabs
    id="readers"
    aria-label="Readers"
    items={@readers}
    selected={@reader}
    on.select={@chosen_reader = value}
  >
    view label(resident) {
      <Portrait person={:neighbor(resident)}/>
      <span class="reader-name">{resident.short}</span>
    }
  </tabs.Tabs>
  <tabs.Panel id="readers">
    <Evidence pinned={pinned} reader={@reader} on.follow={inspect_guess(value, @reader)}/>
  </tabs.Panel>
}
