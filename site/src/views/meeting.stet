// The residents' meeting, up to the moment when the player says whose kettle it is.
import ../draft
import ../game
import ../rules/style { Trait }
import ./forecast { Forecast }
import ./hall { Hall }
import ./magnifier { NoteButton }
import ./phrases { name_of }

// This isn't a form, since Enter on any seat would submit one.
pub view Meeting() {
  <div class="meeting">
    <div class="brief">
      <h2>"The residents' meeting"</h2>
      <p>
        "Mr. Grimsby has photocopied every note, booked the laundry room, and set out a chair for the attic just in case. There is one item on the agenda, and you have one vote. Whose kettle is it?"
      </p>
    </div>
    <Hall
      purpose="Whose kettle is it?"
      chosen={draft.accused}
      on.choose={draft.choose_accused(value)}
    />
    <Forecast accusation={draft.accused}/>
    <div class="clues">
      <div class="hint">
        <p>
          "The owner left these three notes. A disguise changes, but "
          <b>"one habit is in all three"</b>
          ". The signed notes on the noticeboard show whose it is."
        </p>
        <AccuseButton/>
      </div>
      for pinned in game.week.clues() {
        <figure>
          <NoteButton pinned={pinned}/>
          <figcaption>
            {Trait.all.map(feature => pinned.note.style.describe(feature)).join(" · ")}
          </figcaption>
        </figure>
      }
    </div>
  </div>
}

pub view AccuseButton() {
  <button
    class="primary"
    disabled={draft.accused is none}
    on.click={if draft.accused is some(person) { game.accuse(person) }}
  >
    match draft.accused {
      none => "Choose a suspect"
      some(:you) => "Own up"
      some(person) => "Accuse {name_of(person)}"
    }
  </button>
}
