// The writing desk, where each night's note is composed.
import icons { Icon }
import ../art/faces { Portrait }
import ../art/sheet { Sheet }
import ../draft
import ../game
import ../rules/messages { Message, Tone }
import ../rules/mischief { Mischief }
import ../rules/people { Landing, readers_of }
import ./aria { ListenButton }
import ./choice { Choice }
import ./habits { Habits }
import ./phrases { day }

// This isn't a form, since Enter on any tile would submit one.
pub view Desk() {
  <div class="desk">
    <div class="brief">
      <div class="row">
        <h2>"{day(game.night)} night, 3 a.m."</h2><ListenButton night={game.night}/>
      </div>
      <p>{advice(game.night)}</p>
    </div>
    <div class="preview"><Sheet note={draft.move.note(game.night)}/></div>
    <Messages/>
    <div class="style"><Habits/></div>
    <div class="send">
      <Landings/>
      <PinButton/>
    </div>
    if Mischief.all.first_where(it => not game.mischief.has(it)) is some(next) {
      <p class="idea">
        <Icon name={icons.lightbulb}/><span><b>"Some mischief to try. "</b>{next.goal}</span>
      </p>
    }
  </div>
}

pub view PinButton() {
  <button class="primary" on.click={game.pin(draft.move)}>
    <Icon name={icons.pin}/>"Pin it up"
  </button>
}

table advice(night: Int) -> Str {
  1    => "Somebody's kettle is singing opera, and nobody here talks face to face. Leave a note. Your neighbors will blame whoever it looks like, so be yourself, be one of them, or be someone who doesn't exist. The residents meet in seven nights."
  2    => "It has moved on to Bizet. Try mixing two people's habits: each neighbor has an eye for something different, so they needn't agree on who wrote it."
  3    => "Mozart, with all the high notes. The attic is empty, but a note that looks like nobody's has to have come from somewhere."
  4    => "Bizet again, but louder. Your neighbors remember every note under the name that they gave it, so one wrong guess can lead to another."
  5    => "Wagner. The windows are humming. People only read as far as their own landing, so pin a note higher to keep it from those below."
  6    => "Puccini: none shall sleep. At the meeting, everyone will vote against whoever they think has been taking the kettle's side."
  else => "Verdi, and an encore. This is your last note before the residents' meeting, and a confession counts three times over, whoever seems to have made it."
}

view Messages() {
  <div class="messages" role="radiogroup" aria-label="Message">
    for tone in Tone.all {
      <span class="tone">{tone.label}</span>
      for message in Message.all if message.tone == tone {
        <Choice
          group="message"
          label={message.label}
          is_chosen={draft.move.message == message}
          is_disabled={game.week.said.has(message)}
          on.choose={draft.choose_message(message)}
        >
          {message.label}
        </Choice>
      }
    }
  </div>
}

view Landings() {
  <div class="landings" role="radiogroup" aria-label="Where to pin it">
    <span class="tone">"Where"</span>
    for landing in Landing.all {
      readers = readers_of(landing)
      <Choice
        class="landing"
        group="landing"
        label="{landing.label}, {readers.size} readers"
        is_chosen={draft.move.landing == landing}
        on.choose={draft.choose_landing(landing)}
      >
        {landing.label}
        <span class="readers">
          for reader in readers { <Portrait person={:neighbor(reader)}/> }
        </span>
      </Choice>
    }
  </div>
}
