// The writing desk, where each night's note is composed.
import icons { Icon }
import ../art/faces { Portrait }
import ../art/sheet { Sheet }
import ../draft
import ../game
import ../rules/messages { Message, Tone }
import ../rules/mischief { Mischief }
import ../rules/people { Landing, readers_of }
import ./aria { ListenButton }
import ./choice { Choice }
import ./forecast { NoteForecast }
import ./habits { Habits }
import ./phrases { day }

// This isn't in the desk's view, so that it outlasts a look at Neighbors.
var is_thinking = false

task fold_for_each_night {
  restart on game.week

  @is_thinking = false
}

// This isn't a form, since Enter on any tile would submit one.
pub view Desk() {
  <div class="desk">
    <div class="brief">
      <div class="row">
        <h2>"{day(game.night)} night, 3 a.m."</h2><ListenButton night={game.night}/>
      </div>
      <p>{advice(game.night)}</p>
      <p class="politics">{politics(game.night)}</p>
    </div>
    <div class="preview"><Sheet note={draft.move.note(game.night)}/></div>
    <Messages/>
    <div class="style"><Habits/></div>
    <div class="send">
      <Landings/>
      <div class="decide"><PinButton/><ThinkButton/></div>
    </div>
    if @is_thinking {
      <div class="thoughts" id="thoughts"><NoteForecast move={draft.move}/></div>
    }
    if Mischief.all.first_where(it => not game.mischief.has(it)) is some(next) {
      <p class="idea">
        <Icon name={icons.lightbulb}/><span><b>"Some mischief to try. "</b>{next.goal}</span>
      </p>
    }
  </div>
}

pub view PinButton() {
  <button class="primary" on.click={game.pin(draft.move)}>
    <Icon name={icons.pin}/>"Pin it up"
  </button>
}

view ThinkButton() {
  // The game and the desk are both kept in storage, so this can't change either.
  claim never uses Storage

  fn fold_or_unfold() {
    @is_thinking = not @is_thinking
    if not @is_thinking { return }

    // The lines are brought into sight, but not so far that the button leaves it.
    Window.scroll_into_view("thoughts")
    Window.scroll_into_view("think")
  }

  <button id="think" aria-expanded={@is_thinking} on.click={fold_or_unfold()}>
    "Think it over"<Icon name={if @is_thinking { icons.chevron_up } else { icons.chevron_down }}/>
  </button>
}

table advice(night: Int) -> Str {
  1    => "Somebody's kettle is singing opera, and nobody here talks face to face. Leave a note. Your neighbors will blame whoever it looks like, so be yourself, be one of them, or be someone who doesn't exist. The residents meet in seven nights."
  2    => "It has moved on to Bizet. Try mixing two people's habits: each neighbor has an eye for something different, so they needn't agree on who wrote it."
  3    => "Mozart, with all the high notes. The attic is empty, but a note that looks like nobody's has to have come from somewhere."
  4    => "Bizet again, but louder. Your neighbors remember every note under the name that they gave it, so one wrong guess can lead to another."
  5    => "Wagner. The windows are humming. People only read as far as their own landing, so pin a note higher to keep it from those below."
  6    => "Puccini: none shall sleep. At the meeting, each neighbor has one vote, and so do you. The most votes convict, and a tie convicts nobody."
  else => "Verdi, and an encore. This is your last note before the residents' meeting, and the morning's cakes and pranks will come in time to count."
}

table politics(night: Int) -> Str {
  1    => "Cakes and pranks add up. Two more cakes than pranks make a pair friends, and two more pranks than cakes make them enemies."
  2    => "A friend of yours will vote as you do at the meeting, unless you accuse them or one of their friends, yourself included. To get cake, write like yourself."
  3    => "Pranks can end a friendship, but enemies never make up. Nobody leaves cake for an enemy: they eat it."
  4    => "A neighbor who isn't following you will vote by the pro-kettle notes. Each counts as one against whoever they blame for it, as two against an enemy, and for nothing against a friend."
  5    => "By the notes, a neighbor accuses whoever else has the most against them, and the latest note settles a tie. Neighbors says whom each would accuse so far."
  6    => "Being an enemy isn't enough without a pro-kettle note, so you may have to forge one. With nothing against anyone else, a neighbor abstains."
  else => "A confession counts as three with the enemies of whoever seems to have made it. With their friends it counts for nothing, and with anyone else as one."
}

view Messages() {
  <div class="messages" role="radiogroup" aria-label="Message">
    for tone in Tone.all {
      <span class="tone">{tone.label}</span>
      for message in Message.all if message.tone == tone {
        <Choice
          group="message"
          label={message.label}
          is_chosen={draft.move.message == message}
          is_disabled={game.week.said.has(message)}
          on.choose={draft.choose_message(message)}
        >
          {message.label}
        </Choice>
      }
    }
  </div>
}

view Landings() {
  <div class="landings" role="radiogroup" aria-label="Where to pin it">
    <span class="tone">"Where"</span>
    for landing in Landing.all {
      readers = readers_of(landing)
      <Choice
        class="landing"
        group="landing"
        label="{landing.label}, {readers.size} readers"
        is_chosen={draft.move.landing == landing}
        on.choose={draft.choose_landing(landing)}
      >
        {landing.label}
        <span class="readers">
          for reader in readers { <Portrait person={:neighbor(reader)}/> }
        </span>
      </Choice>
    }
  </div>
}
