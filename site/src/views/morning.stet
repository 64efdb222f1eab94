// The morning after: who read the night's note, whom they blamed, and what they did about it.
import icons { Icon }
import ../art/faces { Portrait, mood_for }
import ../art/gifts { GiftIcon }
import ../game
import ../rules/board { Pinned }
import ../rules/deeds { Deed, deeds_before, deeds_over }
import ../rules/people { Landing, Resident }
import ../rules/standing { Terms, changed_pairs, terms }
import ./cast { character }
import ./magnifier { NoteButton, inspect_guess }
import ./stamps { Stamps }
import ./phrases { conclusion, day, door_of, listed, names_of }
import ./pips { Pips }
import ./standings { Standing }

pub view Morning() {
  // The player's note is always the night's first.
  live notes = game.week.latest_notes()

  yours = @notes.first() else return

  <div class="morning">
    <header>
      <div class="brief">
        <h2>"{day(game.night + 1)} morning"</h2>
        <p>{who_read(yours.note.landing)}</p>
      </div>
      <button class="primary" on.click={game.end_morning()}>
        if game.week.is_over() { "Go to the meeting" } else { "Wait for nightfall" }
        <Icon name={icons.arrow_right}/>
      </button>
    </header>
    <div class="yours"><NoteButton pinned={yours}/><Stamps earned={game.new_mischief}/></div>
    <ul class="reactions">
      for index, deed in deeds_over(game.week, yours) key deed.doer {
        <DeedRow pinned={yours} deed={deed} order={index}/>
      }
    </ul>
    <Gossip yours={yours}/>
    if @notes.size > 1 { <NewNotes notes={@notes[1..]}/> }
  </div>
}

fn who_read(landing: Landing) -> Text {
  missed = Resident.all.filter(it => not it.passes(landing)).map(it => Text(it.title))
  if missed.is_empty() {
    return "Your note was {landing.place}, where everyone read it."
  }

  "Your note was {landing.place}, so {listed(missed)} never saw it."
}

view DeedRow(pinned: Pinned, deed: Deed, order: Int) {
  <li class="reaction" style.animation-delay="{order * 220}ms">
    <Portrait person={:neighbor(deed.doer)} mood={mood_for(deed.response.reaction())}/>
    <div class="account">
      <strong>{conclusion(deed.doer, deed.suspect, true)}</strong>
      <span class="deed">{describe(deed)}</span>
      if deed.is_eaten {
        <q>{character(deed.doer).mouthful}</q>
      } else if deed.response is :cake(remark) | :prank(remark) {
        <q>{remark}</q>
      }
    </div>
    <span class="delivery">
      <GiftIcon doer={deed.doer} reaction={deed.response.reaction()} is_eaten={deed.is_eaten}/>
      <Portrait person={deed.suspect}/>
    </span>
    <button
      class="why"
      aria-label="Why does {deed.doer.title} think so?"
      on.click={inspect_guess(pinned.id, deed.doer)}
    >
      <Pips score={pinned.guess_by(deed.doer)?.closest?.score else 0}/>
      "Why?"
    </button>
  </li>
}

fn describe(deed: Deed) -> Text {
  who = character(deed.doer)
  door = if deed.suspect == :neighbor(deed.doer) {
    "{who.their} own door"
  } else {
    door_of(deed.suspect)
  }

  match deed.response {
    :cake(_) if deed.is_eaten => "Eats {who.cake} rather than leave it for an enemy."
    :cake(_) => "Leaves {who.cake} at {door}."
    :prank(_) => "Retaliates with {who.prank} at {door}."
    :answer(_) => "Pins up an answer."
  }
}

view Gossip(yours: Pinned) {
  live changed = changed_pairs(deeds_before(game.week, yours.id), game.deeds)

  if @changed.is_empty() { return }
  <section class="gossip" aria-label="Friends and enemies">
    for index, pair in @changed key index {
      <Standing one={pair.one} other={pair.other}>
        <Portrait person={pair.one}/>
        <Portrait person={pair.other}/>
        <strong>"{names_of(pair)} {news(terms(game.deeds, pair.one, pair.other))}"</strong>
      </Standing>
    }
  </section>
}

// Enemies never make up, so a pair who are newly neutral were friends.
table news(now: Terms) -> Str {
  :friends => "are now friends"
  :neutral => "are no longer friends"
  :enemies => "are now enemies"
}

view NewNotes(notes: [Pinned]) {
  <section class="new-notes" aria-label="New on the stairs">
    for pinned in notes {
      <figure>
        <NoteButton pinned={pinned}/>
        if game.week.origins[pinned.id] is :answer(writer) {
          <figcaption>"{writer.title}'s answer"</figcaption>
        } else {
          <figcaption class="clue">"From the kettle's owner, in disguise"</figcaption>
        }
      </figure>
    }
  </section>
}
