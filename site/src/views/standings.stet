// Standings, each of which opens to the cakes and pranks behind it.
import ../art/faces { Portrait }
import ../art/gifts { GiftIcon }
import ../game
import ../rules/deeds { Deed }
import ../rules/people { Person, everyone }
import ../rules/standing { goodwill, left_between, standing, terms }
import ./cast { character }
import ./magnifier { inspect_guess }
import ./phrases { capitalized_name, door_of, name_of, short_day }

// A pair whose cakes and pranks cancel out is listed too.
pub view Standings(person: Person) {
  live others = everyone.filter(other => not left_between(game.deeds, person, other).is_empty())

  if @others.is_empty() { return }
  <div class="standings" role="group" aria-label="Standings with {name_of(person)}">
    // A row's key is its person, and not their name, so it stays open while the tenant is renamed.
    for other in @others key other {
      relation = terms(game.deeds, person, other)
      <Standing one={person} other={other}>
        <Portrait person={other}/>
        <span>
          {capitalized_name(other)}
          if relation != :neutral { <i>", {relation.name}"</i> }
        </span>
      </Standing>
    }
  </div>
}

// The children say whose standing it is.
pub view Standing(one: Person, other: Person, children: view()) {
  <details class="standing" data-terms={terms(game.deeds, one, other).name}>
    <summary>children()" "<b>{with_sign(standing(game.deeds, one, other))}</b></summary>
    <ul>
      for index, deed in left_between(game.deeds, one, other) key index {
        <li>
          <GiftIcon doer={deed.doer} reaction={deed.response.reaction()}/>
          <button class="link" on.click={inspect_guess(deed.note, deed.doer)}>
            {account(deed)}
          </button>
          " "
          <b>{with_sign(goodwill(deed))}</b>
        </li>
      }
    </ul>
  </details>
}

// A deed is done on the morning after its note.
fn account(deed: Deed) -> Text {
  morning = short_day(game.week.board.notes[deed.note].note.night + 1)
  who = character(deed.doer)
  thing = if deed.response is :cake(_) { who.cake } else { who.prank }
  "{morning} morning: {deed.doer.title} left {thing} at {door_of(deed.suspect)}"
}

fn with_sign(score: Int) -> Text {
  if score > 0 { "+{score}" } else if score < 0 { "−{-score}" } else { "0" }
}
