// How the residents would vote, by the same functions that count the real vote.
import ../art/faces { Portrait }
import ../game
import ../rules/meeting { ballots, follows, verdict, vote, votes_for }
import ../rules/people { Person, Resident }
import ../rules/standing { terms }
import ./phrases { name_of }

pub view Forecast(accusation: Person?) {
  <section class="forecast" aria-label="Forecast">
    <h3>
      match accusation {
        none => "On the notes so far"
        some(:you) => "If you own up"
        some(person) => "If you accuse {name_of(person)}"
      }
    </h3>
    <ul>
      for voter in Resident.all { <Intention voter={voter} accusation={accusation}/> }
    </ul>
    <p class="prospect" role="status">
      if accusation is some(person) { {prospect(person)} }
    </p>
  </section>
}

view Intention(voter: Resident, accusation: Person?) {
  <li>
    <Portrait person={:neighbor(voter)}/>
    <div>
      <span>
        if vote(game.week.board, game.deeds, voter, accusation) is some(accused) {
          "{voter.title} would accuse "
          <b>{name_of(accused)}</b>
        } else {
          "{voter.title} would "
          <b>"abstain"</b>
        }
      </span>
      if terms(game.deeds, :neighbor(voter), :you) == :friends {
        <small>
          match accusation {
            none => "Your friend"
            some(person) if follows(game.deeds, voter, person) => "Your friend, following you"
            some(_) => "Your friend, but going by the notes"
          }
        </small>
      }
    </div>
  </li>
}

fn prospect(accusation: Person) -> Text {
  cast = ballots(game.week.board, game.deeds, accusation)
  guilty = verdict(cast) else return "The vote would be tied."
  "The meeting would blame {name_of(guilty)}, with {votes_for(cast, guilty)} of the {cast.size} votes."
}
