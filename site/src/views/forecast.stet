// How the residents would vote, by the same functions that count the real vote.
import ../art/faces { Portrait }
import ../game
import ../rules/kettle { Clue }
import ../rules/meeting { ballots, follows_you, verdict, vote, votes_for }
import ../rules/outlook { Outlook, outlook }
import ../rules/people { Person, Resident }
import ../rules/standing { terms }
import ../rules/week { Move }
import ./phrases { name_of }

pub view Forecast(accusation: Person?) {
  <section class="forecast" aria-label="Forecast">
    <h3>
      match accusation {
        none => "On the notes so far"
        some(:you) => "If you own up"
        some(person) => "If you accuse {name_of(person)}"
      }
    </h3>
    <ul>
      for voter in Resident.all { <Intention voter={voter} accusation={accusation}/> }
    </ul>
    <p class="prospect" role="status">
      if accusation is some(person) { {prospect(person)} }
    </p>
  </section>
}

view Intention(voter: Resident, accusation: Person?) {
  <VoteRow voter={voter} accused={vote(game.week.board, game.deeds, voter, accusation)}>
    if terms(game.deeds, :neighbor(voter), :you) == :friends {
      <small>
        match accusation {
          none => "Your friend"
          some(person) if follows_you(game.deeds, voter, person) => "Your friend, following you"
          some(_) => "Your friend, but going by the notes"
        }
      </small>
    }
  </VoteRow>
}

fn prospect(accusation: Person) -> Text {
  cast = ballots(game.week.board, game.deeds, accusation)
  guilty = verdict(cast) else return "The vote would be tied."
  "The meeting would blame {name_of(guilty)}, with {votes_for(cast, guilty)} of the {cast.size} votes."
}

// The votes as they'd be with tonight's note on the board.
pub view NoteForecast(move: Move) {
  <section class="forecast" aria-label="If you pin this note">
    <h3>"By the notes, if you pin this one"</h3>
    <ul>
      for voter in Resident.all {
        <Swing voter={voter} line={outlook(game.week.board, game.deeds, move, game.night, voter)}/>
      }
    </ul>
    if Clue.all.any(clue => clue.night == game.night) {
      <p class="caveat">
        "The kettle's owner will write tonight too. That note isn't counted here, and usually turns some of these votes."
      </p>
    }
  </section>
}

view Swing(voter: Resident, line: Outlook) {
  <VoteRow voter={voter} accused={line.accused} instead_of={former_vote(line)}>
    match line.friendship {
      :friend => <small>"Would be your friend"</small>
      :lost_friend => <small class="lost">"Would stop being your friend"</small>
      :no_friend => {}
    }
  </VoteRow>
}

// This is none for a vote that the note wouldn't turn.
fn former_vote(line: Outlook) -> Text? {
  if line.accused == line.accused_now { return none }
  person = line.accused_now else return "abstaining"
  if line.accused is none { "accusing {name_of(person)}" } else { name_of(person) }
}

// One resident's row in either forecast. The children go under their vote.
view VoteRow(voter: Resident, accused: Person?, children: view(), instead_of: Text? = none) {
  <li>
    <Portrait person={:neighbor(voter)}/>
    <div>
      <span>
        if accused is some(person) {
          "{voter.title} would accuse "
          <b>{name_of(person)}</b>
        } else {
          "{voter.title} would "
          <b>"abstain"</b>
        }
        if instead_of is some(former) { ", " <em>"instead of {former}"</em> }
      </span>
      children()
    </div>
  </li>
}
