// The end: how the meeting voted, whose kettle it really is, and who wrote every note.
import ../art/faces { Portrait }
import ../art/house { SingingKettle }
import ../game
import ../rules/board { Pinned }
import ../rules/meeting {
  ballots, case_against, follows_you, fooled_by, spared_by, suspicion_from, verdict, vote,
  votes_for,
}
import ../rules/mischief { Mischief }
import ../rules/people { Person, Resident }
import ../rules/solution { Solution }
import ../rules/standing { terms }
import ./cast { character }
import ./hall { Hall }
import ./magnifier { NoteButton, inspect_guess }
import ./stamps { Stamps }
import ./phrases { capitalized_name, day, listed, name_of, short_day }

pub view Reveal(solution: Solution) {
  var author = Person.you
  live cast = ballots(game.week.board, game.deeds, solution.accusation)
  live guilty = verdict(@cast)

  <div class="reveal">
    <div class="brief">
      if @guilty is some(person) {
        <h2>"The meeting blames {name_of(person)}"</h2>
        <p class="outcome">
          "With {votes_for(@cast, person)} of the {@cast.size} votes. {sentence(person, solution.kettle.owner)}"
        </p>
      } else {
        <h2>"The vote is tied"</h2>
        <p class="outcome">"The meeting resolves to pursue the matter by note."</p>
      }
    </div>
    <div class="findings">
      <Truth solution={solution}/>
      <ul class="votes">
        for voter in Resident.all {
          <FinalVote voter={voter} accusation={solution.accusation}/>
        }
        <li>
          <Portrait person={:you}/><span>"You accused {accused_name(solution.accusation)}"</span>
        </li>
      </ul>
    </div>
    <h3>"Who really wrote what"</h3>
    <Hall purpose="Whose notes to show" chosen={@author} on.choose={@author = value}/>
    <Works solution={solution} author={@author}/>
    <div class="summary">
      <h3>"You managed {game.mischief.size} of the {Mischief.all.size} kinds of mischief"</h3>
      <Stamps earned={game.mischief}/>
      <button class="primary" on.click={game.start_over()}>"Play another week"</button>
    </div>
  </div>
}

fn accused_name(accusation: Person) -> Text {
  if accusation == :you { "yourself" } else { name_of(accusation) }
}

fn sentence(guilty: Person, owner: Resident) -> Text {
  match guilty {
    :you => "You are ordered to descale a kettle that you do not own."
    :tenant => "An eviction notice is slid under the attic door, and is taken remarkably well."
    :neighbor(resident) if resident == owner =>
      "For the first time in its history, the Association is right."
    :neighbor(_) => "It's a grave injustice, and is entered in the minutes."
  }
}

view Truth(solution: Solution) {
  (owner, tell) = (solution.kettle.owner, solution.kettle.tell)

  <div class="truth" data-person={owner.name}>
    <div class="culprit">
      <Portrait person={:neighbor(owner)} mood={:pleased}/>
      <svg viewBox="-26 -50 66 54" aria-hidden="true"><SingingKettle/></svg>
    </div>
    <h3>"The kettle is {owner.title}'s"</h3>
    <q>{character(owner).confession}</q>
    <p class="tell">
      if solution.accusation == :neighbor(owner) { "You were right. " }
      "The giveaway was the {tell.name}: {owner.style().describe(tell)}."
    </p>
  </div>
}

view FinalVote(voter: Resident, accusation: Person) {
  live is_following = follows_you(game.deeds, voter, accusation)
  live spared = spared_by(game.week.board, game.deeds, voter)

  <li>
    <Portrait person={:neighbor(voter)}/>
    if vote(game.week.board, game.deeds, voter, accusation) is some(accused) {
      <span>"{voter.title} accused {name_of(accused)}"</span>
      if @is_following {
        <p class="followed">"Followed your vote, as your friend."</p>
      } else {
        <Grounds voter={voter} accused={accused}/>
      }
    } else if @spared.is_empty() {
      <span>"{voter.title} suspected nobody else, and abstained"</span>
    } else {
      <span>"{voter.title} abstained"</span>
    }
    if not @is_following and not @spared.is_empty() {
      <p class="spared">"Spared {listed(@spared.map(it => name_of(it)))}, out of friendship."</p>
    }
  </li>
}

// No two pro-kettle notes begin with the same words, though two can share a night.
view Grounds(voter: Resident, accused: Person) {
  live with_author = terms(game.deeds, :neighbor(voter), accused)

  <div class="grounds">
    <p>
      "Pro-kettle notes held against {name_of(accused)}"
      if @with_author == :enemies { ", an enemy:" } else { ":" }
    </p>
    for pinned in case_against(game.week.board, voter, accused) {
      <button
        class="link"
        aria-label="{voter.title}'s evidence: {pinned.note.words.first}"
        on.click={inspect_guess(pinned.id, voter)}
      >
        "{short_day(pinned.note.night)}: “{pinned.note.words.first}”"
      </button>
      <small>"counted as {suspicion_from(pinned.note.stance, @with_author)}"</small>
    }
  </div>
}

view Works(solution: Solution, author: Person) {
  live notes = solution.written_by(author)
  live name = capitalized_name(author)

  <p class="credit" role="status">
    if @notes.is_empty() {
      "{@name} wrote nothing at all. The attic has been empty for years."
    } else {
      "{@name} wrote {@notes.size.with_noun("note", "notes")}, which drew {@notes.sum(it => fooled_by(it, author).size).with_noun("wrong guess", "wrong guesses")}."
    }
  </p>
  <div class="works">
    for pinned in @notes {
      <figure>
        <NoteButton pinned={pinned}/>
        <figcaption>{reception(pinned, author)}</figcaption>
      </figure>
    }
  </div>
}

fn reception(pinned: Pinned, author: Person) -> Text {
  if pinned.note.signature is not none { return "Signed" }
  others = pinned.readings.count(reading => :neighbor(reading.reader) != author)
  "{day(pinned.note.night)}: fooled {fooled_by(pinned, author).size} of {others}"
}
