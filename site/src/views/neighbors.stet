// What the player knows about each neighbor, including the one who doesn't exist.
import ../art/faces { Portrait }
import ../art/gifts { GiftIcon }
import ../game
import ../rules/deeds { left_at }
import ../rules/guess { convincing, full_marks }
import ../rules/messages { Reaction, Tone, temper }
import ../rules/people { Person, Resident }
import ../rules/tenant { believers, rumors }
import ./cast { character }
import ./circle { SocialCircle }
import ./forecast { Forecast }
import ./phrases { capitalized_name, listed }
import ./standings { Standings }

pub view Neighbors() {
  <div class="alliances">
    <div class="brief">
      <h2>"Friends and enemies"</h2>
      <p>
        "A pair's standing is the cakes that either has left at the other's door, less the pranks. Open one on the cards below to see what's behind it."
      </p>
    </div>
    <SocialCircle/>
    if game.stage != :reveal { <Forecast accusation={none}/> }
  </div>
  <div class="brief">
    <h2>"The neighbors"</h2>
    <p>
      "Each scores a new note out of {full_marks} against every note they've seen: a point for each habit in common, two for the one they have an eye for, and none for the one they never notice. The closest note's supposed author gets the blame. If nothing scores {convincing}, the attic does."
    </p>
  </div>
  <ul class="dossiers">
    for resident in Resident.all { <Dossier resident={resident}/> }
    <TenantsDossier/>
    <YourDossier/>
  </ul>
}

view Dossier(resident: Resident) {
  <li class="dossier" data-person={resident.name}>
    <header>
      <Portrait person={:neighbor(resident)}/>
      <h3>
        {resident.title}<small>"Flat {resident.flat}, {resident.home.label.lower_ascii()}"</small>
      </h3>
    </header>
    <p class="sketch">{character(resident).sketch}</p>
    <p class="eye">
      "Has an eye for "
      <b>{resident.keen_on.name}</b>
      ". Never notices "
      <b>{resident.blind_to.name}</b>
      "."
    </p>
    <ul class="temper">
      for tone in Tone.all {
        <li>
          <GiftIcon doer={resident} reaction={temper(resident, tone)}/>
          "{tone.label}: {verb(temper(resident, tone))}"
        </li>
      }
    </ul>
    <Standings person={:neighbor(resident)}/>
    <p class="doorstep">{doorstep(:neighbor(resident))}</p>
  </li>
}

table verb(reaction: Reaction) -> Str {
  :answer => "answers"
  :prank  => "retaliates"
  :cake   => "bakes"
}

fn doorstep(person: Person) -> Text {
  cakes = left_at(game.deeds, person, :cake).size
  pranks = left_at(game.deeds, person, :prank).size
  if cakes + pranks == 0 { return "Nothing on the doorstep." }
  "On the doorstep: {cakes.with_noun("cake", "cakes")} and {pranks.with_noun("prank", "pranks")}."
}

view TenantsDossier() {
  live faithful = believers(game.week.board).map(it => Text(it.title))

  <li class="dossier" data-person="tenant">
    <header>
      <Portrait person={:tenant}/>
      <h3>{capitalized_name(:tenant)}<small>"Does not exist"</small></h3>
    </header>
    <label>
      "Name on the doorbell"
      <input
        maxlength="22"
        placeholder="Captain Nobody"
        value={game.tenant_name}
        on.input={game.name_tenant(value)}
      />
    </label>
    <p class="believers">
      if @faithful.is_empty() {
        "Nobody believes in them yet. Write a note that looks like no one else's."
      } else {
        "Believed in by {listed(@faithful)}."
      }
    </p>
    <ul class="sketch rumors" aria-label="Rumors">
      for rumor in rumors(game.week.board) { <li>{rumor}</li> }
    </ul>
    <Standings person={:tenant}/>
    <p class="doorstep">{doorstep(:tenant)}</p>
  </li>
}

view YourDossier() {
  <li class="dossier" data-person="you">
    <header><Portrait person={:you}/><h3>"You"</h3></header>
    <Standings person={:you}/>
    <p class="doorstep">"You're in Flat 3. {doorstep(:you)}"</p>
  </li>
}
