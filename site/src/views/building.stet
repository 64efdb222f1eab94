// The building, cut open to show the stairs, the notes on each landing, and every doorstep.
import ../art/faces { Mood, mood_for }
import ../art/house { House, Quaver, SingingKettle, attic_floor, floor_of }
import ../art/paper { Stationery }
import ../draft
import ../game
import ../rules/deeds { Deed, left_at }
import ../rules/people { Landing, Person, Resident }
import ../rules/tenant { believers }
import ./doorway { Doorway, Occupant, ShutDoor, Thought }
import ./phrases { name_on_bell }

pub view Building() {
  <svg
    class="building"
    viewBox="0 0 360 690"
    role="img"
    aria-label="The stairwell, with {game.week.board.notes.size} notes on its walls"
  >
    <clipPath id="thought-edge"><circle r="19"/></clipPath>
    <Sky/>
    <House/>
    for landing in Landing.all { <Corkboard landing={landing}/> }
    <Attic/>
    <Flat person={:you} name="You" number={3} landing={:middle}>
      <Occupant person={:you} mood={:calm}/>
    </Flat>
    for resident in Resident.all { <ResidentsFlat resident={resident}/> }
  </svg>
}

view Sky() {
  if game.stage == :morning {
    <circle cx="312" cy="46" r="24" fill="#ffd763"/>
    <path
      d="M170 52h70M190 38h30M120 24h36"
      stroke="#fff"
      stroke-width="16"
      stroke-linecap="round"
      opacity="0.8"
    />
  } else {
    <path d="M322 14a24 24 0 1 0 20 36a22 22 0 0 1-20-36" fill="#f7e8b5"/>
    <path
      d="M14 30h0M268 16h0M28 78h0M346 92h0M282 62h0M200 10h0"
      stroke="#f7e8b5"
      stroke-width="2.5"
      stroke-linecap="round"
    />
  }
  if game.stage == :night {
    <g transform="translate(77 54)"><g class="kettle"><SingingKettle/></g></g>
    for beat in 0..4 {
      <g transform="translate({132 + beat * 34} {34 + beat % 2 * 20})">
        <g class="quaver" style.animation-delay="{beat * -450}ms"><Quaver/></g>
      </g>
    }
  }
}

// When a board is full, new notes go on top of the old ones.
view Corkboard(landing: Landing) {
  live notes = game.week.board.notes.filter(pinned => pinned.note.landing == landing)

  <g
    class="corkboard"
    data-landing={landing.name}
    transform="translate(128 {floor_of(landing) - 133})"
  >
    <rect
      class.aimed-at={game.stage == :night and draft.move.landing == landing}
      width="104"
      height="62"
      rx="2"
      fill="#c1905a"
      stroke="#5d3a2b"
      stroke-width="3"
    />
    for index, pinned in @notes {
      layer = index / 15
      x = 4 + index % 5 * 19 + layer * 5
      y = 4 + index % 15 / 5 * 18 + layer * 6
      <g class="slip" transform="translate({x} {y}) rotate({index * 7 % 13 - 6}) scale(0.06)">
        <Stationery paper={pinned.note.style.paper}/>
        <path d="M50 90h190M50 140h200M50 190h120" stroke="#4a4660" stroke-width="14"/>
      </g>
    }
  </g>
}

// Odd-numbered flats are to the left of the stairs.
fn side_of(flat: Int) -> Int {
  if flat % 2 == 1 { 1 } else { -1 }
}

view Flat(person: Person, name: Str, number: Int, landing: Landing, children: view()) {
  <g transform="translate({180 - side_of(number) * 124} {floor_of(landing)})">
    <Doorstep person={person} sign="{number} · {name}" side={side_of(number)}>children()</Doorstep>
  </g>
}

view Doorstep(person: Person, sign: Str, side: Int, children: view()) {
  <Doorway
    person={person}
    sign={sign}
    side={side}
    cakes={left_at(game.deeds, person, :cake)}
    pranks={left_at(game.deeds, person, :prank)}
  >
    children()
  </Doorway>
}

// A resident's door stays shut if the note of the moment is on a landing that they never pass.
view ResidentsFlat(resident: Resident) {
  live person = Person.neighbor(resident)
  live deed = latest_deed(resident)
  live is_out = match game.stage {
    :night => resident.passes(draft.move.landing)
    :morning => @deed is not none
    else => true
  }

  <Flat person={@person} name={resident.short} number={resident.flat} landing={resident.home}>
    if @is_out {
      <Occupant
        person={@person}
        mood={@deed.map(it => mood_for(it.response.reaction())) else Mood.calm}
      />
    } else {
      <ShutDoor/>
    }
  </Flat>
  if @deed is some(done) {
    side = side_of(resident.flat)
    <g
      data-thinker={resident.name}
      transform="translate({180 - side * 124} {floor_of(resident.home)})"
    >
      <Thought suspect={done.suspect} side={side}/>
    </g>
  }
}

fn latest_deed(resident: Resident) -> Deed? {
  if game.stage != :morning { return none }
  game.deeds.first_where(
    deed => deed.doer == resident and game.week.board.notes[deed.note].note.night == game.night
  )
}

// The tenant grows more solid with each believer.
view Attic() {
  live belief = believers(game.week.board).size
  live notice: Text = if @belief == 0 { "To let" } else { "Occupied?" }

  <g transform="translate(150 {attic_floor})">
    <Doorstep person={:tenant} sign={name_on_bell() else @notice} side={1}>
      if @belief == 0 {
        <ShutDoor/>
      } else {
        <g class="apparition" opacity={F64(@belief) / F64(Resident.all.size)}>
          <Occupant person={:tenant} mood={:calm}/>
        </g>
      }
    </Doorstep>
  </g>
}
