// One front door in the picture of the building, with its occupant and whatever has been left
// there.
import ../art/faces { Bust, Mood, slug }
import ../art/gifts { Cake, Prank }
import ../rules/people { Person, Resident }

// A plate grows with its sign, but is never narrower than usual.
const usual_plate_width = 66
const plate_width_per_letter = 6

// The player's name for the tenant may be in letters of any width. So unless it's short, it's
// squeezed or stretched to be a little narrower than its plate.
const most_letters_unfitted = 6
const fitted_width_per_letter = 5

// The height that a pile of cakes may take. A plate that's wider than usual reaches over the pile.
const usual_headroom = 100.0
const headroom_under_wide_plate = 67.0

// It's drawn around the middle of its threshold. `side` is 1 if the stairs are to its right, or -1.
pub view Doorway(
  person: Person,
  sign: Str,
  side: Int,
  children: view(),
  cakes: [Resident],
  pranks: [Resident],
) {
  live has_wide_plate = plate_width(sign) > usual_plate_width
  live headroom = if @has_wide_plate { headroom_under_wide_plate } else { usual_headroom }

  <g class="doorway" data-person={slug(person)}>
    <path d="M-29 0v-86h58V0z" fill="#fbf5e6"/>
    <path d="M-25 0v-82h50V0z" fill="var(--tint)"/>
    children()
    <CakePile bakers={cakes} side={side} headroom={@headroom}/>
    <PrankPile pranksters={pranks} side={side}/>

    // The plate comes last, so that not even a falling cake covers it.
    <Plate sign={sign} is_tenants={person == :tenant}/>
  </g>
}

// The cakes are stacked beside the door, and closer together once they'd outgrow their headroom.
view CakePile(bakers: [Resident], side: Int, headroom: F64) {
  for index, baker in bakers key index {
    height = F64(index) * min(15.0, headroom / F64(bakers.size))
    <g transform="translate({side * (50 + index % 2 * 2)} {-height})">
      <g class="cake"><Cake baker={baker}/></g>
    </g>
  }
}

// The pranks line the threshold, and are closer together once they'd stray from the door.
view PrankPile(pranksters: [Resident], side: Int) {
  for index, prankster in pranksters key index {
    along = F64(index) * min(17.0, 62.0 / F64(pranksters.size))
    <g transform="translate({F64(side) * (24.0 - along)} {2 + index % 2 * 3})">
      <g class="prank"><Prank prankster={prankster}/></g>
    </g>
  }
}

fn plate_width(sign: Str) -> Int {
  max(usual_plate_width, sign.char_count() * plate_width_per_letter)
}

view Plate(sign: Str, is_tenants: Bool) {
  live width = plate_width(sign)
  live is_fitted = is_tenants and sign.char_count() > most_letters_unfitted

  <rect x={-@width / 2} y="-101" width={@width} height="14" rx="3" fill="#4a2c1c"/>
  <text
    y="-90.5"
    textLength={if @is_fitted { some(sign.char_count() * fitted_width_per_letter) } else { none }}
    lengthAdjust="spacingAndGlyphs"
  >
    {sign}
  </text>
}

pub view ShutDoor() {
  <path d="M-25 0v-82h50V0z" fill="#7c5136"/>
  <path d="M-17 -74h34v28h-34zM-17 -34h34v26h-34z" fill="#6a432b"/>
  <circle cx="19" cy="-40" r="2.6" fill="#f2c14e"/>
}

pub view Occupant(person: Person, mood: Mood) {
  <g class="occupant">
    <path
      d="M-8 -18v16h-4M8 -18v16h4"
      fill="none"
      stroke="#3d3440"
      stroke-width="7"
      stroke-linejoin="round"
    />
    <g transform="translate(-34 -83) scale(0.68)"><Bust person={person} mood={mood}/></g>
  </g>
}

// A thought bubble with the face of the person who's suspected.
pub view Thought(suspect: Person, side: Int) {
  <g class="thought" data-person={slug(suspect)}>
    <circle cx={side * 27} cy="-72" r="2.5"/>
    <circle cx={side * 37} cy="-82" r="4.5"/>
    <g transform="translate({side * 52} -110)">
      <circle r="22"/>
      <g clip-path="url(#thought-edge)">
        <rect x="-20" y="-20" width="40" height="40" fill="var(--tint)"/>
        <g transform="translate(-23 -22) scale(0.46)"><Bust person={suspect} mood={:calm}/></g>
      </g>
    </g>
  </g>
}
