// The seven faces in a ring, with a line between each pair of friends or enemies.
import ../art/faces { Bust, slug }
import ../game
import ../rules/people { Person, everyone }
import ../rules/standing { Terms, pairs, terms }
import ./phrases { capitalized_name, names_of }

// Everyone is roughly where they live, with the odd-numbered flats on the left.
table spot(person: Person) -> (Int, Int) {
  :tenant             => (160, 28)
  :neighbor(:rao)     => (62, 74)
  :neighbor(:valeska) => (258, 74)
  :you                => (34, 172)
  :neighbor(:dex)     => (286, 172)
  :neighbor(:grimsby) => (106, 252)
  :neighbor(:pym)     => (214, 252)
}

pub view SocialCircle() {
  live joined = pairs.filter(pair => terms(game.deeds, pair.one, pair.other) != :neutral)
  live description: Text = if @joined.is_empty() {
    "Nobody has a friend or an enemy."
  } else {
    @joined
      .map(pair => "{names_of(pair)} are {terms(game.deeds, pair.one, pair.other).name}.")
      .join(" ")
  }

  <figure class="circle">
    // The tenant's name can be long, so it's above the drawing, where it can wrap.
    <p class="name">{capitalized_name(:tenant)}</p>
    <svg class="ring" viewBox="0 0 320 300" role="img" aria-label={@description}>
      <clipPath id="face-edge"><circle r="26"/></clipPath>
      for index, pair in @joined key index {
        <Tie
          from={spot(pair.one)}
          to={spot(pair.other)}
          kind={terms(game.deeds, pair.one, pair.other)}
        />
      }
      for index, person in everyone key index { <Face person={person}/> }
    </svg>
    <figcaption>
      <Key kind={:friends} meaning="Friends: +2 or more"/>
      <Key kind={:enemies} meaning="Enemies: −2 or less"/>
    </figcaption>
  </figure>
}

view Tie(from: (Int, Int), to: (Int, Int), kind: Terms) {
  <path
    class="tie"
    data-terms={kind.name}
    d="M{from.0} {from.1}L{to.0} {to.1}"
    stroke-dasharray={if kind == :enemies { some("8 5") } else { none }}
  />
}

view Face(person: Person) {
  (x, y) = spot(person)

  // A name goes on the outside of the ring, clear of the lines.
  name_y = if y < 100 { -33 } else { 42 }

  <g data-person={slug(person)} transform="translate({x} {y})">
    <g clip-path="url(#face-edge)">
      <circle r="26" fill="var(--tint)"/>
      <g transform="scale(0.62) translate(-50 -46)"><Bust person={person} mood={:calm}/></g>
    </g>
    match person {
      :you => <text class="name" y={name_y}>"You"</text>
      :neighbor(resident) => <text class="name" y={name_y}>{resident.short}</text>
      :tenant => {}
    }
  </g>
}

view Key(kind: Terms, meaning: Str) {
  <span>
    <svg viewBox="0 0 34 8" aria-hidden="true"><Tie from={(0, 4)} to={(34, 4)} kind={kind}/></svg>
    {meaning}
  </span>
}
