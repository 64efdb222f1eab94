// The resemblance behind one reader's guess.
import ../art/faces { Portrait }
import ../art/sheet { Sheet }
import ../game
import ../rules/board { Pinned, memories }
import ../rules/guess { Likeness, closest, convincing, full_marks, points, weight }
import ../rules/people { Person, Resident, everyone }
import ../rules/style { Style, Trait }
import ./cast { character }
import ./phrases { capitalized_name, conclusion, name_of, title_of }
import ./pips { Pips }

pub view Evidence(pinned: Pinned, reader: Resident, on.follow: Size) {
  found = pinned.guess_by(reader) else return
  best = found.closest else return
  earlier = game.week.board.notes[best.memory.note]
  is_yours = game.week.origins[pinned.id] is :yours(_)

  <div class="evidence">
    <h3>{conclusion(reader, found.suspect, is_yours)}</h3>
    <p class="reason">{reason(reader, best, earlier)}</p>
    <figure class="this">
      <Sheet note={pinned.note}/>
      <figcaption>"This note"</figcaption>
    </figure>
    <Comparison reader={reader} style={pinned.note.style} remembered={best.memory.style}/>
    <figure class="that">
      <Sheet note={earlier.note}/>
      <figcaption>
        <button class="link" on.click={on.follow(earlier.id)}>{title_of(earlier.note)}</button>
      </figcaption>
    </figure>
    <LineUp pinned={pinned} reader={reader} suspect={found.suspect}/>
  </div>
}

fn reason(reader: Resident, best: Likeness, earlier: Pinned) -> Text {
  who = character(reader)
  score = "{best.score} of {full_marks}"
  if best.score < convincing {
    "The closest note {who.they} had seen scores only {score}. It takes {convincing} to accuse anyone, so this must be someone new, and only the attic is free."
  } else if earlier.note.signature is some(name) {
    "The closest note {who.they} had seen scores {score}, and was signed by {name_of(name)}."
  } else {
    "The closest note {who.they} had seen scores {score}, and {who.they} had put that one down to {name_for(reader, best.memory.blamed)}."
  }
}

fn name_for(reader: Resident, person: Person) -> Text {
  if person == :neighbor(reader) { "{character(reader).their} own hand" } else { name_of(person) }
}

view Comparison(reader: Resident, style: Style, remembered: Style) {
  <ul class="comparison">
    for feature in Trait.all {
      is_shared = style.shares(remembered, feature)
      <li class.scored={is_shared and feature != reader.blind_to}>
        <b>{feature.label}</b>
        if feature == reader.blind_to {
          <small>"never notices"</small>
        } else {
          <Pips
            score={points(reader, style, remembered, feature)}
            out_of={weight(reader, feature)}
          />
        }
        <span class="habit">
          if is_shared {
            "Both: {style.describe(feature)}"
          } else {
            "{style.describe(feature)} ≠ {remembered.describe(feature)}"
          }
        </span>
      </li>
    }
  </ul>
}

// The best score among the notes that the reader had put down to each person.
view LineUp(pinned: Pinned, reader: Resident, suspect: Person) {
  live seen = memories(reader, game.week.board.notes[..pinned.id])

  <div class="line-up">
    <p>"Everyone's best score. In a tie, the more recent note wins."</p>
    <ul>
      for index, person in everyone key index {
        best = closest(reader, @seen.filter(memory => memory.blamed == person), pinned.note.style)
        <li class.chosen={person == suspect}>
          <Portrait person={person}/>
          <span>{capitalized_name(person)}</span>
          if best is some(likeness) {
            <Pips score={likeness.score}/>
          } else {
            <small>"no notes yet"</small>
          }
        </li>
      }
    </ul>
  </div>
}
