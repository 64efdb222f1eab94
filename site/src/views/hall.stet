// The meeting room: every note of the week on one board, and a seat for everyone below it.
import ../art/faces { Mood, Portrait, slug }
import ../art/sheet { SheetArt, label_of }
import ../game
import ../rules/people { Person, everyone }
import ./choice { Choice }
import ./magnifier { inspect }
import ./phrases { capitalized_name }

const width = 840
const height = 270

// Once the truth is out, a string runs from each note to its author's seat.
pub view Hall(purpose: Str, chosen: Person?, on.choose: Person) {
  live notes = game.week.board.notes

  <div class="hall">
    <svg
      viewBox="0 0 {width} {height}"
      role="group"
      aria-label="The noticeboard, crowded with {@notes.size} notes"
    >
      <rect
        x="4"
        y="4"
        width={width - 8}
        height="228"
        rx="4"
        fill="#c1905a"
        stroke="#7c5136"
        stroke-width="8"
      />
      for pinned in @notes {
        (x, y) = pin_position(pinned.id, @notes.size)
        <g
          class.faded={game.solution is some(solution) and solution.author_of(pinned.id) != chosen}
          transform="translate({x} {y}) rotate({pinned.id * 5 % 11 - 5}) scale(0.27) translate(-150 -14)"
          role="button"
          tabindex="0"
          aria-label={label_of(pinned.note)}
          data-note={pinned.id}
          on.click={inspect(pinned.id)}
          on.keydown.enter.prevent={inspect(pinned.id)}
          on.keydown.space.prevent={inspect(pinned.id)}
        >
          <SheetArt note={pinned.note}/>
          <circle cx="150" cy="14" r="13" fill="#c42b20"/>
        </g>
      }
      if game.solution is some(solution) {
        for pinned in @notes {
          author = solution.author_of(pinned.id)
          <path
            class="string"
            class.taut={author == chosen}
            data-author={slug(author)}
            pathLength="1"
            d={string_path(pin_position(pinned.id, @notes.size), author)}
          />
        }
      }
    </svg>

    // Where the seats need more than one row, the strings end at these faces instead.
    if game.solution is not none {
      <div class="string-ends" aria-hidden="true">
        for index, person in everyone key index { <Portrait person={person}/> }
      </div>
    }
    <div class="seats" role="radiogroup" aria-label={purpose}>
      for index, person in everyone key index {
        name = capitalized_name(person)
        <Choice
          class="seat"
          group="seat"
          label={name}
          is_chosen={chosen == person}
          on.choose={on.choose(person)}
        >
          <Portrait person={person} mood={if chosen == person { Mood.puzzled } else { Mood.calm }}/>
          <span>{name}</span>
        </Choice>
      }
    </div>
  </div>
}

// The notes fill three rows, and are closer together in a busier week.
fn pin_position(id: Int, count: Int) -> (Int, Int) {
  per_row = count.ceil_div(3)
  (12 + (id % per_row * 2 + 1) * (width - 24) / (per_row * 2), 16 + id / per_row * 68 + id * 7 % 6)
}

fn string_path(pin: (Int, Int), author: Person) -> Text {
  seat = everyone.find(author) else panic("everyone has a seat")
  seat_x = (seat * 2 + 1) * width / (everyone.size * 2)
  "M{pin.0} {pin.1}Q{(pin.0 + seat_x) / 2} {height - 50} {seat_x} {height}"
}
