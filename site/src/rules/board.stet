// Everything that the residents can see: the notes on the stairs, and what each reader made of
// them. True authors are kept elsewhere, so no guess can depend on one.
import ./guess { Guess, Memory }
import ./people { Landing, Person, Resident, readers_of }
import ./style { Style }

// What a note says, as two bare clauses. A style adds the rest.
pub data Words { first: Text, second: Text }

// Whether a note takes the kettle's side, and how.
pub type Stance = neutral | fond | confession

pub data Note {
  night: Int,
  landing: Landing,
  style: Style,
  words: Words,
  stance: Stance = :neutral,
  // Only the notes from before the kettle have a name on them.
  signature: Person? = none,
}

pub data Reading { key reader: Resident, guess: Guess }

// `id` is the note's place on the board. Nobody has to guess at a signed note, so it has no
// readings.
pub data Pinned { key id: Size, note: Note, readings: List<Reading> }

pub fn Pinned.guess_by(self, reader: Resident) -> Guess? {
  @readings.first_where(reading => reading.reader == reader)?.guess
}

// Whom the reader believes to be the author, or none if they never saw the note.
pub fn Pinned.blamed_by(self, reader: Resident) -> Person? {
  if not reader.passes(@note.landing) { return none }
  if @note.signature is some(name) { return name }
  @guess_by(reader)?.suspect
}

fn Pinned.memory_for(self, reader: Resident) -> Memory? {
  Memory { note: @id, style: @note.style, blamed: try @blamed_by(reader) }
}

pub fn memories(reader: Resident, notes: [Pinned]) -> List<Memory> {
  notes.filter_map(pinned => pinned.memory_for(reader))
}

fn readings(earlier: [Pinned], note: Note) -> List<Reading> {
  if note.signature is not none { return [] }
  readers_of(note.landing).map(reader => Reading {
    reader,
    guess: guess.guess(reader, memories(reader, earlier), note.style),
  })
}

pub type Board { pub readonly notes: List<Pinned> }
  claim every id, pinned in @notes { pinned.id == id }
  // Each guess is the one that follows from the note's looks and its reader's memories at the time.
  claim every id, pinned in @notes { pinned.readings == readings(@notes[..id], pinned.note) }

pub fn Board.new() -> Board { Board { notes: [] } }

pub fn Board.pin(edit self, note: Note) {
  claim @notes.size == old @notes.size + 1 and @notes[old @notes.size].note == note
  claim @notes[..old @notes.size] == old @notes

  @notes.push(Pinned { id: @notes.size, note, readings: readings(@notes, note) })
}

// Every guess has a resemblance to show: an earlier note, on a landing that the reader passes, with
// the score that the two notes really have. With two points or more, the suspect is the one whom
// they blame for that note, and otherwise it's the tenant.
pub proof fn evidence_is_real(board: Board, id: Size, reading: Reading) {
  require id < board.notes.size and board.notes[id].readings.has(reading)
  claim reading.reader.passes(board.notes[id].note.landing)
  claim if reading.guess.closest is some(best) {
    best.memory.note < id
      and reading.reader.passes(board.notes[best.memory.note].note.landing)
      and board.notes[best.memory.note].blamed_by(reading.reader) == best.memory.blamed
      and board.notes[best.memory.note].note.style == best.memory.style
      and best.score == guess.resemblance(
        reading.reader,
        board.notes[id].note.style,
        board.notes[best.memory.note].note.style,
      )
  }

  claim reading.guess.suspect == match reading.guess.closest {
    some(best) if best.score >= 2 => best.memory.blamed
    else => Person.tenant
  }
}

// No note that the reader had seen is a better match than the one that they point to, and no later
// one is as good.
pub proof fn evidence_is_best(board: Board, id: Size, reading: Reading, other: Size) {
  require other < id < board.notes.size and board.notes[id].readings.has(reading)
  require reading.reader.passes(board.notes[other].note.landing)

  spec score =
    guess.resemblance(reading.reader, board.notes[id].note.style, board.notes[other].note.style)
  claim reading.guess.closest is some(best) and best.score >= score
  claim reading.guess.closest is some(best) and (other <= best.memory.note or score < best.score)

  earlier = board.notes[..id]
  proof passers_remember(board, other, reading.reader)
  prove guess.are_oldest_first(memories(reading.reader, earlier))
}

// Everyone who passes a note forms a view of who wrote it.
pub proof fn passers_remember(board: Board, id: Size, reader: Resident) {
  require id < board.notes.size
  claim (board.notes[id].blamed_by(reader) is not none)
    == reader.passes(board.notes[id].note.landing)
}

// That view is the signature if there is one, and otherwise the reader's one guess.
pub proof fn passers_guess_once(board: Board, id: Size, reader: Resident) {
  require id < board.notes.size and reader.passes(board.notes[id].note.landing)

  spec pinned = board.notes[id]
  claim if pinned.note.signature is some(name) {
    pinned.blamed_by(reader) == name and pinned.readings.is_empty()
  } else {
    pinned.readings.count(reading => reading.reader == reader) == 1
  }

  claim every reading in pinned.readings {
    if reading.reader == reader {
      pinned.guess_by(reader) == reading.guess and pinned.blamed_by(reader) == reading.guess.suspect
    }
  }
}

// Whether a reader could tell two notes apart, other than by what they say.
spec fn look_alike(reader: Resident, a: Note, b: Note) -> Bool {
  if not reader.passes(a.landing) { return not reader.passes(b.landing) }
  reader.passes(b.landing) and a.style == b.style and a.signature == b.signature
}

// Nothing sways a reader but the styles and signatures that they've seen. Change the words or the
// night of any note, or anything about one that's upstairs or still to come, and they guess the
// same.
pub proof fn only_looks_count(a: Board, b: Board, id: Size, reader: Resident) {
  require id < a.notes.size and id < b.notes.size
  require every at in 0..=id { look_alike(reader, a.notes[at].note, b.notes[at].note) }
  claim a.notes[id].guess_by(reader) == b.notes[id].guess_by(reader)
  claim memories(reader, a.notes[..id + 1]) == memories(reader, b.notes[..id + 1])

  if id > 0 { only_looks_count(a, b, id - 1, reader) }
  prove memories(reader, a.notes[..id]) == memories(reader, b.notes[..id])
  guess_follows_memories(a, id, reader)
  guess_follows_memories(b, id, reader)
}

proof fn guess_follows_memories(board: Board, id: Size, reader: Resident) {
  require id < board.notes.size

  spec note = board.notes[id].note
  claim if note.signature is none and reader.passes(note.landing) {
    board.notes[id].guess_by(reader)
      == guess.guess(reader, memories(reader, board.notes[..id]), note.style)
  } else {
    board.notes[id].guess_by(reader) is none
  }
}
