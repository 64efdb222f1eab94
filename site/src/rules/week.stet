// One game: the board that the residents see, and beside it the record of who really wrote what.
import ./board { Board, Note, Pinned, Reading, Words, evidence_is_best }
import ./kettle { Kettle, Taunt }
import ./messages { Message, response }
import ./notices { notices }
import ./people { Landing, Person, Resident, readers_of }
import ./style { Style }

pub const nights = 7

pub data Move { message: Message, style: Style, landing: Landing }

pub fn Move.note(self, night: Int) -> Note {
  Note {
    night,
    landing: @landing,
    style: @style,
    words: @message.words(),
    sympathy: @message.sympathy,
  }
}

// An answer is in its writer's own style, except that they pick up the habit they never notice.
fn Move.answer(self, night: Int, writer: Resident, words: Words) -> Note {
  Note { night, landing: @landing, style: writer.style().borrowing(writer.blind_to, @style), words }
}

// How a note came to be written.
pub type Origin = notice(Person) | yours(Message) | answer(Resident) | taunt

pub type Refusal = week_is_over | already_said

pub type Week {
  pub readonly kettle: Kettle,
  pub readonly board: Board,
  pub readonly origins: List<Origin>,
  // The messages that the player has pinned up, one for each night so far.
  pub readonly said: List<Message>,
}
  claim @said.size <= nights
  // The week starts with a signed note that everyone passes, so no reader's memory is ever empty.
  claim @board.notes.size > 0
  claim @board.notes[0].note.landing == :lobby and @board.notes[0].note.signature is not none
  // Every note has exactly one origin, and the note is what that origin would have written.
  claim @origins.size == @board.notes.size
  claim every id, origin in @origins { is_work_of(@board.notes[id].note, origin, @kettle) }

spec fn is_work_of(note: Note, origin: Origin, kettle: Kettle) -> Bool {
  match origin {
    :notice(name) => note.signature == name and name != :tenant
    :yours(message) => note.signature is none and note.words == message.words()
    :answer(writer) => note.signature is none
      and writer.passes(note.landing)
      and (any message: Message { response(writer, message) == :answer(note.words) })
    :taunt => any taunt: Taunt { note == kettle.note(taunt) }
  }
}

pub fn Week.new(kettle: Kettle) -> Week {
  var board = Board()
  for at, note in notices {
    invariant board.notes.size == at
    invariant every id in 0..at { board.notes[id].note == notices[id] }

    board.pin(note)
  }

  origins = notices.map(note => Origin.notice(note.signature else panic("every notice is signed")))
  Week { kettle, board, origins, said: [] }
}

pub fn Week.is_over(self) -> Bool { @said.size == nights }

// Pins up the player's note. Its readers then answer, and on some nights the kettle's owner writes.
pub fn Week.play(edit self, move: Move) {
  spec first_new = old @origins.size
  claim fails == (old @said.size == nights or old @said.has(move.message))
  claim if fails { identical(self, old self) } else { @said == old @said + [move.message] }

  // The first new note is the player's, and none of the others is. Earlier notes keep their
  // authors.
  claim if succeeds {
    @origins.size > first_new
      and @origins[first_new] == :yours(move.message)
      and @board.notes[first_new].note == move.note(@said.size)
  }

  claim every id in first_new + 1..@origins.size { @origins[id] is :answer(_) | :taunt }
  claim @kettle == old @kettle and @origins[..first_new] == old @origins
  claim @board.notes[..first_new] == old @board.notes

  if @is_over() { fail Refusal.week_is_over }
  if @said.has(move.message) { fail Refusal.already_said }
  @said.push(move.message)
  night = @said.size
  @pin(move.note(night), :yours(move.message))

  for reader in readers_of(move.landing) {
    if response(reader, move.message) is :answer(words) {
      @pin(move.answer(night, reader, words), :answer(reader))
    }
  }

  if Taunt.all.first_where(it => it.night == night) is some(taunt) {
    @pin(@kettle.note(taunt), :taunt)
  }
}

fn Week.pin(edit self, note: Note, origin: Origin) {
  proved require is_work_of(note, origin, @kettle)

  @board.pin(note)
  @origins.push(origin)
}

pub fn Week.author_of(self, id: Size) -> Person {
  require id < @origins.size

  // The imaginary tenant never wrote a thing, and a signature is never false.
  claim result != :tenant
  claim if @board.notes[id].note.signature is some(name) { result == name }
  claim if @origins[id] is :yours(_) { result == :you }
  claim if @origins[id] is :answer(writer) { result == :neighbor(writer) }
  claim if @origins[id] == :taunt { result == :neighbor(@kettle.owner) }

  match @origins[id] {
    :notice(name) => name
    :yours(_) => :you
    :answer(writer) => :neighbor(writer)
    :taunt => :neighbor(@kettle.owner)
  }
}

// The final reveal lays each author's notes beside them.
pub fn Week.written_by(self, author: Person) -> List<Pinned> {
  claim every pinned in @board.notes { result.has(pinned) == (@author_of(pinned.id) == author) }
  claim every pinned in result { @board.notes.has(pinned) }

  @board.notes.filter(pinned => @author_of(pinned.id) == author)
}

pub proof fn every_guess_has_evidence(week: Week, id: Size, reading: Reading) {
  require id < week.board.notes.size and week.board.notes[id].readings.has(reading)
  claim reading.guess.closest is not none

  proof evidence_is_best(week.board, id, reading, 0)
}
