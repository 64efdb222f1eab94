// One game: the board that the residents see, and beside it the record of who really wrote what.
import ./board { Board, Note, Pinned, Reading, Words, evidence_is_best }
import ./kettle { Clue, Kettle, tell_gives_owner_away }
import ./messages { Message, response, temper }
import ./notices { notices }
import ./people { Landing, Person, Resident, readers_of, your_style }
import ./style { Style, Trait }

pub const nights = 7

pub data Move { message: Message, style: Style, landing: Landing }

pub fn Move.note(self, night: Int) -> Note {
  Note { night, landing: @landing, style: @style, words: @message.words(), stance: @message.stance }
}

// An answer is in its writer's own style, except that they pick up the habit they never notice.
fn Move.answer(self, night: Int, writer: Resident, words: Words) -> Note {
  Note { night, landing: @landing, style: writer.style().borrowing(writer.blind_to, @style), words }
}

// How a note came to be written.
pub type Origin = notice(Person) | yours(Message) | answer(Resident) | clue

pub type Refusal = week_is_over | already_said

pub type Week {
  // This is the secret, so the page can't read it. See solution.stet.
  internal readonly kettle: Kettle,
  pub readonly board: Board,
  pub readonly origins: List<Origin>,
  // The messages that the player has pinned up, one for each night so far.
  pub readonly said: List<Message>,
}
  claim @said.size <= nights
  // The week starts with a signed note that everyone passes, so no reader's memory is ever empty.
  claim @board.notes.size > 0
  claim @board.notes[0].note.landing == :lobby and @board.notes[0].note.signature is not none
  claim @board.notes.size >= notices.size
  claim every id, notice in notices { @board.notes[id].note == notice }
  // Every note has exactly one origin, and the note is what that origin would have written.
  claim @origins.size == @board.notes.size
  claim every id, origin in @origins { is_work_of(@board.notes[id].note, origin, @kettle) }
  claim every pinned in @board.notes { pinned.note.night <= @said.size }
  // The clues go up in turn, on nights 2, 4 and 6, and none is ever left out.
  claim clues_among(@board.notes, @origins)
    == Clue.all[..@said.size / 2].map(clue => @kettle.note(clue))
  claim every method { @keeps(old self) }

spec fn clues_among(notes: [Pinned], origins: [Origin]) -> [Note] {
  notes.filter(pinned => origins.get(pinned.id) == :clue).map(pinned => pinned.note)
}

// Every note of an earlier week is still there, with its guesses and its author.
pub spec fn Week.keeps(self, earlier: Week) -> Bool {
  @kettle == earlier.kettle
    and @board.notes.size >= earlier.board.notes.size
    and @board.notes[..earlier.board.notes.size] == earlier.board.notes
    and @origins[..earlier.origins.size] == earlier.origins
}

// This week is the earlier one and one more night, whose notes all come of the player's move.
pub spec fn Week.is_night_after(self, earlier: Week, move: Move) -> Bool {
  @keeps(earlier)
    and @said == earlier.said + [move.message]
    and @origins == earlier.origins + turns(move, @said.size)
    and every id in earlier.origins.size..@origins.size {
      @board.notes[id].note.night == @said.size
        and comes_of(move, @board.notes[id].note, @origins[id])
    }
}

// The player writes, then each reader whose temper is to answer, then on even nights the owner.
spec fn turns(move: Move, night: Int) -> [Origin] {
  [Origin.yours(move.message)]
    + Resident.all
      .filter(
        reader => reader.passes(move.landing) and temper(reader, move.message.tone) == :answer
      )
      .map(reader => Origin.answer(reader))
    + if night % 2 == 0 { [Origin.clue] } else { [] }
}

spec fn comes_of(move: Move, note: Note, origin: Origin) -> Bool {
  match origin {
    :yours(_) => note.landing == move.landing
      and note.style == move.style
      and note.words == Words { first: move.message.first, second: move.message.second }
      and note.stance == move.message.stance
    :answer(writer) => note.landing == move.landing
      and response(writer, move.message) == :answer(note.words)
      and note.stance == :neutral
      and every feature: Trait {
        note.style.shares(
          if feature == writer.blind_to { move.style } else { writer.style() },
          feature,
        )
      }
    :clue => note.landing == :lobby and note.stance == :fond
    :notice(_) => false
  }
}

spec fn is_work_of(note: Note, origin: Origin, kettle: Kettle) -> Bool {
  match origin {
    :notice(name) => note.signature == name and match name {
      :you => note.style == your_style
      :neighbor(resident) => note.style == resident.style()
      :tenant => false
    }
    :yours(message) => note.signature is none and note.words == message.words()
    :answer(writer) => note.signature is none
      and writer.passes(note.landing)
      and (any message: Message { response(writer, message) == :answer(note.words) })
    :clue => any clue: Clue { note == kettle.note(clue) }
  }
}

pub fn Week.new(kettle: Kettle) -> Week {
  claim result.kettle == kettle and result.said.is_empty()
  claim result.board.notes.size == notices.size

  var board = Board()
  for at, note in notices {
    invariant board.notes.size == at
    invariant every id in 0..at { board.notes[id].note == notices[id] }

    board.pin(note)
  }

  origins = notices.map(note => Origin.notice(note.signature else panic("every notice is signed")))
  Week { kettle, board, origins, said: [] }
}

pub fn Week.is_over(self) -> Bool { @said.size == nights }

// Pins up the player's note. Its readers then answer, and on some nights the kettle's owner writes.
pub fn Week.play(edit self, move: Move) {
  spec first_new = old @origins.size
  claim fails == (old @said.size == nights or old @said.has(move.message))
  claim if fails { identical(self, old self) } else { @is_night_after(old self, move) }
  claim if succeeds { @latest_notes() == @board.notes[first_new..] }

  if @is_over() { fail Refusal.week_is_over }
  if @said.has(move.message) { fail Refusal.already_said }
  @said.push(move.message)
  entries = written_after(move, @said.size, @kettle)
  for at, entry in entries {
    invariant @kettle == old @kettle and @said == old @said + [move.message]
    invariant @origins == old @origins + entries[..at].map(it => it.origin)
    invariant @board.notes.size == first_new + at and @board.notes[..first_new] == old @board.notes
    invariant every id in first_new..first_new + at {
      @board.notes[id].note == entries[id - first_new].note
    }

    invariant clues_among(@board.notes, @origins)
      == clues_among(old @board.notes, old @origins)
        + entries[..at].filter(it => it.origin == :clue).map(it => it.note)

    spec (notes, origins) = (@board.notes, @origins)
    @board.pin(entry.note)
    @origins.push(entry.origin)
    prove @board.notes == notes + [@board.notes[notes.size]]
    proof clues_ignore_later_origins(notes, origins, entry.origin)
  }

  prove (old @board.notes).filter(pinned => pinned.note.night == @said.size).is_empty()
  prove @board.notes[first_new..].all(pinned => pinned.note.night == @said.size)
  prove @board.notes == old @board.notes + @board.notes[first_new..]
}

data Entry { note: Note, origin: Origin }

fn written_after(move: Move, night: Int, kettle: Kettle) -> List<Entry> {
  require 1 <= night <= nights
  claim result.map(entry => entry.origin) == turns(move, night)
  claim every entry in result {
    entry.note.night == night and comes_of(move, entry.note, entry.origin)
  }

  claim every entry in result { is_work_of(entry.note, entry.origin, kettle) }
  claim result.filter(entry => entry.origin == :clue).map(entry => entry.note)
    == if night % 2 == 0 { [kettle.note(Clue.all[night / 2 - 1])] } else { [] }

  answers = readers_of(move.landing).filter_map(reader => match response(reader, move.message) {
    :answer(words) =>
      some(Entry { note: move.answer(night, reader, words), origin: :answer(reader) })
    else => none
  })

  clues = Clue.all
    .filter(clue => clue.night == night)
    .map(clue => Entry { note: kettle.note(clue), origin: :clue })
  prove answers.map(entry => entry.origin)
    == Resident.all
      .filter(
        reader => reader.passes(move.landing) and temper(reader, move.message.tone) == :answer
      )
      .map(reader => Origin.answer(reader))
  prove answers.filter(entry => entry.origin == :clue).is_empty()
  prove clues
    == if night % 2 == 0 {
      [Entry { note: kettle.note(Clue.all[night / 2 - 1]), origin: :clue }]
    } else {
      []
    }

  [Entry { note: move.note(night), origin: :yours(move.message) }] + answers + clues
}

// The notes that went up on the last night that was played.
pub fn Week.latest_notes(self) -> List<Pinned> {
  @board.notes.filter(pinned => pinned.note.night == @said.size)
}

// The clues that are up so far.
pub fn Week.clues(self) -> List<Pinned> {
  claim result.map(pinned => pinned.note) == clues_among(@board.notes, @origins)
  claim result.size == @said.size / 2

  @board.notes.filter(pinned => @origins[pinned.id] == :clue)
}

pub proof fn every_guess_has_evidence(week: Week, id: Size, reading: Reading) {
  require id < week.board.notes.size and week.board.notes[id].readings.has(reading)
  claim reading.guess.closest is not none

  proof evidence_is_best(week.board, id, reading, 0)
}

// The mystery can be solved from the board. By the meeting there are three clues, just one habit is
// in all of them, and the owner is the only resident whose signed note has it.
pub proof fn clues_give_owner_away(week: Week, feature: Trait, resident: Resident) {
  require week.said.size == 7

  spec styles = week.clues().map(pinned => pinned.note.style)
  claim styles.size == 3
  claim styles.all(style => style.shares(styles[0], feature)) == (feature == week.kettle.tell)
  claim week.board.notes.any(
    pinned => pinned.note.signature == :neighbor(resident)
      and pinned.note.style.shares(styles[0], week.kettle.tell)
  ) == (resident == week.kettle.owner)

  tell_gives_owner_away(week.kettle, feature, resident)
  prove styles == Clue.all.map(clue => week.kettle.disguise(clue))
}

proof fn clues_ignore_later_origins(notes: [Pinned], origins: [Origin], later: Origin) {
  require every pinned in notes { pinned.id < origins.size }
  claim clues_among(notes, origins + [later]) == clues_among(notes, origins)
}
