// The end of the mystery. Outside this folder, a Solution is the only way to ask whose kettle it is
// or who wrote a note, and Progress hands one out only after the accusation.
import ./board { Pinned }
import ./kettle { Kettle }
import ./people { Person }
import ./week { Week }

pub type Solution {
  internal readonly week: Week,
  pub readonly kettle: Kettle,
  pub readonly accusation: Person,
}
  claim @kettle == @week.kettle

internal fn Solution.new(take week: Week, accusation: Person) -> Solution {
  Solution { kettle: week.kettle, week, accusation }
}

pub fn Solution.author_of(self, id: Size) -> Person {
  require id < @week.origins.size

  // The imaginary tenant never wrote a thing, and a signature is never false.
  claim result != :tenant
  claim if @week.board.notes[id].note.signature is some(name) { result == name }
  claim if @week.origins[id] is :yours(_) { result == :you }
  claim if @week.origins[id] is :answer(writer) { result == :neighbor(writer) }
  claim if @week.origins[id] == :clue { result == :neighbor(@week.kettle.owner) }

  match @week.origins[id] {
    :notice(name) => name
    :yours(_) => :you
    :answer(writer) => :neighbor(writer)
    :clue => :neighbor(@kettle.owner)
  }
}

// The final reveal lays each author's notes beside them.
pub fn Solution.written_by(self, author: Person) -> List<Pinned> {
  claim every pinned in @week.board.notes {
    result.has(pinned) == (@author_of(pinned.id) == author)
  }

  claim every pinned in result { @week.board.notes.has(pinned) }

  // Nobody is credited with a note twice.
  claim result.size == @week.board.notes.count(pinned => @author_of(pinned.id) == author)

  @week.board.notes.filter(pinned => @author_of(pinned.id) == author)
}
