// The end of the mystery. Outside this folder, a Solution is the only way to ask whose kettle it is
// or who wrote a note, and Progress hands one out only after the accusation.
import ./board { Pinned }
import ./kettle { Kettle }
import ./people { Person }
import ./week { Week }

pub type Solution { internal week: Week, pub readonly accusation: Person }

internal fn Solution.new(take week: Week, accusation: Person) -> Solution {
  Solution { week, accusation }
}

pub fn Solution.kettle(self) -> Kettle {
  claim result == @week.kettle

  @week.kettle
}

pub fn Solution.author_of(self, id: Size) -> Person {
  require id < @week.origins.size
  claim result == @week.author_of(id)

  @week.author_of(id)
}

pub fn Solution.written_by(self, author: Person) -> List<Pinned> {
  claim result == @week.written_by(author)

  @week.written_by(author)
}
