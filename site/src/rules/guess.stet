// How a resident decides who wrote a note. Nothing here is told who really did.
import ./people { Person, Resident }
import ./style { Style, Trait }

// Resemblance is counted in points, and two notes that look the same to a reader get this many.
pub const full_marks = 5

// A note that scores less than this against everything a reader has seen must be from a newcomer.
pub const convincing = 2

pub fn weight(reader: Resident, feature: Trait) -> Int {
  if feature == reader.keen_on { 2 } else if feature == reader.blind_to { 0 } else { 1 }
}

// What one trait adds to the resemblance between two notes.
pub fn points(reader: Resident, a: Style, b: Style, feature: Trait) -> Int {
  if a.shares(b, feature) { weight(reader, feature) } else { 0 }
}

// The scoring as README.md gives it. It shares no code with the game's, so a slip can't be in both.
spec fn habit_points(reader: Resident, feature: Trait, is_in_common: Bool) -> Int {
  if not is_in_common or feature == reader.blind_to { return 0 }
  if feature == reader.keen_on { 2 } else { 1 }
}

pub fn resemblance(reader: Resident, a: Style, b: Style) -> Int {
  claim result
    == habit_points(reader, :paper, a.paper == b.paper)
      + habit_points(reader, :pen, a.pen == b.pen)
      + habit_points(reader, :greeting, a.greeting == b.greeting)
      + habit_points(reader, :phrasing, a.phrasing == b.phrasing)
      + habit_points(reader, :punctuation, a.punctuation == b.punctuation)
  claim 0 <= result <= full_marks
  claim if a == b { result == full_marks }

  Trait.all.sum(feature => points(reader, a, b, feature))
}

// A note as one reader remembers it. `note` is its place on the board, and `blamed` is whom the
// reader took to be its author, rightly or not.
pub data Memory { note: Size, style: Style, blamed: Person }

// A remembered note, and how much a new one resembles it.
pub data Likeness { memory: Memory, score: Int }

// `closest` is the evidence, and is none only for a reader who has never seen a note.
pub data Guess { suspect: Person, closest: Likeness? }

pub spec fn are_oldest_first(memories: [Memory]) -> Bool {
  every later in 0..memories.size {
    every earlier in 0..later { memories[earlier].note < memories[later].note }
  }
}

// Finds the remembered note that `style` most resembles. In a tie, the later one is fresher in
// mind.
pub fn closest(reader: Resident, memories: [Memory], style: Style) -> Likeness? {
  claim (result is none) == memories.is_empty()
  claim if result is some(best) {
    memories.has(best.memory) and best.score == resemblance(reader, style, best.memory.style)
  }

  claim if result is some(best) {
    every memory in memories { resemblance(reader, style, memory.style) <= best.score }
  }

  claim if result is some(best) and are_oldest_first(memories) {
    every memory in memories {
      memory.note <= best.memory.note or resemblance(reader, style, memory.style) < best.score
    }
  }

  var best: Likeness? = none
  for memory in memories {
    score = resemblance(reader, style, memory.style)
    if score >= (best?.score else 0) { best = Likeness { memory, score } }
  }

  best
}

pub fn guess(reader: Resident, memories: [Memory], style: Style) -> Guess {
  claim result.closest == closest(reader, memories, style)
  claim result.suspect == match result.closest {
    some(best) if best.score >= convincing => best.memory.blamed
    else => Person.tenant
  }

  // No real person is accused unless the note resembles one that the reader already thinks is
  // theirs.
  claim result.suspect == :tenant
    or memories.any(
      memory => memory.blamed == result.suspect
        and resemblance(reader, style, memory.style) >= convincing
    )

  best = closest(reader, memories, style)
  if best is some(found) and found.score >= convincing {
    return Guess { suspect: found.memory.blamed, closest: best }
  }

  Guess { suspect: :tenant, closest: best }
}
