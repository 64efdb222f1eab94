// How far a game has got. It holds only the player's choices, and the week is replayed from them.
import json { Json }
import ./kettle { Kettle }
import ./mischief { Mischief, managed }
import ./people { Person }
import ./week { Move, Week }

pub type Stage = night | morning | meeting | reveal

pub data Progress {
  kettle: Kettle,
  moves: List<Move> = [],
  // This is true from pinning a note until the player has read what came of it.
  is_morning: Bool = false,
  accusation: Person? = none,
  tenant_name: Text = "",
}

pub Progress is Json

// A move that the rules refuse has no effect.
pub fn Progress.week(self) -> Week {
  var week = Week(@kettle)
  for move in @moves {
    week.play(move) catch _ { continue }
  }

  week
}

pub fn Progress.stage(self) -> Stage {
  week = @week()
  if @is_morning and not week.said.is_empty() { return :morning }
  if not week.is_over() { return :night }
  if @accusation is none { :meeting } else { :reveal }
}

pub fn Progress.pin(edit self, move: Move) {
  if @stage() != :night or @week().said.has(move.message) { return }
  @moves.push(move)
  @is_morning = true
}

// An accusation is final, since the answer is revealed as soon as it's made.
pub fn Progress.accuse(edit self, person: Person) {
  if @stage() == :meeting { @accusation = person }
}

// The mischief that the latest note brought about.
pub fn Progress.new_mischief(self) -> List<Mischief> {
  earlier = Progress { kettle: @kettle, moves: @moves[..max(0, @moves.size - 1)] }
  before = managed(earlier.week(), none)
  managed(@week(), none).filter(mischief => not before.has(mischief))
}
