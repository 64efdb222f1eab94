// How far a game has got. It holds only the player's choices, and the week is replayed from them.
import json { Json }
import ./kettle { Kettle }
import ./mischief { Mischief, earned }
import ./people { Person }
import ./solution { Solution }
import ./week { Move, Week }

pub type Stage = night | morning | meeting | reveal

pub type Progress {
  kettle: Kettle,
  moves: List<Move> = [],
  // This is true from pinning a note until the player has read what came of it.
  is_morning: Bool = false,
  pub readonly accusation: Person? = none,
  pub readonly tenant_name: Text = "",
}
  // Nothing that the player does changes a note that's up, a guess about it, or its author.
  claim every method { @week().keeps(old @week()) }
  // An accusation is final, since the answer is revealed as soon as it's made.
  claim every method { old @accusation is none or @accusation == old @accusation }
  claim every method except [accuse] { @accusation == old @accusation }

pub Progress is Json

pub fn Progress.new(kettle: Kettle) -> Progress {
  claim result.stage() == :night and result.week().said.is_empty() and result.accusation is none
  claim result.week().kettle == kettle

  Progress { kettle }
}

pub fn Progress.week(self) -> Week {
  claim result.kettle == @kettle

  replay(@kettle, @moves)
}

fn replay(kettle: Kettle, moves: [Move]) -> Week {
  claim result.kettle == kettle

  var week = Week(kettle)
  for move in moves { week = after(week, move) }
  week
}

// A move that the rules refuse has no effect.
fn after(take week: Week, move: Move) -> Week {
  claim if old week.said.size == 7 or old week.said.has(move.message) {
    result == old week
  } else {
    result.is_night_after(old week, move)
  }

  _ = week.play(move) catch _ {}
  week
}

proof fn replay_ends_with_last_move(kettle: Kettle, moves: [Move]) {
  require not moves.is_empty()

  spec last = moves.size - 1
  claim replay(kettle, moves) == after(replay(kettle, moves[..last]), moves[last])
}

pub fn Progress.stage(self) -> Stage {
  claim if result is :meeting | :reveal { @week().said.size == 7 }
  claim if result == :night { @week().said.size < 7 }
  claim if result == :reveal { @accusation is not none }

  week = @week()
  if @is_morning and not week.said.is_empty() { return :morning }
  if not week.is_over() { return :night }
  if @accusation is none { :meeting } else { :reveal }
}

pub fn Progress.pin(edit self, move: Move) {
  claim if old @stage() == :night and not old @week().said.has(move.message) {
    @week().is_night_after(old @week(), move) and @stage() == :morning
  } else {
    identical(self, old self)
  }

  if @stage() != :night or @week().said.has(move.message) { return }
  @moves.push(move)
  @is_morning = true

  // The replay of the longer list is the old week with this move played on it.
  proof replay_ends_with_last_move(@kettle, @moves)
  prove @moves[..@moves.size - 1] == old @moves
  prove if @week() returns week { week.is_night_after(old @week(), move) }
}

pub fn Progress.end_morning(edit self) {
  claim @week() == old @week() and @stage() != :morning

  @is_morning = false
}

pub fn Progress.name_tenant(edit self, name: Str) {
  claim identical(self, Progress { ..old self, tenant_name: name })

  @tenant_name = name
}

pub fn Progress.accuse(edit self, person: Person) {
  claim if old @stage() == :meeting {
    @week() == old @week() and @accusation == person and @stage() == :reveal
  } else {
    identical(self, old self)
  }

  if @stage() == :meeting { @accusation = person }
}

// The truth comes out after the accusation, and not before.
pub fn Progress.solution(self) -> Solution? {
  claim (result is none) == (@stage() != :reveal)
  claim if result is some(found) { found.week == @week() and found.accusation == @accusation }

  accusation = try @accusation
  if @stage() == :reveal { Solution(@week(), accusation) } else { none }
}

// The mischief that the latest note brought about.
pub fn Progress.new_mischief(self) -> List<Mischief> {
  earlier = Progress { kettle: @kettle, moves: @moves[..max(0, @moves.size - 1)] }
  before = earned(earlier.week(), none)
  earned(@week(), none).filter(mischief => not before.has(mischief))
}
