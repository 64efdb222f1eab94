// What a note would do to the vote. Nothing here is given the kettle, so the next clue isn't
// counted: the guesses at it would hint at the owner before it's up.
import ./board { Board }
import ./deeds { Deed, all_deeds, deeds_stay_done, react }
import ./meeting { neutral_notes_sway_no_vote, vote }
import ./people { Person, Resident }
import ./standing { standing, terms }
import ./week { Move, Week }

// What a resident would be to the player.
pub type Friendship = friend | lost_friend | no_friend

// Both votes go by the notes, and are none for a resident who would abstain.
pub data Outlook { accused: Person?, accused_now: Person?, friendship: Friendship }

pub fn outlook(board: Board, deeds: [Deed], move: Move, night: Int, voter: Resident) -> Outlook {
  claim result.accused_now == vote(board, deeds, voter, none)

  // No line has someone accuse themselves, or accuse the player while it calls them a friend.
  claim result.accused != :neighbor(voter)
  claim not (result.accused == :you and result.friendship == :friend)

  next = if_pinned(board, deeds, move, night)
  Outlook {
    accused: vote(next.board, next.deeds, voter, none),
    accused_now: vote(board, deeds, voter, none),
    friendship: if terms(next.deeds, :neighbor(voter), :you) == :friends {
      :friend
    } else if terms(deeds, :neighbor(voter), :you) == :friends {
      :lost_friend
    } else {
      :no_friend
    },
  }
}

// The board with a note on it, and all the deeds once its readers have acted.
data Aftermath { board: Board, deeds: List<Deed> }

// The answers are left off this board, since they take no side and nobody acts on them.
fn if_pinned(take board: Board, deeds: [Deed], move: Move, night: Int) -> Aftermath {
  id = board.notes.size
  board.pin(move.note(night))
  brought = react(:yours(move.message), board.notes[id], deeds)
  Aftermath { board, deeds: deeds + brought }
}

// The outlook for a note, in the week before it was pinned.
spec fn foreseen(earlier: Week, move: Move, voter: Resident) -> Outlook {
  outlook(earlier.board, all_deeds(earlier), move, earlier.said.size + 1, voter)
}

// On every night, the marks go by the standings that the morning really brings, and nobody is shown
// accusing someone who is their friend by then.
pub proof fn friendships_come_true(earlier: Week, move: Move, week: Week, voter: Resident) {
  require week.is_night_after(earlier, move)

  spec line = foreseen(earlier, move, voter)
  spec was_friend = standing(all_deeds(earlier), :neighbor(voter), :you) >= 2
  spec is_friend = standing(all_deeds(week), :neighbor(voter), :you) >= 2
  claim (line.friendship == :friend) == is_friend
  claim (line.friendship == :lost_friend) == (was_friend and not is_friend)
  claim if line.accused is some(accused) {
    standing(all_deeds(week), :neighbor(voter), accused) < 2
  }

  deeds_come_true(earlier, move, week)
}

// A line is the morning's vote by the notes. On even nights a clue goes up last, and
// `board` is the morning's without it.
pub proof fn votes_come_true(earlier: Week, move: Move, week: Week, board: Board, voter: Resident) {
  require week.is_night_after(earlier, move)
  require board.notes
    == week.board.notes[..week.board.notes.size - if week.said.size % 2 == 0 { 1 } else { 0 }]
  claim foreseen(earlier, move, voter).accused == vote(board, all_deeds(week), voter, none)

  deeds_come_true(earlier, move, week)
  next_board = if_pinned(earlier.board, all_deeds(earlier), move, week.said.size).board

  // All that the outlook's board lacks is the night's answers.
  prove every id in next_board.notes.size..board.notes.size { week.origins[id] is :answer(_) }
  neutral_notes_sway_no_vote(next_board, board, all_deeds(week), voter)
}

proof fn deeds_come_true(earlier: Week, move: Move, week: Week) {
  require week.is_night_after(earlier, move)

  spec next = if_pinned(earlier.board, all_deeds(earlier), move, week.said.size)
  claim next.board.notes == week.board.notes[..earlier.origins.size + 1]
  claim next.deeds == all_deeds(week)

  deeds_stay_done(earlier, week, earlier.origins.size)
}
