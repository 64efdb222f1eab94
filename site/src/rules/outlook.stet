// What a note would do to the vote. Nothing here is given the kettle, so the owner's next note
// isn't counted: the guesses at it would hint at the owner before that clue is up.
import ./board { Board }
import ./deeds { Deed, react }
import ./meeting { vote }
import ./people { Person, Resident }
import ./standing { terms }
import ./week { Move }

// What a resident would be to the player.
pub type Friendship = friend | lost_friend | no_friend

// Both votes go by the notes, and are none for a resident who would abstain.
pub data Outlook { accused: Person?, accused_now: Person?, friendship: Friendship }

pub fn outlook(board: Board, deeds: [Deed], move: Move, night: Int, voter: Resident) -> Outlook {
  (next_board, next_deeds) = if_pinned(board, deeds, move, night)
  Outlook {
    accused: vote(next_board, next_deeds, voter, none),
    accused_now: vote(board, deeds, voter, none),
    friendship: if terms(next_deeds, :neighbor(voter), :you) == :friends {
      :friend
    } else if terms(deeds, :neighbor(voter), :you) == :friends {
      :lost_friend
    } else {
      :no_friend
    },
  }
}

// The answers are left off this board, since they take no side and nobody acts on them.
fn if_pinned(take board: Board, deeds: [Deed], move: Move, night: Int) -> (Board, List<Deed>) {
  id = board.notes.size
  board.pin(move.note(night))
  brought = react(:yours(move.message), board.notes[id], deeds)
  (board, deeds + brought)
}
