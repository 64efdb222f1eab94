// The tenant in the attic, who exists only as far as the residents believe in them.
import ./board { Board }
import ./people { Resident }

// A resident believes in the tenant once they've blamed a note on the attic.
pub fn believers(board: Board) -> List<Resident> {
  Resident.all.filter(resident => board.notes.any(pinned => pinned.blamed_by(resident) == :tenant))
}
