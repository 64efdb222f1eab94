import ./board { Note, Words }
import ./people { Landing, phantom_style, your_style }
import ./notices { notices }
import ./style { Style }

fn board_with(sympathies: [(Style, u8)], landing: Landing = :lobby) -> Board {
  var board = Board()
  for note in notices { board.pin(note) }
  for (style, sympathy) in sympathies {
    board.pin(Note { night: 1, landing, style, words: Words { first: "a", second: "b" }, sympathy })
  }

  board
}

const dexs = Resident.dex.style()

test "a confession outweighs two later notes of praise" {
  board = board_with([(phantom_style, 3), (dexs, 1), (dexs, 1), (your_style, 0)])
  expect vote(board, :pym) == :tenant
  expect case_against(board, :pym, :neighbor(:dex)).map(it => it.id) == [7, 8]
}

test "the latest note settles equal suspicions" {
  expect vote(board_with([(dexs, 1), (your_style, 1)]), :pym) == :you
  expect vote(board_with([(your_style, 1), (dexs, 1)]), :pym) == :neighbor(:dex)
}

test "it's the latest note that settles them, and not whose first note came later" {
  board = board_with([(dexs, 1), (your_style, 1), (your_style, 1), (dexs, 1), (your_style, 0)])
  expect vote(board, :pym) == :neighbor(:dex)
}

test "nobody votes against themselves, or over a note that they never saw" {
  board = board_with([(dexs, 3)], landing: :middle)
  expect ballots(board, :you) == [:neighbor(:dex), :neighbor(:dex), :you]
}

test "a verdict takes more votes than anyone else has" {
  expect verdict([:you, :tenant, :tenant, :neighbor(:dex)]) == :tenant
  expect verdict([:you, :tenant, :tenant, :you, :neighbor(:dex)]) is none
  expect verdict([]) is none
}

test "an author isn't fooled by their own forgery" {
  forgery = board_with([(dexs, 0)], landing: :middle).notes[6]
  expect fooled_by(forgery, :neighbor(:rao)) == [:dex, :valeska]
  expect fooled_by(forgery, :neighbor(:dex)).is_empty()
}
