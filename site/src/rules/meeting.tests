import ./board { Note, Words }
import ./messages { Response }
import ./people { Landing, phantom_style, your_style }
import ./notices { notices }
import ./style { Style }

fn board_with(stances: [(Style, Stance)], landing: Landing = :lobby) -> Board {
  var board = Board()
  for note in notices { board.pin(note) }
  for (style, stance) in stances {
    board.pin(Note { night: 1, landing, style, words: Words { first: "a", second: "b" }, stance })
  }

  board
}

const dexs = Resident.dex.style()

// Enough of Mrs. Pym's cakes, or of her pranks, to make a friend or an enemy.
fn pym_leaves_two(response: Response, door: Person) -> List<Deed> {
  List.filled(2, Deed { note: 0, doer: :pym, door, response, is_eaten: false })
}

test "only an enemy's confession outweighs two later notes of praise" {
  board =
    board_with([(phantom_style, :confession), (dexs, :fond), (dexs, :fond), (your_style, :neutral)])
  expect vote(board, [], :pym) == :neighbor(:dex)
  expect vote(board, pym_leaves_two(:prank(""), :tenant), :pym) == :tenant
  expect case_against(board, :pym, :neighbor(:dex)).map(it => it.id) == [7, 8]
}

test "an enemy's note counts double, but being an enemy isn't enough without one" {
  grudge = pym_leaves_two(:prank(""), :neighbor(:dex))
  expect vote(board_with([(dexs, :fond), (your_style, :confession)]), grudge, :pym)
    == :neighbor(:dex)
  expect vote(board_with([(dexs, :fond), (your_style, :fond), (your_style, :fond)]), grudge, :pym)
    == :you
  expect vote(board_with([(dexs, :neutral)]), grudge, :pym) is none
}

test "a friend is spared, even after a confession" {
  cakes = pym_leaves_two(:cake(""), :neighbor(:dex)) + pym_leaves_two(:cake(""), :you)
  board = board_with([(dexs, :fond), (dexs, :confession), (your_style, :neutral)])
  expect vote(board, cakes, :pym) is none
  expect spared_by(board, cakes, :pym) == [:neighbor(:dex)]
}

test "the latest note settles equal suspicions" {
  expect vote(board_with([(dexs, :fond), (your_style, :fond)]), [], :pym) == :you
  expect vote(board_with([(your_style, :fond), (dexs, :fond)]), [], :pym) == :neighbor(:dex)
}

test "it's the latest note that settles them, and not whose first note came later" {
  board = board_with([
    (dexs, :fond),
    (your_style, :fond),
    (your_style, :fond),
    (dexs, :fond),
    (your_style, :neutral),
  ])
  expect vote(board, [], :pym) == :neighbor(:dex)
}

test "nobody votes against themselves, or over a note that they never saw" {
  board = board_with([(dexs, :confession)], landing: :middle)
  expect ballots(board, [], :you) == [:neighbor(:dex), :neighbor(:dex), :you]
}

test "a verdict takes more votes than anyone else has" {
  expect verdict([:you, :tenant, :tenant, :neighbor(:dex)]) == :tenant
  expect verdict([:you, :tenant, :tenant, :you, :neighbor(:dex)]) is none
  expect verdict([]) is none
}

test "an author isn't fooled by their own forgery" {
  forgery = board_with([(dexs, :neutral)], landing: :middle).notes[6]
  expect fooled_by(forgery, :neighbor(:rao)) == [:dex, :valeska]
  expect fooled_by(forgery, :neighbor(:dex)).is_empty()
}
