import ./board { Note, Words }
import ./deeds { all_deeds }
import ./messages { Response }
import ./people { Landing, phantom_style, your_style }
import ./notices { notices }
import ./plain { plain_vote }
import ./plots { Plot }
import ./style { Style }

fn board_with(stances: [(Style, Stance)], landing: Landing = :lobby) -> Board {
  var board = Board()
  for note in notices { board.pin(note) }
  for (style, stance) in stances {
    board.pin(Note { night: 1, landing, style, words: Words { first: "a", second: "b" }, stance })
  }

  board
}

const dexs = Resident.dex.style()

// Enough of Mrs. Pym's cakes, or of her pranks, to make a friend or an enemy.
fn pym_leaves_two(response: Response, suspect: Person) -> List<Deed> {
  List.filled(2, Deed { note: 0, doer: :pym, suspect, response, is_eaten: false })
}

test "only an enemy's confession outweighs two later notes of praise" {
  board =
    board_with([(phantom_style, :confession), (dexs, :fond), (dexs, :fond), (your_style, :neutral)])
  expect vote_on_notes(board, [], :pym) == :neighbor(:dex)
  expect vote_on_notes(board, pym_leaves_two(:prank(""), :tenant), :pym) == :tenant
  expect case_against(board, :pym, :neighbor(:dex)).map(it => it.id) == [7, 8]
}

test "an enemy's note counts double, but being an enemy isn't enough without one" {
  grudge = pym_leaves_two(:prank(""), :neighbor(:dex))
  expect vote_on_notes(board_with([(dexs, :fond), (your_style, :confession)]), grudge, :pym)
    == :neighbor(:dex)
  expect vote_on_notes(
    board_with([(dexs, :fond), (your_style, :fond), (your_style, :fond)]),
    grudge,
    :pym,
  ) == :you
  expect vote_on_notes(board_with([(dexs, :neutral)]), grudge, :pym) is none
}

test "a friend is spared, even after a confession" {
  cakes = pym_leaves_two(:cake(""), :neighbor(:dex)) + pym_leaves_two(:cake(""), :you)
  board = board_with([(dexs, :fond), (dexs, :confession), (your_style, :neutral)])
  expect vote_on_notes(board, cakes, :pym) is none
  expect spared_by(board, cakes, :pym) == [:neighbor(:dex)]
}

test "a friend of yours follows you, but not against you, themselves or another friend" {
  cakes = pym_leaves_two(:cake(""), :you) + pym_leaves_two(:cake(""), :tenant)
  expect everyone.filter(it => not follows_you(cakes, :pym, it)) == [:you, :neighbor(:pym), :tenant]
  expect not everyone.any(it => follows_you(cakes[1..], :pym, it))
  expect ballots(board_with([]), cakes, :neighbor(:dex)) == [:neighbor(:dex), :neighbor(:dex)]
}

test "every vote in any week matches the plain account" (plot: Plot, accusation: Person?) {
  week = plot.week()
  deeds = all_deeds(week)
  for voter in Resident.all {
    expect vote(week.board, deeds, voter, accusation) == plain_vote(week, voter, accusation)
  }
}

test "the latest note settles equal suspicions" {
  expect vote_on_notes(board_with([(dexs, :fond), (your_style, :fond)]), [], :pym) == :you
  expect vote_on_notes(board_with([(your_style, :fond), (dexs, :fond)]), [], :pym)
    == :neighbor(:dex)
}

test "it's the latest note that settles them, and not whose first note came later" {
  board = board_with([
    (dexs, :fond),
    (your_style, :fond),
    (your_style, :fond),
    (dexs, :fond),
    (your_style, :neutral),
  ])
  expect vote_on_notes(board, [], :pym) == :neighbor(:dex)
}

test "nobody votes against themselves, or over a note that they never saw" {
  board = board_with([(dexs, :confession)], landing: :middle)
  expect ballots(board, [], :you) == [:neighbor(:dex), :neighbor(:dex), :you]
}

test "a verdict takes more votes than anyone else has" {
  expect verdict([:you, :tenant, :tenant, :neighbor(:dex)]) == :tenant
  expect verdict([:you, :tenant, :tenant, :you, :neighbor(:dex)]) is none
  expect verdict([]) is none
}

test "an author isn't fooled by their own forgery" {
  forgery = board_with([(dexs, :neutral)], landing: :middle).notes[6]
  expect fooled_by(forgery, :neighbor(:rao)) == [:dex, :valeska]
  expect fooled_by(forgery, :neighbor(:dex)).is_empty()
}
