import ./deeds { all_deeds }
import ./people { your_style }
import ./plain { plain_standings, plain_vote }
import ./plots { Plot, framing_dex, week_of, written }
import ./week { Week }

const dex = Person.neighbor(:dex)

fn think_over(week: Week, move: Move, voter: Resident) -> Outlook {
  outlook(week.board, all_deeds(week), move, week.said.size + 1, voter)
}

test "a note that takes no side can turn a vote, by the prank that ends a friendship" {
  expect think_over(week_of(framing_dex[..2]), framing_dex[2], :valeska)
    == Outlook { accused: dex, accused_now: :neighbor(:rao), friendship: :no_friend }
}

test "a note counts for nothing with the friend that it would make" {
  expect think_over(week_of(framing_dex[..1]), framing_dex[1], :valeska)
    == Outlook { accused: none, accused_now: dex, friendship: :no_friend }
}

test "a second cake would make a friend, a prank would lose her, and then she's just a neighbor" {
  moves = written([:invite, :earplugs, :complain, :threaten], your_style)
  expect [0, 1, 2, 3].map(at => think_over(week_of(moves[..at]), moves[at], :pym).friendship)
    == [:no_friend, :friend, :lost_friend, :no_friend]
}

test "on every night of any week, the outlook is the plain account of the morning, less its clue" (
  plot: Plot,
) {
  var week = Week(plot.kettle)
  for move in plot.moves() {
    tonight = copy week
    week.play(move)
    (before, after) = (plain_standings(tonight), plain_standings(week))
    for voter in Resident.all {
      seen = think_over(tonight, move, voter)
      pair = (Person.neighbor(voter), Person.you)
      expect seen.accused == plain_vote(week, voter, none, without_clue_of: week.said.size)
      expect seen.accused_now == plain_vote(tonight, voter, none)
      expect (seen.friendship == :friend) == (after[pair] >= 2)
      expect (seen.friendship == :lost_friend) == (before[pair] >= 2 and after[pair] < 2)
    }
  }
}
