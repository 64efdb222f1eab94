// The weeks that several files of tests share. Each is a list of moves, which `week_of` plays for a
// test of the rules, and `game_at` in helpers.tests for a test of the page.
import random
import ./kettle { Kettle }
import ./messages { Message }
import ./people { Landing, Resident, phantom_style, seafarer_style, your_style }
import ./style { Style, Trait }
import ./week { Move, Week }

// Unless a test says otherwise, the kettle is Mr. Grimsby's.
pub const grimsbys_kettle = Kettle { owner: :grimsby, tell: :paper }
pub const pyms_kettle = Kettle { owner: :pym, tell: :phrasing }
pub const raos_kettle = Kettle { owner: :rao, tell: :pen }

pub fn week_of(moves: [Move], kettle: Kettle = grimsbys_kettle) -> Week {
  var week = Week(kettle)
  for move in moves {
    week.play(move) catch _ { panic("a plot's moves are all allowed") }
  }

  week
}

// Generated moves can repeat a message or outlast the week, so this skips those that are refused.
pub fn week_of_allowed(moves: [Move], kettle: Kettle) -> Week {
  var week = Week(kettle)
  for move in moves {
    week.play(move) catch _ { continue }
  }

  week
}

// One move for each message, all in one style and on one landing.
pub fn written(messages: [Message], style: Style, landing: Landing = :lobby) -> List<Move> {
  messages.map(message => Move { message, style, landing })
}

// Everyone takes Monday's note for Dr. Rao's. It's the first night that README.md shows.
pub const framing_rao = written([:complain], Resident.rao.style())

// Dex makes two enemies and a friend in two nights, and loses the friend on the third.
pub const framing_dex = written([:praise, :request, :complain], Resident.dex.style())

// On the second morning, Dex's cake for Mr. Grimsby crosses with his second prank.
pub const crossed_deeds = written([:praise], Resident.dex.style())
  + written([:request], Style { ..Resident.dex.style(), paper: :letterhead, pen: :typewriter })

// Mrs. Pym and Dr. Rao are your friends, and Dex is your enemy.
pub const two_allies = written([:invite, :earplugs], your_style)
  + written([:comfort], Resident.dex.style(), landing: :top)
  + written([:complain, :threaten, :insinuate, :praise], phantom_style, landing: :top)

// Mr. Grimsby is friends with you, Mrs. Pym and Dr. Rao.
pub const popular_owner = written([:complain, :threaten], your_style)
  + written([:invite, :earplugs], Resident.grimsby.style())
  + written([:comfort, :insinuate, :praise], phantom_style, landing: :top)

// Dr. Rao seems to confess, and has no enemies.
pub const lone_confession = written(Message.all[..6], phantom_style, landing: :top)
  + written([:confess], Resident.rao.style())

// She seems to confess after making enemies of Mrs. Pym and Madame Valeska.
pub const enemys_confession =
  written([:complain, :threaten], Resident.rao.style()) + lone_confession[2..]

// The clues turn votes on both Thursday and Saturday.
pub const mixed_week = written([:complain, :threaten], Resident.dex.style())
  + written([:insinuate], phantom_style)
  + written([:invite, :earplugs], your_style)
  + written([:praise], seafarer_style)
  + written([:confess], Resident.rao.style())

// A phantom turns up on Wednesday, and ends the week with a confession.
pub const attic_confession = written([:complain], your_style)
  + written([:threaten], Resident.pym.style())
  + written([:invite], phantom_style)
  + written([:earplugs], phantom_style, landing: :top)
  + written([:praise, :request, :confess], phantom_style)

// The phantom writes every note, which brings ten cakes to the attic door.
pub const haunted_week =
  written([:invite, :earplugs, :comfort, :complain, :praise, :request, :confess], phantom_style)

const styles: List<Style> =
  [your_style] + Resident.all.map(it => it.style()) + [seafarer_style, phantom_style]

// One of eight styles, in each of which no two habits come from one person.
pub fn patchwork(first: Int) -> Style {
  Style {
    paper: styles[first % 8].paper,
    pen: styles[(first + 1) % 8].pen,
    greeting: styles[(first + 2) % 8].greeting,
    phrasing: styles[(first + 3) % 8].phrasing,
    punctuation: styles[(first + 4) % 8].punctuation,
  }
}

// This uses every landing. With Mrs. Pym's kettle, its board has every paper and every pen.
pub const motley_week = List.filled_by(7, at => Move {
  message: Message.all[at * 4 % 9],
  style: patchwork(at + 1),
  landing: Landing.all[at % 3],
})

// On Monday, the lobby blames this on four different people.
pub const confusing_style = Style {
  ..seafarer_style,
  paper: :floral,
  pen: :marker,
  punctuation: :semicolons,
}

const diva = Style { ..Resident.valeska.style(), paper: :notepad, punctuation: :tidy }

const clerk = Style {
  ..Resident.grimsby.style(),
  paper: :pizza_box,
  pen: :cuttings,
  greeting: :dearest,
}

// This earns all ten kinds of mischief, once the owner is accused.
pub const all_the_mischief = written([:complain], confusing_style)
  + written([:invite], diva, landing: :top)
  + written([:insinuate], Style { ..Resident.pym.style(), paper: :notepad })
  + written([:praise], clerk)
  + written([:threaten], Resident.valeska.style())
  + written([:request], seafarer_style)
  + written([:confess], phantom_style)

// A week to generate. Most of its notes are in two hands, so that cakes and pranks pile up.
pub data Plot { kettle: Kettle, seed: u32 }

pub fn Plot.moves(self) -> List<Move> {
  var rng = random.new(@seed)
  var hands = Resident.all.map(it => it.style()) + [your_style, phantom_style]
  var messages = Message.all.map(it => it)
  rng.shuffle(edit hands)
  rng.shuffle(edit messages)
  var moves = List<Move>()
  for message in messages[..7] {
    style = hands[rng.below(2)].borrowing(Trait.all[rng.below(5)], hands[rng.below(4)])
    landing = Landing.all[max(0, rng.below(6) - 3)]
    moves.push(Move { message, style, landing })
  }

  moves
}

pub fn Plot.week(self) -> Week { week_of(@moves(), kettle: @kettle) }
