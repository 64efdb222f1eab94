import test_tabs { BrowserTab, css, open_tab, role }
import ../drawn { expect_drawn, expect_sheet }
import ../helpers { game_at, open_game, play_week }
import ../rules/kettle { Clue, Kettle }
import ../rules/messages { Message }
import ../rules/people { Resident, phantom_style, your_style }
import ../rules/plots {
  attic_confession, enemys_confession, haunted_week, lone_confession, motley_week, popular_owner,
  pyms_kettle, two_allies, week_of, written,
}
import ../rules/style { Trait }

with test_tabs

// Solves the mystery as a player would, from the habits that are listed under the three clues.
fn deduce(tab: BrowserTab) -> (Resident, Trait) {
  clues = tab.texts(css(".clues figcaption"))
  expect clues.size == 3
  for resident in Resident.all {
    for feature in Trait.all {
      habit = resident.style().describe(feature)
      if clues.all(clue => clue.split_text(" · ").has(habit)) { return (resident, feature) }
    }
  }

  panic("no habit is in all three clues")
}

test "the clues lead to the owner, and nothing is given away until the accusation" {
  set_time_limit(120s)
  tab = open_tab("/")
  play_week(tab, attic_confession)
  expect tab.is_disabled("Choose a suspect")
  expect tab.count(css(".string")) == 0 and tab.count(css(".faded")) == 0
  (owner, tell) = deduce(tab)
  tab.click(role(:radio, owner.title))
  tab.click(role(:tab, "Noticeboard"))
  tab.click(role(:tab, "Meeting"))
  tab.click("Accuse {owner.title}")
  expect tab.count(css(".string")) == 26 and tab.count(css(".faded")) == 18
  expect tab.texts(css(".truth h3")) == ["The kettle is {owner.title}'s"]
  expect tab.texts(css(".tell"))
    == ["You were right. The giveaway was the {tell.name}: {owner.style().describe(tell)}."]
  expect tab.texts(css("h2")) == ["The meeting blames the attic tenant"]

  // Dex and Madame Valeska have baked their way into the tenant's friendship.
  expect tab.has_text(css(".outcome"), "With 3 of the 6 votes.")
  expect tab.texts(css(".spared"))
    == List.filled(2, Text("Spared the attic tenant, out of friendship."))
  votes = tab.texts(css(".votes span"))
  expect votes[3] == "Dr. Rao accused the attic tenant" and votes[5] == "You accused {owner.title}"
  tab.click("Dr. Rao's evidence: the kettle is mine")
  expect tab.texts(css(".evidence h3")) == ["Dr. Rao thinks it's from the attic tenant"]
}

test "the reveal gives every note to its true author" {
  set_time_limit(120s)
  tab = open_tab("/")
  play_week(tab, attic_confession)
  (owner, _) = deduce(tab)
  tab.click(role(:radio, "You"))
  tab.click("Own up")
  expect not tab.has_text(css(".tell"), "You were right")
  expect tab.texts(css(".credit")) == ["You wrote 8 notes, which drew 27 wrong guesses."]
  expect tab.texts(css(".works figcaption"))[..5] == [
    "Signed",
    "Monday: fooled 0 of 5",
    "Tuesday: fooled 5 of 5",
    "Wednesday: fooled 5 of 5",
    "Thursday: fooled 2 of 2",
  ]

  // Each resident has a signed note and their answers, and the owner has three more.
  for (resident, own) in [
    (Resident.grimsby, 2),
    (Resident.pym, 4),
    (Resident.dex, 3),
    (Resident.rao, 3),
    (Resident.valeska, 3),
  ] {
    total = own + if resident == owner { 3 } else { 0 }
    tab.click(role(:radio, resident.title))
    expect tab.has_text(css(".credit"), "{resident.title} wrote {total} notes")
    expect tab.count(css(".works figure")) == total
    expect tab.count(css(".string[data-author={resident.name}]")) == total
    expect tab.count(css(".works [aria-label*='my kettle' i]")) == total - own
  }

  tab.click(role(:radio, "The attic tenant"))
  expect tab.texts(css(".credit"))
    == ["The attic tenant wrote nothing at all. The attic has been empty for years."]
}

const dexs_kettle = Kettle { owner: :dex, tell: :pen }

const own_confession =
  written(Message.all[..6], your_style, landing: :top) + written([:confess], your_style)

test "the verdict says whether justice was done" {
  (style, heading, ending) = each(
    (Resident.dex.style(), "The meeting blames Dex", "the Association is right"),
    (Resident.pym.style(), "The meeting blames Mrs. Pym", "a grave injustice"),
    (your_style, "The meeting blames you", "a kettle that you do not own"),
  )
  moves = written([:complain, :threaten], style)
    + written([:invite, :earplugs], your_style, landing: :top)
    + written([:praise, :request, :confess], style)
  tab = open_game(game_at(:reveal, moves, kettle: dexs_kettle))
  expect tab.texts(css("h2")) == [heading] and tab.has_text(css(".outcome"), ending)
  expect tab.is_visible("The kettle is Dex's")
}

test "a confession that few have read can leave the vote tied" {
  pyms = Resident.pym.style()
  moves = written([:complain, :threaten, :insinuate], pyms, landing: :top)
    + written([:invite, :earplugs, :comfort], your_style, landing: :top)
    + written([:confess], pyms, landing: :top)
  tab = open_game(game_at(:reveal, moves, kettle: dexs_kettle))
  expect tab.texts(css(".votes span")) == [
    "Mr. Grimsby accused Dr. Rao",
    "Mrs. Pym accused Dr. Rao",
    "Dex suspected nobody else, and abstained",
    "Dr. Rao accused Mrs. Pym",
    "Madame Valeska accused Mrs. Pym",
    "You accused yourself",
  ]
  expect tab.texts(css("h2")) == ["The vote is tied"]
  expect tab.count(css(".grounds")) == 4 and tab.count(css("li:nth-child(3) .grounds")) == 0
}

test "a week that's spent upstairs as yourself fools nobody, and owning up ties the vote" {
  tab = open_game(game_at(:meeting, written(Message.all[..7], your_style, landing: :top)))
  expect tab.texts(css(".forecast h3")) == ["On the notes so far"]
  tab.click(role(:radio, "Dex"))
  expect tab.texts(css(".forecast h3")) == ["If you accuse Dex"]
  tab.click(role(:radio, "You"))
  expect tab.texts(css(".forecast h3")) == ["If you own up"]

  tab.click("Own up")
  expect tab.texts(css("h2, .outcome, .credit")) == [
    "The vote is tied",
    "The meeting resolves to pursue the matter by note.",
    "You wrote 8 notes, which drew 0 wrong guesses.",
  ]
  tab.click(role(:radio, "Mrs. Pym"))
  expect tab.texts(css(".credit")) == ["Mrs. Pym wrote 1 note, which drew 0 wrong guesses."]
}

test "a week of phantom notes fools every reader, and gets the tenant evicted" {
  tab = open_game(game_at(:meeting, haunted_week))
  tab.click(role(:radio, "The attic tenant"))
  tab.click("Accuse the attic tenant")
  expect tab.texts(css(".outcome, .credit")) == [
    "With 4 of the 6 votes. An eviction notice is slid under the attic door, and is taken remarkably well.",
    "You wrote 8 notes, which drew 35 wrong guesses.",
  ]
}

test "an author's strings end at their own seat, and they aren't counted as a reader" {
  tab = open_game(game_at(:reveal, own_confession, kettle: dexs_kettle))
  tab.click(role(:radio, "Mr. Grimsby"))

  // His is the second of seven seats, in a picture that's 840 wide.
  expect tab.attribute(css(".taut"), "d")?.ends_with(" 180 270") == true
  tab.click(role(:radio, "Dex"))
  expect tab.texts(css(".works figcaption"))[1] == "Tuesday: fooled 4 of 4"
}

// Each seat's notes in motley_week with Mrs. Pym's kettle, as worked out by hand from the
// residents' tempers.
const true_authors: List<(Text, List<Int>)> = [
  ("You", [2, 6, 9, 12, 13, 17, 18, 21]),
  ("Mr. Grimsby", [0, 14]),
  ("Mrs. Pym", [1, 11, 16, 20, 22]),
  ("Dex", [3, 7]),
  ("Dr. Rao", [4, 8, 19]),
  ("Madame Valeska", [5, 10, 15]),
  ("The attic tenant", []),
]

// The two numbers that follow `start` in a path or a transform.
fn point_after(start: Str, text: Text?) -> (Int, Int)? {
  rest = try (try text).strip_prefix(start)
  [x, y, ..] = rest.replace(")", " ").replace("Q", " ").words().list() else return none
  (try x.to_int(), try y.to_int())
}

test "each string runs from a note's own pin to its true author, who is shown with just those notes" {
  set_time_limit(120s)
  progress = game_at(:reveal, motley_week, kettle: pyms_kettle, accused: :tenant)
  tab = open_game(progress)
  notes = progress.week().board.notes.map(pinned => pinned.note)
  sheets = List.filled_by(notes.size, id => ".hall > svg > g:nth-of-type({id + 1})")
  pins =
    sheets.filter_map(sheet => point_after("translate(", tab.attribute(css(sheet), "transform")))
  expect Set.of(pins).size == notes.size and tab.count(css(".string")) == notes.size
  expect true_authors.flat_map(((_, ids)) => ids).sorted() == List.filled_by(notes.size, id => id)

  for seat, (name, ids) in true_authors {
    tab.click(role(:radio, name))
    expect tab.attribute(css(".seat:nth-child({seat + 1}) :checked"), "aria-label") == name
    expect tab.count(css(".taut")) == ids.size and tab.count(css(".works figure")) == ids.size
    expect tab.count(css(".faded")) == notes.size - ids.size
    for at, id in ids {
      (x, y) = pins[id]

      // Seven seats share the picture's width of 840.
      expect tab.count(css(".taut[d^='M{x} {y}Q'][d$=' {seat * 120 + 60} 270']")) == 1
      expect_drawn(tab, "{sheets[id]}:not(.faded)", notes[id])
      expect_sheet(tab, ".works figure:nth-child({at + 1})", notes[id])
    }
  }
}

test "each seat has its own person's face, and so does the kettle's owner" {
  tab = open_game(game_at(:reveal, own_confession, kettle: dexs_kettle))
  for seat, mark in [
    "path[fill='#f4cf55']",     // Your sleep mask
    "path[fill='#8e8b8d']",     // Mr. Grimsby's mustache
    "circle[fill='#7b4fa6']",   // Mrs. Pym's brooch
    "path[fill='#ec8332']",     // Dex's hat
    "circle[fill='#e4e8ec']",   // Dr. Rao's stethoscope
    "circle[fill='#2aa198']",   // Madame Valeska's jewel
    "ellipse[fill='#2a2540']",  // The tenant's shadow
  ] {
    expect tab.count(css(".seat {mark}")) == 1
    expect tab.count(css(".seat:nth-child({seat + 1}) {mark}")) == 1
  }

  expect tab.count(css(".culprit path[fill='#ec8332']")) == 1
}

test "a tenant who is named after a neighbor isn't taken for them in the reveal" {
  progress =
    game_at(:reveal, motley_week, kettle: pyms_kettle, accused: :tenant, tenant_name: "Dex")
  tab = open_game(progress)
  tab.click(css(".seat:last-child input"))
  expect not tab.has_text(css(".credit"), "Dex wrote nothing")
  expect tab.has_text(css(".credit"), "wrote nothing at all")
  tab.click(role(:radio, "Dex"))
  expect tab.has_text(css(".credit"), "Dex wrote 2 notes")
}

// A phantom takes the kettle's side on Monday and on Sunday.
const phantom_fan = written([:praise], phantom_style)
  + written([:complain, :threaten, :insinuate, :invite, :earplugs], your_style, landing: :top)
  + written([:request], phantom_style)

test "a resident who suspects two people equally accuses the one with the latest note" {
  progress = game_at(:reveal, phantom_fan)
  board = progress.week().board
  expect case_against(board, :pym, :tenant).map(it => it.note.night) == [1, 7]
  expect case_against(board, :pym, :neighbor(:dex)).map(it => it.note.night) == [2, 4]
  tab = open_game(progress)

  // Dex has two notes against each of two people as well, but is the tenant's friend.
  expect tab.texts(css(".votes span"))[1..3]
    == ["Mrs. Pym accused the attic tenant", "Dex accused Mrs. Pym"]
}

test "a note on the board opens at the meeting and at the reveal, and the chosen seat stays" {
  set_time_limit(120s)
  tab = open_game(game_at(:meeting, phantom_fan))
  sundays = css(".hall [aria-label^='Black-edged'][aria-label*='WAGNER']")
  tab.click(role(:radio, "Dex"))
  for is_revealed in [false, true] {
    tab.click(sundays)
    expect tab.texts(css("dialog h2")) == ["A note from Sunday, in the lobby"]
    for reader in Resident.all {
      tab.click(role(:tab, reader.short))
      expect tab.texts(css(".evidence h3")) == ["{reader.title} thinks it's from the attic tenant"]
    }

    tab.click("Close")
    expect tab.is_checked(role(:radio, "Dex"))
    if is_revealed { break }
    tab.click("Accuse Dex")
    expect tab.is_visible("You accused Dex")
    tab.click(role(:radio, "Dex"))
  }
}

test "a vote says what its notes are, tells two of one night apart, and opens the voter's guesses" {
  set_time_limit(120s)
  moves = written([:complain], your_style, landing: :top)
    + written([:praise], Resident.grimsby.style())
    + written([:threaten, :insinuate, :invite, :earplugs, :comfort], your_style, landing: :top)
  tab = open_game(game_at(:reveal, moves))
  raos = ".votes li:nth-child(4)"
  expect tab.texts(css("{raos} span")) == ["Dr. Rao accused Mr. Grimsby"]
  expect tab.texts(css("{raos} p")) == ["Pro-kettle notes held against Mr. Grimsby:"]
  links: List<(Text, Text)> = [
    ("Tue", "the kettle's high C made me weep"),
    ("Tue", "my kettle has a gift"),
    ("Thu", "my kettle has read your notes"),
    ("Sat", "my kettle opens in Milan in May"),
  ]
  expect tab.texts(css("{raos} button")) == links.map(((night, words)) => "{night}: “{words}”")
  for (night, words) in links {
    tab.click(css("{raos} button", showing: words))
    expect tab.has_text(css("dialog h2"), "A note from {night}")
    expect tab.name_of(css(".this .sheet")).lower_ascii().contains(words.lower_ascii())
    expect tab.texts(css(".evidence h3")) == ["Dr. Rao thinks it's from Mr. Grimsby"]
    tab.click("Close")
  }
}

test "no two notes that a voter could hold against anyone begin with the same words" {
  openings = Message.all.filter(it => it.stance != :neutral).map(it => Text(it.first))
    + Clue.all.map(it => Text(it.first))
  expect openings.size == 6 and Set.of(openings).size == 6
}

// All that the reveal says of one resident's vote.
fn vote_of(tab: BrowserTab, voter: Resident) -> List<Text> {
  tab.texts(css(".votes li:nth-child({Int(voter) + 1}) :is(span, p, button, small)"))
}

test "a confession counts as one against someone who isn't an enemy" {
  tab = open_game(game_at(:reveal, lone_confession, accused: :neighbor(:rao)))
  expect vote_of(tab, :pym) == [
    "Mrs. Pym accused Dex",
    "Pro-kettle notes held against Dex:",
    "Tue: “my kettle has a gift”",
    "counted as 1",
    "Thu: “my kettle has read your notes”",
    "counted as 1",
  ]
  expect vote_of(tab, :valeska).join(" ").ends_with("Sun: “the kettle is mine” counted as 1")
}

test "against an enemy, a note counts as two and a confession as three, even after a reload" {
  tab = open_game(game_at(:meeting, enemys_confession))
  tab.click(role(:radio, "Dr. Rao"))
  tab.click("Accuse Dr. Rao")
  for _ in 0..2 {
    expect vote_of(tab, :pym) == [
      "Mrs. Pym accused Dr. Rao",
      "Pro-kettle notes held against Dr. Rao, an enemy:",
      "Sun: “the kettle is mine”",
      "counted as 3",
    ]
    expect vote_of(tab, :valeska)[2..] == [
      "Tue: “my kettle has a gift”",
      "counted as 2",
      "Sun: “the kettle is mine”",
      "counted as 3",
    ]
    expect vote_of(tab, :grimsby)[..2]
      == ["Mr. Grimsby accused Dr. Rao", "Pro-kettle notes held against Dr. Rao:"]
    expect tab.texts(css("h2")) == ["The meeting blames Dr. Rao"]
    expect tab.has_text(css(".outcome"), "With 5 of the 6 votes.")
    tab.reload()
  }
}

test "a vote names the friends who were blamed for a pro-kettle note and spared" {
  expect case_against(week_of(popular_owner).board, :rao, :neighbor(:grimsby)).size == 3
  tab = open_game(game_at(:reveal, popular_owner, accused: :neighbor(:rao)))
  (grimsbys, raos) = (vote_of(tab, :grimsby), vote_of(tab, :rao))
  expect grimsbys[0] == "Mr. Grimsby accused Madame Valeska"
  expect grimsbys.last() == "Spared you and Dr. Rao, out of friendship."
  expect raos[0] == "Dr. Rao accused the attic tenant"
  expect raos.last() == "Spared Mr. Grimsby, out of friendship."
}

test "a resident who blames only a friend abstains, and names them" {
  tab = open_game(game_at(:reveal, written(Message.all[..7], Resident.grimsby.style())))
  expect vote_of(tab, :rao) == ["Dr. Rao abstained", "Spared Mr. Grimsby, out of friendship."]
}

test "two friends who follow you are enough to convict" {
  tab = open_game(game_at(:reveal, two_allies, accused: :neighbor(:grimsby)))
  for friend in [Resident.pym, Resident.rao] {
    expect vote_of(tab, friend)
      == ["{friend.title} accused Mr. Grimsby", "Followed your vote, as your friend."]
  }

  expect tab.texts(css("h2")) == ["The meeting blames Mr. Grimsby"]
  expect tab.has_text(css(".outcome"), "With 3 of the 6 votes.")
}

test "the kettle's owner follows you like any friend, and then names nobody as spared" {
  tab = open_game(game_at(:reveal, popular_owner, accused: :neighbor(:dex)))
  expect vote_of(tab, :grimsby)
    == ["Mr. Grimsby accused Dex", "Followed your vote, as your friend."]
  expect tab.texts(css("h2")) == ["The meeting blames Dex"]
  expect tab.has_text(css(".outcome"), "With 3 of the 6 votes.")
}
