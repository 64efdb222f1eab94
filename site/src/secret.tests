// Until the accusation, nothing but the habits in the three clues says whose kettle it is.
import test_tabs { BrowserTab, css, role }
import ./art/faces { slug }
import ./helpers { forecast_lines, game_at, open_game }
import ./rules/kettle { Kettle }
import ./rules/messages { Message }
import ./rules/people { Resident, everyone, your_style }
import ./rules/plain { plain_forecast, plain_thoughts }
import ./rules/plots { popular_owner }
import ./rules/progress { Progress, Stage }
import ./rules/style { Trait }
import ./rules/week { Move }
import ./views/cast { character }

with test_tabs

// Each of these notes is a perfect match for a signed one, so no clue sways a guess about it.
const moves = List.filled_by(7, at => Move {
  message: Message.all[at + 2],
  style: if at < 5 { Resident.all[at].style() } else { your_style },
  landing: :lobby,
})

data Look { lines: List<Text>, signs: List<Text>, faces: List<Int>, elements: Int }

// The clues' habits show in the clues, in their captions, and in the picture of the stairwell.
fn may_differ(line: Str) -> Bool {
  line.starts_with("(The stairwell")
    or (line.starts_with("[") and line.lower_ascii().contains("my kettle"))
}

// All else that the page says, whose faces it shows, and how much it draws.
fn look(tab: BrowserTab, progress: Progress) -> Look {
  // Each button gets its own line, so that a clue doesn't excuse the notes beside it.
  var screen = tab.screen().replace(" [", "\n[")
  for clue in progress.week().clues() {
    habits = Trait.all.map(feature => clue.note.style.describe(feature)).join(" · ")
    screen = screen.replace(habits, "HABITS")
  }

  // The guesses at the clues sway the forecast, which may differ only as those guesses call for.
  for line in plain_forecast(progress.week(), none) { screen = screen.replace(line, "FORECAST") }

  Look {
    lines: screen.lines().filter(line => not may_differ(line)).map(line => Text(line)),
    signs: tab.texts(css(".doorway text")),
    faces: everyone.map(person => tab.count(css("[data-person={slug(person)}]"))),
    elements: tab.count(css(".page *")) - tab.count(css(".sheet *, .slip *, .hall > svg > g *")),
  }
}

fn looks_in_each_section(progress: Progress, browser: Str) -> List<Look> {
  tab = open_game(progress, browser: browser)
  var looks: List<Look> = [look(tab, progress)]
  for section in [3, 4] {
    tab.click(css(".toolbar [role=tab]:nth-child({section})"))
    looks.push(look(tab, progress))
  }

  tab.close()
  looks
}

test "the page is the same whoever owns the kettle, apart from the clues' habits" {
  set_time_limit(120s)
  (stage, nights) = each(
    (Stage.morning, 1),
    (Stage.morning, 2),
    (Stage.night, 3),
    (Stage.morning, 4),
    (Stage.morning, 6),
    (Stage.meeting, 7),
  )
  expect_same_looks(stage, moves[..nights])
}

test "an owner makes friends and enemies just as an innocent resident would" {
  set_time_limit(120s)
  (stage, nights) = each((Stage.morning, 4), (Stage.meeting, 7))
  expect_same_looks(stage, popular_owner[..nights])
}

fn expect_same_looks(stage: Stage, so_far: [Move]) {
  var seen = List<List<Look>>()
  for at, owner in Resident.all {
    kettle = Kettle { owner, tell: Trait.all[(at + so_far.size) % 5] }
    seen.push(looks_in_each_section(game_at(stage, so_far, kettle: kettle), owner.name))
    expect seen[at] == seen[0]
  }
}

test "thinking over Tuesday's note tells nothing of the clue that's about to go up" {
  set_time_limit(120s)
  var thoughts = Set<Text>(), mornings = Set<List<Text>>()
  for at, owner in Resident.all {
    kettle = Kettle { owner, tell: Trait.all[at] }
    tab = open_game(game_at(:morning, moves[..1], kettle: kettle), browser: owner.name)
    for press in ["Wait for nightfall", "Review it", "Think it over"] { tab.click(press) }
    expect tab.count(css(".forecast li")) == 5
    thoughts.add(tab.screen())
    tab.click("Pin it up")
    tab.click(role(:tab, "Neighbors"))
    mornings.add(tab.texts(css(".forecast li")))
    tab.close()
  }

  // The clue does turn votes, so counting it would have told the owners apart.
  expect thoughts.size == 1 and mornings.size > 1
}

test "on each night, thinking it over goes by the notes that are up, whoever owns the kettle" {
  set_time_limit(120s)
  night = each(1..8)
  move = Move { ..moves[night - 1], style: your_style }
  var screens = Set<List<Text>>(), has_clue_turned_a_vote = false
  for at, owner in Resident.all {
    kettle = Kettle { owner, tell: Trait.all[(at + night) % 5] }
    var progress = game_at(:night, moves[..night - 1], kettle: kettle)
    tab = open_game(progress, browser: owner.name)
    for press in [move.message.label, "Think it over"] { tab.click(press) }
    thoughts = forecast_lines(tab)
    expect thoughts == plain_thoughts(progress.week(), move)

    // The lines may differ as the earlier clues call for, and nothing else on the desk may.
    var screen = tab.screen()
    for thought in thoughts { screen = screen.replace(thought, "THOUGHT") }
    screens.add(screen.lines().filter(line => not may_differ(line)).map(line => Text(line)))
    tab.close()

    progress.pin(move)
    morning = plain_forecast(progress.week(), none)
    if thoughts.any(thought => not morning.has(thought.cut(',').0)) {
      has_clue_turned_a_vote = true
    }
  }

  // So counting the clue would fail this on each night that has one.
  expect screens.size == 1 and has_clue_turned_a_vote == (night % 2 == 0)
}

test "a resident who sees their own hand in a note says the same, whether or not they wrote it" {
  set_time_limit(120s)
  var guilty = 0, innocent = 0
  for at, owner in Resident.all {
    progress = game_at(:morning, moves[..6], kettle: Kettle { owner, tell: owner.keen_on })
    tab = open_game(progress, browser: owner.name)
    tab.click(role(:tab, "Noticeboard"))
    for clue in progress.week().clues() {
      tab.click(css("[data-note='{clue.id}']"))
      for reader in Resident.all {
        if clue.blamed_by(reader) != :neighbor(reader) { continue }
        tab.click(role(:tab, reader.short))
        expect tab.texts(css(".evidence h3"))
          == ["{reader.title} sees {character(reader).their} own hand, and admits nothing"]
        if reader == owner { guilty += 1 } else { innocent += 1 }
      }

      tab.click("Close")
    }
  }

  expect guilty > 0 and innocent > 0
}
