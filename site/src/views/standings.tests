import test_tabs { BrowserTab, css, role }
import ../art/faces { slug }
import ../helpers { game_at, open_neighbors, require_chromium }
import ../rules/people { your_style }
import ../rules/plain { plain_standings }
import ../rules/plots {
  crossed_deeds, enemys_confession, framing_dex, lone_confession, popular_owner, two_allies,
  week_of, written,
}
import ../rules/wording { capitalized }

with test_tabs

fn card(person: Person) -> Text { ".dossier[data-person={slug(person)}]" }

fn standings_of(tab: BrowserTab, person: Person) -> List<Text> {
  tab.texts(css("{card(person)} summary"))
}

const dex = Person.neighbor(:dex)

test "a standing is on both cards, and opens to just what was left between the two" {
  tab = open_neighbors(game_at(:morning, framing_dex[..2]))
  expect standings_of(tab, dex)
    == ["Mr. Grimsby, enemies −2", "Dr. Rao, enemies −2", "Madame Valeska, friends +2"]
  expect standings_of(tab, :neighbor(:valeska)) == ["Dex, friends +2"]
  expect standings_of(tab, :neighbor(:pym)).is_empty() and standings_of(tab, :you).is_empty()
  expect tab.texts(css(".standing li")).is_empty()
  tab.click(css("{card(dex)} summary", showing: "Valeska"))
  expect tab.texts(css(".standing li")) == [
    "Tue morning: Madame Valeska left a red velvet cake at Dex's door +1",
    "Wed morning: Madame Valeska left a red velvet cake at Dex's door +1",
  ]
}

test "each cake and prank opens its doer's guess at that night's note" {
  tab = open_neighbors(game_at(:morning, crossed_deeds))
  tab.click(css("{card(dex)} summary", showing: "Grimsby"))
  for (deed, night, guess) in [
    (
      "Tue morning: Mr. Grimsby left a traffic cone at Dex's door",
      "Monday",
      "Mr. Grimsby thinks it's from Dex",
    ),
    (
      "Wed morning: Mr. Grimsby left a traffic cone at Dex's door",
      "Tuesday",
      "Mr. Grimsby thinks it's from Dex",
    ),
    (
      "Wed morning: Dex left an experimental brownie at Mr. Grimsby's door",
      "Tuesday",
      "Dex thinks it's from Mr. Grimsby",
    ),
  ] {
    tab.click(deed)
    expect tab.texts(css("dialog h2")) == ["A note from {night}, in the lobby"]
    expect tab.texts(css(".evidence h3")) == [guess]
    tab.click("Close")
  }
}

test "in Chromium, the keyboard opens a standing and then a guess, and the focus comes back" {
  set_time_limit(120s)
  tab = open_neighbors(game_at(:morning, framing_dex[..2]))
  require_chromium(tab)
  key = each("enter", "space")
  tab.press_in(css("{card(:neighbor(:rao))} summary"), key)
  tab.press("tab")
  tab.press(key)
  expect tab.texts(css(".evidence h3")) == ["Dr. Rao thinks it's from Dex"]
  tab.press("escape")
  expect tab.is_focused("Tue morning: Dr. Rao left an armed alarm clock at Dex's door")
}

test "your own standings are shown, until a new week clears them" {
  tab = open_neighbors(game_at(:morning, two_allies))
  expect standings_of(tab, :you)
    == ["Mrs. Pym, friends +2", "Dex, enemies −2", "Dr. Rao, friends +2"]
  expect standings_of(tab, dex) == ["You, enemies −2", "Dr. Rao +1"]
  tab.click("Start over")
  tab.click("Take them down")
  tab.click(role(:tab, "Neighbors"))
  expect tab.count(css(".dossier")) == 7 and tab.count(css(".standing")) == 0
}

test "a cake and a prank that cancel out are still shown" {
  tab = open_neighbors(game_at(:morning, written([:invite, :praise], your_style, landing: :top)))
  expect standings_of(tab, :you) == ["Dr. Rao 0", "Madame Valeska +1"]
}

test "the tenant's standings follow the name on the doorbell" {
  tab = open_neighbors(game_at(:morning, lone_confession))
  expect standings_of(tab, :tenant) == ["Dr. Rao, friends +3", "Madame Valeska, enemies −3"]
  tab.type("Name on the doorbell", "Captain Nobody")
  expect standings_of(tab, :neighbor(:rao)).last() == "Captain Nobody (attic), friends +3"
  expect standings_of(tab, :neighbor(:valeska)).last() == "Captain Nobody (attic), enemies −3"
}

test "an open standing stays open while the tenant is renamed" {
  tab = open_neighbors(game_at(:morning, lone_confession))
  tab.click(css("{card(:neighbor(:rao))} summary", showing: "attic"))
  deeds = tab.texts(css(".standing li"))
  tab.type("Name on the doorbell", "Captain Nobody")
  expect deeds.size == 3 and tab.texts(css(".standing li")) == deeds
}

fn number_ending(line: Str) -> Int {
  line.cut_last(' ').1?.replace("−", "-").to_int() else panic("the line ends with a number")
}

test "every standing of a week is on show, and what it opens to adds up to it" {
  set_time_limit(120s)
  moves = each(popular_owner, enemys_confession)
  (tab, scores) = (open_neighbors(game_at(:morning, moves)), plain_standings(week_of(moves)))
  for person in everyone {
    lines = standings_of(tab, person)
    for other in everyone {
      at = lines.find_where(line => line.starts_with(capitalized(other.called(none)))) else {
        expect scores[(person, other)] == 0
        continue
      }

      row = "{card(person)} .standing:nth-child({at + 1})"
      tab.click(css("{row} summary"))
      expect number_ending(lines[at]) == scores[(person, other)]
      expect tab.texts(css("{row} li")).sum(it => number_ending(it)) == scores[(person, other)]
    }
  }
}
