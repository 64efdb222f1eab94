// "Think it over", at the desk.
import json
import test_tabs { BoundingBox, BrowserTab, css, open_tab, role, wait }
import ../helpers { forecast_lines, forecast_marks, game_at, open_game, spend_night, write }
import ../rules/messages { Message }
import ../rules/people { Resident, phantom_style, your_style }
import ../rules/plots { enemys_confession, framing_dex, mixed_week, written }
import ../rules/week { Move }

with test_tabs

const think = "Think it over"
const friend = "Would be your friend"
const warning = "The kettle's owner will write tonight too. That note isn't counted here, and usually turns some of these votes."

fn think_over(moves: [Move], choices: [Str]) -> BrowserTab {
  tab = open_game(game_at(:night, moves))
  for choice in choices { tab.click(choice) }
  tab.click(think)
  tab
}

fn lines_on_neighbors(tab: BrowserTab) -> List<Text> {
  tab.click(role(:tab, "Neighbors"))
  forecast_lines(tab)
}

const all_abstain: List<Text> = Resident.all.map(voter => "{voter.title} would abstain")

test "the lines follow the message, the habits and the landing, and fold away again" {
  tab = think_over([], [])
  expect forecast_lines(tab) == all_abstain and tab.attribute(think, "aria-expanded") == "true"
  tab.click("Review it")
  expect forecast_lines(tab)
    == Resident.all.map(voter => "{voter.title} would accuse you, instead of abstaining")
  tab.click("Write like Dex")
  expect forecast_lines(tab) == [
    "Mr. Grimsby would accuse Dex, instead of abstaining",
    "Mrs. Pym would accuse Dex, instead of abstaining",
    "Dex would abstain",
    "Dr. Rao would accuse Dex, instead of abstaining",
    "Madame Valeska would accuse Dex, instead of abstaining",
  ]
  tab.click("Top landing, 2 readers")
  expect forecast_lines(tab)
    == all_abstain[..3] + [
      "Dr. Rao would accuse Dex, instead of abstaining",
      "Madame Valeska would accuse Dex, instead of abstaining",
    ]

  // Dr. Rao has an eye for paper, so these two habits outweigh the rest.
  tab.click("Paper: Floral card")
  tab.click("Greeting: Dearest neighbors")
  expect forecast_lines(tab)[3] == "Dr. Rao would accuse Mrs. Pym, instead of abstaining"
  tab.click(think)
  expect tab.count(css(".forecast")) == 0 and tab.attribute(think, "aria-expanded") == "false"
}

test "thinking it over by keyboard changes nothing, and a reload folds the lines" {
  choices = ["Review it", "Write like Dex", "Top landing, 2 readers"]
  tab = think_over([], choices)
  tab.click(think)
  (desk, saved_draft) = (tab.screen(), tab.stored(:local, "draft"))
  tab.press_in(think, each("enter", "space"))
  expect forecast_lines(tab).size == 5 and tab.is_focused(think)
  expect Message.all.all(message => tab.is_enabled(message.label))
  expect tab.is_visible("Mischief 0/10")
  tab.click(role(:tab, "Noticeboard"))
  expect tab.count(css(".cork li")) == 6 and tab.count(css(".label"), showing: "Signed by") == 6
  expect lines_on_neighbors(tab) == all_abstain and tab.count(css(".standing")) == 0
  expect tab.stored(:local, "game") == json.encode(game_at(:night, []))
  expect tab.stored(:local, "draft") == saved_draft

  tab.reload()
  expect tab.is_visible("Monday night, 3 a.m.")
    and tab.screen() == desk
    and forecast_lines(tab).is_empty()
}

test "a prank that would end a friendship turns a vote, and the morning bears it out" {
  tab = think_over(framing_dex[..2], ["Complain", "Write like Dex"])
  unchanged: List<Text> = [
    "Mr. Grimsby would accuse Dex",
    "Mrs. Pym would accuse Dex",
    "Dex would accuse Mrs. Pym",
    "Dr. Rao would accuse Dex",
  ]
  expect forecast_lines(tab) == unchanged + ["Madame Valeska would accuse Dex, instead of Dr. Rao"]
  write(tab, [])
  expect lines_on_neighbors(tab) == unchanged + ["Madame Valeska would accuse Dex"]
}

test "a resident who would have nobody left to accuse would abstain, instead of accusing" {
  tab = think_over(framing_dex[..1], ["Request Wagner", "Write like Dex"])
  expect forecast_lines(tab)[4] == "Madame Valeska would abstain, instead of accusing Dex"
}

test "those who would be your friends are marked" {
  tab = think_over(
    written([:invite], your_style) + written([:complain], phantom_style, landing: :top),
    ["Offer earplugs", "Write like Yourself"],
  )
  votes = forecast_lines(tab)
  expect forecast_marks(tab) == ["", friend, "", friend, ""]
  tab.click("Middle landing, 3 readers")
  expect forecast_marks(tab) == ["", "", "", friend, ""]
  tab.click("Lobby, 5 readers")
  tab.click("Write like Dex")
  expect forecast_marks(tab) == ["", "", "", "", ""]
  expect lines_on_neighbors(tab) == votes
}

test "a friend who would be lost is marked differently" {
  tab = think_over(
    written([:invite, :earplugs], your_style)
      + written([:complain, :threaten], phantom_style, landing: :top),
    ["Review it", "Write like Yourself"],
  )
  thought = forecast_lines(tab)
  expect thought[2] == "Dex would accuse you, instead of Mrs. Pym"
  expect thought[4] == "Madame Valeska would accuse you, instead of Dr. Rao"
  expect forecast_marks(tab) == ["", friend, "", "Would stop being your friend", ""]
  now = lines_on_neighbors(tab)
  expect [0, 1, 3].all(row => thought[row] == now[row])
}

test "a confession counts for more with enemies, and the tenant goes by the name on the bell" {
  set_time_limit(120s)
  tab = think_over(enemys_confession[..6], ["Confess", "Write like Rao"])
  expect forecast_lines(tab) == [
    "Mr. Grimsby would accuse Dr. Rao, instead of Mrs. Pym",
    "Mrs. Pym would accuse Dr. Rao, instead of Dex",
    "Dex would accuse Dr. Rao, instead of Mrs. Pym",
    "Dr. Rao would accuse Mr. Grimsby, instead of abstaining",
    "Madame Valeska would accuse Dr. Rao",
  ]
  tab.click("Write like A phantom")
  now = lines_on_neighbors(tab)
  tab.type("Name on the doorbell", "Captain Nobody")
  tab.click(role(:tab, "Night 7 of 7"))
  expect forecast_lines(tab)
    == ["Mr. Grimsby would accuse Captain Nobody (attic), instead of Mrs. Pym"] + now[1..]
}

test "a confession that would win four votes on Tuesday wins one, as the desk warns" {
  tab = think_over(written([:complain], your_style), ["Confess", "Write like Dex"])
  expect forecast_lines(tab) == [
    "Mr. Grimsby would accuse Dex, instead of abstaining",
    "Mrs. Pym would accuse Dex, instead of abstaining",
    "Dex would abstain",
    "Dr. Rao would accuse Dex, instead of abstaining",
    "Madame Valeska would accuse Dex, instead of abstaining",
  ]
  expect tab.texts(css(".forecast .caveat")) == [warning]
  write(tab, [])
  expect lines_on_neighbors(tab).filter(line => line.ends_with("accuse Dex"))
    == ["Mrs. Pym would accuse Dex"]
}

test "Thursday's lines leave out the owner's note, which turns Mr. Grimsby's vote" {
  tab = think_over(mixed_week[..3], ["Invite to tea", "Write like Yourself"])
  expect not forecast_lines(tab).any(line => line.contains("instead"))
  expect forecast_lines(tab)[0] == "Mr. Grimsby would accuse Madame Valeska"
  write(tab, [])
  expect lines_on_neighbors(tab)[0] == "Mr. Grimsby would accuse you"
}

test "Saturday's lines leave out the owner's note, which turns two votes" {
  tab = think_over(mixed_week[..5], ["Review it", "Write like A seafarer"])
  expect forecast_lines(tab).filter(line => line.contains("instead")) == [
    "Mr. Grimsby would accuse the attic tenant, instead of you",
    "Madame Valeska would accuse the attic tenant, instead of Dr. Rao",
  ]
  write(tab, [])
  morning = lines_on_neighbors(tab)
  expect morning[0] == "Mr. Grimsby would accuse Mrs. Pym"
  expect morning[4] == "Madame Valeska would accuse you"
}

test "the lines start folded on each of the seven nights, and in a new week" {
  set_time_limit(120s)
  tab = open_tab("/")
  for night in 1..=7 {
    expect forecast_lines(tab).is_empty()
    tab.click(think)
    expect forecast_lines(tab).size == 5
    expect tab.has_text(css(".forecast"), "The kettle's owner will write tonight")
      == (night % 2 == 0)
    expect tab.is_visible(warning) == (night % 2 == 0)
    if night < 7 { spend_night(tab, []) }
  }

  tab.click("Start over")
  tab.click("Take them down")
  expect tab.is_visible("Monday night, 3 a.m.") and forecast_lines(tab).is_empty()
}

test "the lines follow another tab's choices, and fold when it pins the note" {
  first = think_over([], [])
  second = open_tab("/")
  expect forecast_lines(second).is_empty()
  second.click("Confess")
  wait(1s)
  expect forecast_lines(first)[0] == "Mr. Grimsby would accuse you, instead of abstaining"
  spend_night(second, [])
  wait(1s)
  expect first.is_visible("Tuesday night, 3 a.m.") and forecast_lines(first).is_empty()
}

// Whether all of a box is in the window, and clear of the note that stays at the top of a phone's.
fn is_in_sight(tab: BrowserTab, box: BoundingBox, window_height: Int) -> Bool {
  box.y >= 0.0
    and box.y + box.height <= F64(window_height)
    and not box.overlaps(tab.bounding_box(css(".preview")))
}

test "on a phone, every line can be read and the note can be pinned, whatever the tenant's name" {
  set_time_limit(120s)
  (model, name) = each(("Rao", ""), ("A phantom", "Captain Nobody"), ("A phantom", "W".repeat(22)))
  tab = open_game(game_at(:night, enemys_confession[..6], tenant_name: name))
  tab.resize(360, 740)
  for choice in ["Confess", "Write like {model}", think] { tab.click(choice) }
  expect tab.has_text(css(".forecast"), name)
  expect not tab.overflows_horizontally(
    css("html, .decide, .decide button, .forecast, .forecast li")
  )
  boxes = tab.bounding_boxes(css(".forecast li, .decide button"))
  expect boxes.size == 7 and boxes.all(box => is_in_sight(tab, box, 740))
  tab.click("Pin it up")
  expect tab.is_visible("Monday morning")
}

test "unfolding shows the lines and keeps the focus in sight, in any window" {
  set_time_limit(120s)
  (width, height) = each((360, 740), (640, 400), (900, 600), (1280, 800))
  tab = open_game(game_at(:night, []))
  tab.resize(width, height)
  tab.focus("Pin it up")
  tab.press("tab")
  tab.press("enter")
  expect tab.is_focused(think) and is_in_sight(tab, tab.bounding_box(think), height)
  expect is_in_sight(tab, tab.bounding_box(css(".forecast li:first-child")), height)
}
