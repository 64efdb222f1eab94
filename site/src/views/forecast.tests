import test_tabs { css, role }
import ../helpers { forecast_lines, forecast_marks, game_at, open_game, open_neighbors }
import ../rules/kettle { Kettle }
import ../rules/people { everyone }
import ../rules/plain { plain_forecast }
import ../rules/plots { crossed_deeds, framing_dex, popular_owner, two_allies }
import ../rules/wording { capitalized }

with test_tabs

test "Neighbors says whom each resident would accuse" {
  expect forecast_lines(open_neighbors(game_at(:morning, framing_dex[..2]))) == [
    "Mr. Grimsby would accuse Dex",
    "Mrs. Pym would accuse Dex",
    "Dex would accuse Mrs. Pym",
    "Dr. Rao would accuse Dex",
    "Madame Valeska would accuse Dr. Rao",
  ]
}

test "a resident spares a friend only while the friendship lasts" {
  expect forecast_lines(open_neighbors(game_at(:morning, framing_dex)))[4]
    == "Madame Valeska would accuse Dex"
}

test "with no notes, or only a friend's, a resident would abstain" {
  progress = each(game_at(:night, []), game_at(:morning, crossed_deeds))
  expect forecast_lines(open_neighbors(progress))[4] == "Madame Valeska would abstain"
}

test "with no seat chosen the meeting goes by the notes, as Neighbors does until the accusation" {
  set_time_limit(120s)
  on_the_notes: List<Text> = [
    "Mr. Grimsby would accuse Mrs. Pym",
    "Mrs. Pym would accuse Dex",
    "Dex would accuse Mrs. Pym",
    "Dr. Rao would accuse Mr. Grimsby",
    "Madame Valeska would accuse the attic tenant",
  ]
  tab = open_game(game_at(:meeting, two_allies))
  expect forecast_lines(tab) == on_the_notes and tab.texts(css(".prospect")).join("") == ""
  tab.click(role(:radio, "Madame Valeska"))
  expect forecast_lines(tab) != on_the_notes
  tab.click(role(:tab, "Neighbors"))
  expect forecast_lines(tab) == on_the_notes
  expect forecast_marks(tab) == ["", "Your friend", "", "Your friend", ""]
  tab.click(role(:tab, "Meeting"))
  tab.click("Accuse Madame Valeska")
  tab.click(role(:tab, "Neighbors"))
  expect tab.count(css(".forecast")) == 0 and tab.count(css(".ring")) == 1
}

test "the meeting forecasts the votes and the verdict for the chosen seat" {
  set_time_limit(120s)
  (follower, loner) = ("Your friend, following you", "Your friend, but going by the notes")
  tab = open_game(game_at(:meeting, two_allies))
  for (seat, pyms, pyms_mark, raos_mark, outcome) in [
    (
      "Mr. Grimsby",
      "Mr. Grimsby",
      follower,
      follower,
      "The meeting would blame Mr. Grimsby, with 3 of the 6 votes.",
    ),
    ("Dr. Rao", "Dr. Rao", follower, loner, "The vote would be tied."),
    ("You", "Dex", loner, loner, "The meeting would blame Mrs. Pym, with 2 of the 6 votes."),
  ] {
    tab.click(role(:radio, seat))
    expect forecast_lines(tab) == [
      "Mr. Grimsby would accuse Mrs. Pym",
      "Mrs. Pym would accuse {pyms}",
      "Dex would accuse Mrs. Pym",
      "Dr. Rao would accuse Mr. Grimsby",
      "Madame Valeska would accuse the attic tenant",
    ]
    expect forecast_marks(tab) == ["", pyms_mark, "", raos_mark, ""]
    expect tab.texts(css(".prospect")) == [outcome]
  }
}

test "for any seat, and whoever owns the kettle, the reveal is the same as the last forecast" {
  set_time_limit(120s)
  seat = each(0..7)
  kettle = Kettle { owner: Resident.all[seat % 5], tell: :pen }
  progress = game_at(:meeting, each(two_allies, popular_owner), kettle: kettle)
  tab = open_game(progress)
  tab.click(role(:radio, capitalized(everyone[seat].called(none))))
  (promised, outcome) = (forecast_lines(tab), tab.texts(css(".prospect"))[0])
  expect promised == plain_forecast(progress.week(), everyone[seat])

  tab.click(css(".hint button"))
  votes =
    tab.texts(css(".votes span"))[..5].map(it => it.replace("suspected nobody else, and ", ""))
  expect votes == promised.map(
    it => it.replace("would accuse", "accused").replace("would abstain", "abstained")
  )
  (heading, count) = outcome.cut_text(", with ")
  expect tab.texts(css("h2"))
    == [heading.replace("would blame", "blames").replace("would be tied.", "is tied")]
  if count is some(share) { expect tab.has_text(css(".outcome"), "With {share}") }
}
