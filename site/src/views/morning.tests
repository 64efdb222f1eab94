import test_tabs { BrowserTab, css, open_tab, role }
import ../helpers { game_at, open_game, spend_night, write }
import ../rules/kettle { Kettle }
import ../rules/people { your_style }
import ../rules/plots { crossed_deeds, enemys_confession, framing_dex, two_allies, written }
import ../rules/style { Trait }

with test_tabs

test "the first night goes as README.md shows, whoever owns the kettle" {
  set_time_limit(120s)
  kettle = Kettle { owner: Resident.all[each(0..5)], tell: Trait.all[each(0..5)] }
  tab = open_game(game_at(:night, [], kettle: kettle))
  write(tab, ["Complain", "Write like Rao"])
  expect tab.is_visible("Your note was in the lobby, where everyone read it.")
  expect tab.texts(css(".reaction strong")) == [
    "Mr. Grimsby thinks it's from Dr. Rao",
    "Mrs. Pym thinks it's from Dr. Rao",
    "Dex thinks it's from Dr. Rao",
    "Dr. Rao fears she wrote it in her sleep",
    "Madame Valeska thinks it's from Dr. Rao",
  ]
  expect tab.texts(css(".deed"))[0] == "Leaves a regulation fruitcake at Dr. Rao's door."
  expect tab.texts(css(".stamps li")) == ["The perfect forgery"]

  tab.click("Why does Mrs. Pym think so?")
  expect tab.texts(css(".reason"))
    == ["The closest note she had seen scores 5 of 5, and was signed by Dr. Rao."]
  expect tab.texts(css(".line-up li:has(small) > :is(span, small)"))
    == ["The attic tenant", "no notes yet"]
  tab.click("Close")
  tab.click("Wait for nightfall")
  expect tab.is_visible("Tuesday night, 3 a.m.")
}

test "a mixed note divides the building, and each deed goes to the suspect's door" {
  tab = open_tab("/")
  write(tab, ["Write like Pym", "Pen: Marker", "Paper: Pizza box", "Punctuation: Full stops"])

  // Mr. Grimsby gives two points each to Mrs. Pym's card and to yours, which is the later.
  expect tab.texts(css(".reaction strong")) == [
    "Mr. Grimsby thinks it's from you",
    "Mrs. Pym fears she wrote it in her sleep",
    "Dex fears they wrote it in their sleep",
    "Dr. Rao thinks it's from Dex",
    "Madame Valeska thinks it's from Mrs. Pym",
  ]
  expect tab.texts(css(".deed")) == [
    "Leaves a regulation fruitcake at your door.",
    "Retaliates with Gerald the gnome at her own door.",
    "Pins up an answer.",
    "Pins up an answer.",
    "Retaliates with three dead roses at Mrs. Pym's door.",
  ]
  faces = [1, 2, 3, 4, 5].filter_map(
    row => tab.attribute(css(".reaction:nth-child({row}) .delivery .portrait"), "data-person")
  )
  expect faces == ["you", "pym", "dex", "dex", "pym"]
  scores = [1, 2, 3, 4, 5].map(row => tab.count(css(".reaction:nth-child({row}) .lit")))
  expect scores == [2, 3, 3, 3, 3]
  expect tab.texts(css("figcaption")) == ["Dex's answer", "Dr. Rao's answer"]
}

test "a note on the top landing has two readers" {
  tab = open_tab("/")
  write(tab, ["Invite to tea", "Write like A phantom", "Top landing, 2 readers"])
  expect tab.is_visible(
    "Your note was on the top landing, so Mr. Grimsby, Mrs. Pym and Dex never saw it."
  )
  expect tab.texts(css(".deed"))
    == ["Leaves a carrot cake at the attic door.", "Pins up an answer."]
}

test "the kettle's owner writes on the second night" {
  tab = open_tab("/")
  spend_night(tab, [])
  write(tab, ["Review it"])
  expect tab.is_visible("Wednesday morning")
  expect tab.texts(css("figcaption"))
    == ["Mrs. Pym's answer", "From the kettle's owner, in disguise"]
}

test "a cake for an enemy is eaten, and is on no doorstep" {
  tab = open_game(game_at(:morning, framing_dex))
  expect tab.texts(css(".reaction:first-child .account > *")) == [
    "Mr. Grimsby thinks it's from Dex",
    "Eats a regulation fruitcake rather than leave it for an enemy.",
    "The recipient is not in good standing. I have disposed of it internally.",
  ]
  expect tab.count(css(".reaction:first-child .crumbs")) == 1
  expect tab.count(css(".doorway .cake")) == 4
  tab.click(role(:tab, "Neighbors"))
  expect tab.texts(css("[data-person=dex] .doorstep")) == ["On the doorstep: 4 cakes and 6 pranks."]
  expect tab.texts(css("[data-person=grimsby] .doorstep")) == ["Nothing on the doorstep."]
}

test "a cake that crosses with a second prank is delivered" {
  tab = open_game(game_at(:morning, crossed_deeds))
  expect tab.texts(css(".deed"))[..3] == [
    "Retaliates with a traffic cone at Dex's door.",
    "Pins up an answer.",
    "Leaves an experimental brownie at Mr. Grimsby's door.",
  ]
  expect tab.count(css(".crumbs")) == 0
}

test "of two who bake for one suspect, only the enemy eats theirs" {
  tab = open_game(game_at(:morning, enemys_confession))
  expect tab.texts(css(".deed"))[2] == "Leaves an experimental brownie at Dr. Rao's door."
  expect tab.texts(css(".deed"))[4] == "Eats a red velvet cake rather than leave it for an enemy."
}

// The remarks of those who eat their cakes.
fn mouthfuls(tab: BrowserTab) -> List<Text> { tab.texts(css(".reaction:has(.crumbs) q")) }

test "enemies of yours eat their cakes, each in their own words, and none reaches your doorstep" {
  moves = written([:complain, :threaten, :praise, :request, :invite], your_style)
  thursday = open_game(game_at(:morning, moves[..3]))
  expect thursday.is_visible("Thursday morning")
  expect mouthfuls(thursday) == ["Feed my nemesis? I devoured it on the stairs, weeping!"]

  saturday = open_game(game_at(:morning, moves), browser: "other")
  expect saturday.is_visible("Saturday morning")
  expect mouthfuls(saturday) == [
    "It would only be wasted on them. Gerald had the jam.",
    "Contraindicated in this patient. I took the full dose myself.",
  ]
  saturday.click(role(:tab, "Neighbors"))
  expect saturday.texts(css("[data-person=you] .doorstep"))
    == ["You're in Flat 3. On the doorstep: 4 cakes and 9 pranks."]
}

fn gossip(tab: BrowserTab) -> List<Text> { tab.texts(css(".gossip summary")) }

test "a morning announces just the pairs whose terms it changed" {
  set_time_limit(120s)
  tab = open_game(game_at(:night, []))
  write(tab, ["Review it", "Write like Dex"])
  expect tab.is_visible("Tuesday morning") and tab.count(css(".gossip")) == 0
  tab.click("Wait for nightfall")
  write(tab, ["Request Wagner"])
  expect gossip(tab) == [
    "Mr. Grimsby and Dex are now enemies −2",
    "Dex and Dr. Rao are now enemies −2",
    "Dex and Madame Valeska are now friends +2",
  ]
  tab.click("Wait for nightfall")
  write(tab, ["Complain"])
  expect gossip(tab) == ["Dex and Madame Valeska are no longer friends +1"]
}

test "a prank and a cake on one morning are counted together, and make no enemies" {
  tab = open_game(game_at(:morning, crossed_deeds))
  expect gossip(tab) == ["Dex and Madame Valeska are now friends +2"]
}

test "the last morning can still end a friendship" {
  tab = open_game(game_at(:morning, enemys_confession))
  expect gossip(tab) == ["Mr. Grimsby and Dr. Rao are no longer friends +1"]
}

test "your pairs are announced, and so are the tenant's" {
  tab = open_game(game_at(:morning, two_allies[..2]))
  expect gossip(tab)[..2]
    == ["You and Mrs. Pym are now friends +2", "You and Dex are now enemies −2"]
  other = open_game(game_at(:morning, two_allies[..5]), browser: "other")
  expect gossip(other) == ["Madame Valeska and the attic tenant are now enemies −2"]
}
