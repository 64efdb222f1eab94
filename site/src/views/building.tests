import json
import test_tabs { BrowserTab, css, open_tab, wait }
import ../helpers { game_at, open_game, spend_night, write }
import ../rules/people { Resident, phantom_style }
import ../rules/plots { haunted_week }
import ../rules/week { Move }

with test_tabs

fn at_door(tab: BrowserTab, person: Str, thing: Str) -> Int {
  tab.count(css(".doorway[data-person={person}] .{thing}"))
}

test "at the desk, the picture marks the chosen landing, and shuts the doors of those below it" {
  tab = open_game(game_at(:night, []))
  for (choice, landing, shut) in [
    ("Lobby, 5 readers", "lobby", "tenant"),
    ("Middle landing, 3 readers", "middle", "grimsby pym tenant"),
    ("Top landing, 2 readers", "top", "grimsby pym dex tenant"),
  ] {
    tab.click(choice)
    expect tab.count(css(".aimed-at")) == 1
    expect tab.count(css("[data-landing={landing}] .aimed-at")) == 1
    for person in ["you", "grimsby", "pym", "dex", "rao", "valeska", "tenant"] {
      doorknobs = tab.count(css(".doorway[data-person={person}] > circle"))
      expect (doorknobs, at_door(tab, person, "occupant"))
        == if shut.contains(person) { (1, 0) } else { (0, 1) }
    }

    expect tab.texts(css(".doorway[data-person=tenant] > text")) == ["To let"]
  }
}

test "cakes and pranks pile up at the doors of the blamed" {
  tab = open_tab("/")
  spend_night(tab, ["Complain", "Write like Rao"])
  spend_night(tab, ["Invite to tea"])
  write(tab, ["Sympathize", "Write like A phantom", "Top landing, 2 readers"])
  expect (at_door(tab, "rao", "cake"), at_door(tab, "rao", "prank")) == (3, 3)
  expect (at_door(tab, "tenant", "cake"), at_door(tab, "tenant", "prank")) == (1, 0)
  expect tab.count(css(".doorway .cake, .doorway .prank")) == 7
}

test "the picture shows where the notes are, who read the last one, and whom they suspect" {
  tab = open_tab("/")
  write(tab, ["Write like A seafarer", "Pen: Fountain pen", "Middle landing, 3 readers"])
  expect ["lobby", "middle", "top"].map(it => tab.count(css("[data-landing={it}] .slip")))
    == [6, 3, 0]
  expect ["grimsby", "pym", "dex", "rao"].map(it => at_door(tab, it, "occupant")) == [0, 0, 1, 1]
  expect tab.attribute(css("[data-thinker=dex] .thought"), "data-person") == "pym"
  expect tab.attribute(css("[data-thinker=rao] .thought"), "data-person") == "tenant"
  expect tab.attribute(css(".apparition"), "opacity") == "0.4"
}

test "ten cakes at the attic door hide none of the tenant's name" {
  name = each("The Dowager Countess", "W".repeat(22))
  tab = open_game(game_at(:morning, haunted_week, tenant_name: name))
  tab.set_reduced_motion(true)
  expect (at_door(tab, "tenant", "cake"), at_door(tab, "tenant", "prank")) == (10, 11)
  letters = tab.bounding_box(css(".doorway[data-person=tenant] > text", text: name))
  expect not tab.bounding_boxes(css(".cake, .prank")).any(thing => thing.overlaps(letters))
}

test "at every door, the name and the pile hide none of each other, however long or tall" {
  set_time_limit(120s)

  // The plate is at its smallest up to 11 letters, and six emoji are wider than that.
  names = ["", "🫖".repeat(6)] + [6, 11, 12, 16, 22].map(letters => "W".repeat(letters))
  style = each(phantom_style, Resident.grimsby.style(), Resident.valeska.style())
  moves = haunted_week.map(move => Move { ..move, style })
  tab = open_tab("/")
  tab.set_reduced_motion(true)
  for nights in 1..=7 {
    for name in if style == phantom_style { names } else { names[..1] } {
      progress = game_at(:morning, moves[..nights], tenant_name: name)
      tab.store(:local, "game", json.encode(progress))
      wait(1s)
      expect name.is_empty() or tab.texts(css(".doorway[data-person=tenant] > text")) == [name]

      piles = tab.bounding_boxes(css(".cake, .prank"))
      for plate in tab.bounding_boxes(css(".doorway > rect")) {
        expect not piles.any(thing => thing.overlaps(plate))
      }

      drawn_later =
        tab.bounding_boxes(css(".doorway > text ~ *, .thought > circle, .thought > g > circle"))
      for letters in tab.bounding_boxes(css(".doorway > text")) {
        expect not drawn_later.any(thing => thing.overlaps(letters))
      }
    }
  }
}
