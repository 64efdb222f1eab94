import test_tabs { BrowserTab, css, open_tab }
import ../helpers { open_game, played, spend_night, write }
import ../rules/people { phantom_style }
import ../rules/plots { grimsbys_kettle, written }

with test_tabs

fn at_door(tab: BrowserTab, person: Str, thing: Str) -> Int {
  tab.count(css(".doorway[data-person={person}] .{thing}"))
}

test "cakes and pranks pile up at the doors of the blamed" {
  tab = open_tab("/")
  spend_night(tab, ["Complain", "Write like Rao"])
  spend_night(tab, ["Invite to tea"])
  write(tab, ["Sympathize", "Write like A phantom", "Top landing, 2 readers"])
  expect (at_door(tab, "rao", "cake"), at_door(tab, "rao", "prank")) == (3, 3)
  expect (at_door(tab, "tenant", "cake"), at_door(tab, "tenant", "prank")) == (1, 0)
  expect tab.count(css(".doorway .cake, .doorway .prank")) == 7
}

test "the picture shows where the notes are, who read the last one, and whom they suspect" {
  tab = open_tab("/")
  write(tab, ["Write like A seafarer", "Pen: Fountain pen", "Middle landing, 3 readers"])
  expect ["lobby", "middle", "top"].map(it => tab.count(css("[data-landing={it}] .slip")))
    == [6, 3, 0]
  expect ["grimsby", "pym", "dex", "rao"].map(it => at_door(tab, it, "occupant")) == [0, 0, 1, 1]
  expect tab.attribute(css("[data-thinker=dex] .thought"), "data-person") == "pym"
  expect tab.attribute(css("[data-thinker=rao] .thought"), "data-person") == "tenant"
  expect tab.attribute(css(".apparition"), "opacity") == "0.4"
}

const haunted_week =
  written([:invite, :earplugs, :comfort, :complain, :praise, :request, :confess], phantom_style)

test "ten cakes at the attic door hide none of the tenant's name" {
  name = each("The Dowager Countess", "W".repeat(22))
  var progress = played(grimsbys_kettle, haunted_week)
  progress.name_tenant(name)
  tab = open_game(progress)
  tab.set_reduced_motion(true)
  expect (at_door(tab, "tenant", "cake"), at_door(tab, "tenant", "prank")) == (10, 11)
  letters = tab.bounding_box(css(".doorway[data-person=tenant] > text", text: name))
  expect not tab.bounding_boxes(css(".cake, .prank")).any(thing => thing.overlaps(letters))
}
