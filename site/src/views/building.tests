import test_tabs { BrowserTab, css, open_tab }
import ../helpers { spend_night, write }

with test_tabs

fn at_door(tab: BrowserTab, person: Str, thing: Str) -> Int {
  tab.count(css(".doorway[data-person={person}] .{thing}"))
}

test "cakes and pranks pile up at the doors of the blamed" {
  tab = open_tab("/")
  spend_night(tab, ["Complain", "Write like Rao"])
  spend_night(tab, ["Invite to tea"])
  write(tab, ["Sympathize", "Write like A phantom", "Top landing, 2 readers"])
  expect (at_door(tab, "rao", "cake"), at_door(tab, "rao", "prank")) == (3, 3)
  expect (at_door(tab, "tenant", "cake"), at_door(tab, "tenant", "prank")) == (1, 0)
  expect tab.count(css(".doorway .cake, .doorway .prank")) == 7
}

test "the picture shows where the notes are, who read the last one, and whom they suspect" {
  tab = open_tab("/")
  write(tab, ["Write like A seafarer", "Pen: Fountain pen", "Middle landing, 3 readers"])
  expect ["lobby", "middle", "top"].map(it => tab.count(css("[data-landing={it}] .slip")))
    == [6, 3, 0]
  expect ["grimsby", "pym", "dex", "rao"].map(it => at_door(tab, it, "occupant")) == [0, 0, 1, 1]
  expect tab.attribute(css("[data-thinker=dex] .thought"), "data-person") == "pym"
  expect tab.attribute(css("[data-thinker=rao] .thought"), "data-person") == "tenant"
  expect tab.attribute(css(".apparition"), "opacity") == "0.4"
}
