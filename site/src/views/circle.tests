import test_tabs { BrowserTab, css }
import ../helpers { game_at, open_neighbors }
import ../rules/plots { framing_dex, lone_confession, popular_owner }

with test_tabs

// The faces that each line of one kind runs between, going by where they're drawn.
fn joined_by(tab: BrowserTab, line: Str) -> List<Text> {
  centers = everyone.filter_map(
    person => tab.attribute(css(".ring [data-person={slug(person)}]"), "transform")
      ?.replace("translate(", "")
      .replace(")", "")
  )
  expect Set.of(centers).size == 7
  var found = List<Text>()
  for from, one in everyone {
    for to, other in everyone {
      if tab.count(css(".ring {line}[d='M{centers[from]}L{centers[to]}']")) > 0 {
        found.push("{slug(one)} {slug(other)}")
      }
    }
  }

  expect tab.count(css(".ring {line}")) == found.size
  found
}

test "solid lines join the faces of friends, and dashed ones those of enemies" {
  tab = open_neighbors(game_at(:morning, popular_owner))
  expect joined_by(tab, ".tie:not([stroke-dasharray])")
    == ["you grimsby", "grimsby pym", "grimsby rao"]
  expect joined_by(tab, ".tie[stroke-dasharray]") == ["you pym", "you valeska", "grimsby dex"]
}

test "one cake or one prank draws no line" {
  tab = open_neighbors(game_at(:morning, framing_dex[..1]))
  expect joined_by(tab, ".tie").is_empty()
  expect tab.name_of(css(".ring")) == "Nobody has a friend or an enemy."
}

test "the picture names the tenant, and tells a screen reader what it shows" {
  tab = open_neighbors(game_at(:morning, lone_confession))
  tab.type("Name on the doorbell", "Captain Nobody")
  expect tab.texts(css(".circle .name"))
    == ["Captain Nobody (attic)", "You", "Grimsby", "Pym", "Dex", "Rao", "Valeska"]
  expect tab.name_of(css(".ring"))
    == "Dr. Rao and Captain Nobody (attic) are friends. Madame Valeska and Captain Nobody (attic) are enemies."
}

test "on a small phone, every name is large enough to read, and clear of the others" {
  set_time_limit(120s)
  tab = open_neighbors(game_at(:morning, popular_owner))
  tab.resize(320, 640)
  tab.type("Name on the doorbell", "W".repeat(22))
  names = tab.bounding_boxes(css(".circle .name"))
  expect names.size == 7 and not tab.overflows_horizontally(css("html, .circle p, summary"))
  for at, name in names {
    expect name.height >= 14.0 and name.x >= 0.0 and name.x + name.width <= 320.0
    expect not names[..at].any(other => other.overlaps(name))
  }
}
