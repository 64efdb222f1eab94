import test_tabs { css, open_tab, role }
import ../helpers { play_week, write }
import ../rules/plots { attic_confession }

with test_tabs

test "a morning stamps only the mischief that's new, and the list keeps all of it" {
  tab = open_tab("/")
  write(tab, ["Complain", "Write like Valeska"])
  expect tab.texts(css(".stamps li")) == ["The perfect forgery"]
  tab.click("Wait for nightfall")
  write(tab, ["Threaten", "Write like Pym"])
  expect tab.texts(css(".stamps li")) == ["Feud"]
  tab.click(role(:tab, "Mischief 2/10"))
  expect tab.texts(css(".goals .done b")) == ["The perfect forgery", "Feud"]
}

test "the reveal sums up the week's mischief" {
  set_time_limit(120s)
  tab = open_tab("/")
  play_week(tab, attic_confession)
  tab.click(role(:radio, "The attic tenant"))
  tab.click("Accuse the attic tenant")
  expect tab.texts(css(".stamps li"))
    == ["Just desserts", "The perfect forgery", "A quiet word", "The lodger", "Scapegoat"]
  expect tab.is_visible("You managed 5 of the 10 kinds of mischief")
}
