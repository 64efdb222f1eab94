import test_tabs { css, open_tab }

test "the signed notes are on show" with test_tabs {
  tab = open_tab("/")
  expect tab.count(css(".sheet")) == 6
  expect tab.attribute(css(".columns > :first-child .portrait"), "data-person") == "grimsby"
}
