// The page as a whole. A view's tests are beside it, and other subjects have their own files here.
import test_tabs { open_tab }
import ./helpers { spend_night }

with test_tabs

test "pressing things at random breaks nothing" {
  set_time_limit(120s)
  tab = open_tab("/")
  spend_night(tab, [])
  tab.run_random_steps(80)
}
