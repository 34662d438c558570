// The page as a whole. Each subject has a file of tests of its own, and gestures.tests has the
// steps that they share.
import test_tabs { css, open_tab }

with test_tabs

test "the page fits a phone and a tablet" {
  tab = open_tab("/")
  tab.resize(each(360, 820), 800)
  expect not tab.overflows_horizontally(css("html"))
}

test "clicking about at random breaks nothing" {
  set_time_limit(180s)
  tab = open_tab("/")
  tab.set_frame_rate(4)
  tab.run_random_steps(40)
}

test "nor does clicking about with Move" {
  set_time_limit(180s)
  tab = open_tab("/")
  tab.set_frame_rate(4)
  for name in ["Pia’s neck", "Move"] { tab.click(name) }
  tab.run_random_steps(40)
}
