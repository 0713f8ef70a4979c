import test_tabs { css }
import ./player { differences, open_summit }
import ./pupil

with test_tabs

test "the first draft has two articles in two copies, which differ" {
  tab = open_summit()
  expect tab.count(css(".passage")) == 4
  expect 1 <= differences(tab).size <= 2
}

test "clicking at random breaks nothing" {
  set_time_limit(2m)
  open_summit().run_random_steps(80)
}

test "clicking at random in a lesson breaks nothing" {
  set_time_limit(2m)
  pupil.open_lesson().run_random_steps(80)
}
