import test_tabs { open_tab }

with test_tabs

test "the page survives random play" {
  set_time_limit(3m)
  open_tab("/").run_random_steps(60)
}
