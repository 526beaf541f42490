import test_tabs { open_tab }

with test_tabs

test "the page survives random play" { open_tab("/").run_random_steps(60) }
