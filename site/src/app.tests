import test_tabs { css, open_tab }
import ./helpers { open_stall }

with test_tabs

test "the largest stall and its buttons fit a phone, a tablet and a laptop" {
  set_time_limit(120s)
  tab = open_tab("/")
  open_stall(tab, 12)
  for (width, height) in [(360, 740), (800, 1100), (1024, 700), (1366, 650)] {
    tab.resize(width, height)
    for part in [".line", ".stage", ".tools", "nav"] {
      box = tab.bounding_box(css(part))
      expect box.x >= 0.0 and box.x + box.width <= F64(width) and box.y + box.height <= F64(height)
    }
  }
}

test "clicking about at random breaks nothing" {
  set_time_limit(120s)
  tab = open_tab("/")
  tab.run_random_steps(200)
  expect tab.count(css("#scene")) == 1
}
