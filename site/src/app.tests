import test_tabs { BoundingBox, BrowserTab, css, open_tab }
import ./helpers { open_stall }

with test_tabs

test "the largest stall and its buttons fit a phone, a tablet and a laptop" {
  set_time_limit(120s)
  tab = open_tab("/")
  open_stall(tab, 12)
  for (width, height) in [(360, 740), (800, 1100), (1024, 700), (1366, 650)] {
    tab.resize(width, height)
    for part in [".line", ".stage", ".tools", "nav"] {
      box = tab.bounding_box(css(part))
      expect box.x >= 0.0 and box.x + box.width <= F64(width) and box.y + box.height <= F64(height)
    }
  }
}

fn is_on_screen(box: BoundingBox, width: Int, height: Int) -> Bool {
  0.0 <= box.x < box.x + box.width <= F64(width)
    and 0.0 <= box.y < box.y + box.height <= F64(height)
}

// Names each part that's needed to play, and is off the screen or under another.
fn out_of_view(tab: BrowserTab, width: Int, height: Int) -> List<Text> {
  var parts = List<(Str, BoundingBox)>(), faults = List<Text>()
  for name in [".piece .skin", ".tag", ".bubble", "#caption", "#pulls", ".tools button", "header"] {
    boxes = tab.bounding_boxes(css(name))
    if boxes.is_empty() { faults.push("{name} is missing") }
    for box in boxes { parts.push((name, box)) }
  }

  for (name, box) in parts {
    if not is_on_screen(box, width, height) { faults.push("{name} is off the screen") }
    for (other, other_box) in parts {
      if name < other and box.overlaps(other_box) { faults.push("{name} overlaps {other}") }
    }
  }

  faults
}

test "the largest stall is all in view on a phone held sideways" {
  tab = open_tab("/")
  tab.set_reduced_motion(true)
  tab.resize(844, 390)
  open_stall(tab, 12)
  expect [".piece", ".order", ".tools button"].map(part => tab.count(css(part))) == [28, 5, 3]
  expect out_of_view(tab, 844, 390) == []
}

test "clicking about at random breaks nothing" {
  set_time_limit(120s)
  tab = open_tab("/")
  tab.run_random_steps(200)
  expect tab.count(css("#scene")) == 1
}
