import test_tabs { BrowserTab, css, open_blank_tab, open_tab }
import ./drivers { caption, open_stall, pull, share_a_center }

with test_tabs

test "pointing at a tomato shows its avalanche and where it would go" {
  tab = open_tab("/")
  tab.hover(css("#pull-2"))
  expect caption(tab) == "It isn't red, so it's for the sauce."

  // The 9 rolls left, the 7 rolls right, and then the 2 and the 6 slide down the left side.
  expect tab.count(css(".arrow")) == 4 and tab.count(css(".leftward")) == 3
  expect share_a_center(tab, ".marks > g:nth-child(3) .rolling", "#tomato-9 .skin")
  tab.hover(css("#pull-1"))
  expect caption(tab) == "This goes in Mei's bag."
  tab.hover(css("h1"))
  expect tab.count(css(".arrow")) == 0 and tab.texts(css("#pulls")) == ["0"]
}

test "the keyboard's focus previews too, and the preview allows for what's in the bag" {
  tab = open_tab("/")
  pull(tab, [1, 1])
  tab.focus(css("#pull-4"))
  expect caption(tab) == "This fills Mei's bag!"
  tab.focus(css("#pull-1"))
  expect caption(tab) == "It's too heavy, so it's for the sauce."
}

test "a finger previews with one tap, and pulls with a second on the same tomato" {
  tab = open_blank_tab()
  tab.add_touch_screen()
  tab.visit("/")
  tab.tap(css("#pull-2"))
  tab.finger_down(css("#pull-1"), 40.0, 40.0)
  tab.cancel_touch()
  tab.tap(css("#pull-1"))
  expect caption(tab) == "This goes in Mei's bag. Tap again to pull."
  expect tab.texts(css("#pulls")) == ["0"]
  tab.tap(css("#pull-1"))
  expect caption(tab) == "Mei needs another 4 oz of red."
  tab.tap(css("#pull-1"))
  expect tab.texts(css("#pulls")) == ["1"]
}

test "after a touch, the mouse isn't told to tap again" {
  tab = open_tab("/")
  tab.tap(css("#pull-2"))
  tab.hover(css("#pull-1"))
  expect caption(tab) == "This goes in Mei's bag."
}

type Device = mouse | keyboard | finger

fn aim_with(tab: BrowserTab, device: Device, button: Str) {
  match device {
    :mouse => tab.hover(button)
    :keyboard => while not tab.is_focused(button) { tab.press("tab") }
    :finger => tab.tap(button)
  }
}

test "each device previews and pulls in its own way, whichever was used before" {
  set_time_limit(120s)
  earlier = Device.all[each(0..Device.all.size)]
  device = Device.all[each(0..Device.all.size)]
  tab = open_tab("/")
  aim_with(tab, earlier, css("#pull-3"))
  aim_with(tab, device, css("#pull-4"))
  expect caption(tab).starts_with("This goes in Mei's bag.") and tab.texts(css("#pulls")) == ["0"]
  expect caption(tab).ends_with("Tap again to pull.") == (device == :finger)
  match device {
    :mouse => tab.click(css("#pull-4"))
    :keyboard => tab.press("enter")
    :finger => tab.tap(css("#pull-4"))
  }

  // Only a finger has left the place, so the others preview the tomato that rolled into it.
  expect tab.texts(css("#pulls")) == ["1"]
  expect (tab.count(css(".aimed")) == 0) == (device == :finger)
}

test "the preview says what will ripen, and that tomato then does" {
  tab = open_tab("/")
  open_stall(tab, 5)
  tab.hover(css("#pull-3"))
  expect caption(tab).ends_with("bag. 1 tomato will ripen.")
  expect tab.count(css(".ripens")) == 1 and tab.count(css(".ripens .is-orange")) == 1
  expect share_a_center(tab, ".glowing", "#tomato-8 .is-green .skin")
  pull(tab, [3])
  expect tab.count(css("#tomato-8 .is-orange")) == 1
  expect tab.count(css(".sparkle")) == 1 and tab.count(css("#tomato-8 .sparkle")) == 1
}
