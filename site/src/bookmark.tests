import test_tabs { css, open_tab }
import ./helpers { caption, open_stall, pull }

with test_tabs

test "a reload carries on from the same place, and Undo still works" {
  tab = open_tab("/")
  open_stall(tab, 3)
  tab.reload()
  pull(tab, [2, 4])
  tab.reload()
  expect tab.texts(css("#scale, #title, #pulls")) == ["1 of 5 oz", "A little sauce", "2"]
  tab.click("Undo")
  tab.reload()
  expect tab.texts(css("#scale, #pulls")) == ["0 of 5 oz", "1"]
}

test "an earlier day's stall can still be finished" {
  tab = open_tab("/")
  tab.store(:local, "bookmark", `{"puzzle_id":"2027-02-27","pulls":[0]}`)
  tab.reload()
  expect tab.has_text(css(".chalkboard"), "2027-02-27") and tab.texts(css("#pulls")) == ["1"]
}

test "a damaged bookmark starts afresh" {
  tab = open_tab("/")
  tab.store(
    :local,
    "bookmark",
    each(
      "nonsense",
      `{"puzzle_id":"gone","pulls":[0]}`,
      `{"puzzle_id":"opening-time","pulls":[0,-4]}`,
    ),
  )
  tab.reload()
  expect tab.texts(css("#title, #pulls")) == ["Opening time", "0"]
}

test "a saved route that doesn't finish the stall is never hinted" {
  tab = open_tab("/")
  routes = each("[[]]", "[[4]]", "[[9,9]]", "[[-1]]")
  tab.store(:local, "bookmark", `{"puzzle_id":"opening-time","pulls":[],"promised":` + routes + `}`)
  tab.reload()
  tab.click("Hint")
  expect caption(tab) == "Pull number 1, the 3 oz red. You can make par."
}

test "a reload doesn't swap the game for another tab's" {
  first = open_tab("/")
  first.click("Sound")  // Without sound, the test needs no Chromium.
  open_stall(first, 12)
  pull(first, [1, 2])
  open_stall(open_tab("/"), 2)
  first.reload()
  expect first.texts(css("#title, #pulls")) == ["Harvest festival", "2"]
}
