import test_tabs { css, open_tab, wait }
import ./drivers { caption, open_game, open_quietly }

with test_tabs

test "the game can be played by its keys" {
  tab = open_tab("/")
  for key in ["z", "6", "1", "3", "z", "4", "h"] { tab.press(key) }
  expect tab.texts(css(".receipt, #pulls")) == ["Sold: 3 + 4", "2"]
  expect tab.count(css("#pull-2.hinted")) == 1
  tab.press("r")
  expect tab.texts(css("#pulls")) == ["0"]
}

test "the first stall plays as README.md shows" {
  tab = open_quietly("/")
  expect tab.texts(css("#title, .order")) == ["7 oz red", "11 oz green", "Opening time"]
  for (key, words) in [
    ("1", "Mei needs another 4 oz of red."),
    ("4", "Tomás wants 11 oz of green."),
    ("2", "Tomás needs another 6 oz of green."),
    ("4", "Everyone is served!"),
  ] {
    tab.press(key)
    expect caption(tab) == words
  }

  wait(2s)
  expect tab.is_visible("Perfetto!") and tab.count(css(".result .earned")) == 3
}

test "a held key pulls once" {
  tab = open_tab("/")
  tab.key_down("1")
  tab.key_repeat("1")
  expect tab.texts(css("#pulls")) == ["1"]
}

// With a search for each repeat, this runs out of time.
test "holding the hint's key doesn't freeze the page" {
  tab = open_game(`{"puzzle_id":"harvest-festival","pulls":[2,3]}`)
  tab.key_down("h")
  for _ in 0..150 { tab.key_repeat("h") }
  expect caption(tab) == "There's no clear way to finish from here. Undo, and ask again."
}

test "hammering any tool's key doesn't freeze the page" {
  tool = tools[each(0..tools.size)]
  tab = open_game(`{"puzzle_id":"harvest-festival","pulls":[0]}`)
  for _ in 0..150 { tab.press(tool.keys) }
  expect tab.texts(css("#pulls")) == [if tool.id == :hint { "1" } else { "0" }]
}

test "keys don't reach the game through a dialog" {
  tab = open_tab("/")
  tab.click(each("Stalls", "How to play"))
  tab.press("1")
  tab.click("Close")
  expect tab.texts(css("#pulls")) == ["0"]
}

test "with no pulls to take back, Undo's key leaves a hint on show, and Restart's clears it" {
  tab = open_tab("/")
  for key in ["h", "z"] { tab.press(key) }
  expect tab.count(css(".hinted")) == 1
  expect caption(tab) == "Pull number 1, the 3 oz red. You can make par."
  tab.press("r")
  expect tab.count(css(".hinted")) == 0
  expect caption(tab) == "Mei wants 7 oz of red. Pull from the bottom row."
}
