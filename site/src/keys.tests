import test_tabs { css, open_tab }

with test_tabs

test "the game can be played by its keys" {
  tab = open_tab("/")
  for key in ["z", "6", "1", "3", "z", "4", "h"] { tab.press(key) }
  expect tab.texts(css(".receipt, #pulls")) == ["Sold: 3 + 4", "2"]
  expect tab.count(css("#pull-2.hinted")) == 1
  tab.press("r")
  expect tab.texts(css("#pulls")) == ["0"]
}

test "a held key pulls once" {
  tab = open_tab("/")
  tab.key_down("1")
  tab.key_repeat("1")
  expect tab.texts(css("#pulls")) == ["1"]
}

test "keys don't reach the game through a dialog" {
  tab = open_tab("/")
  tab.click(each("Stalls", "How to play"))
  tab.press("1")
  tab.click("Close")
  expect tab.texts(css("#pulls")) == ["0"]
}
