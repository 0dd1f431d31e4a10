import test_tabs { css, open_tab }
import ./drivers { caption, pull }

with test_tabs

test "Undo takes back one pull, even one that sold a bag" {
  tab = open_tab("/")
  pull(tab, [3, 1])
  before = tab.texts(css(".piece, #pot, #scale, .bubble"))
  pull(tab, [4])
  expect tab.texts(css("#pulls, #par")) == ["3", "4"] and tab.count(css(".receipt")) == 1
  tab.click("Undo")
  expect tab.texts(css("#pulls")) == ["2"] and tab.count(css(".sold")) == 0
  expect tab.texts(css(".piece, #pot, #scale, .bubble")) == before
  expect caption(tab) == "Mei needs another 4 oz of red."
}

test "Restart puts everything back" {
  tab = open_tab("/")
  expect caption(tab) == "Mei wants 7 oz of red. Pull from the bottom row."
  before = tab.screen()
  pull(tab, [1, 4, 3])
  tab.click("Restart")
  expect tab.screen() == before and tab.is_disabled("Undo") and tab.is_disabled("Restart")
}

test "the page says so when an order can no longer be filled" {
  tab = open_tab("/")
  pull(tab, [2])
  expect caption(tab) == "What's left can't fill Tomás's order. Undo, or restart."
}
