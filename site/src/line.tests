import test_tabs { css, open_tab }
import ./drivers { pull }

test "the line shows each order, whose turn it is, and what was sold" with test_tabs {
  tab = open_tab("/")
  expect tab.texts(css(".order")) == ["7 oz red", "11 oz green"]
  expect tab.count(css("[aria-current] .is-red")) == 1
  pull(tab, [1])
  expect tab.texts(css(".to-go")) == ["4 oz to go"] and tab.count(css(".receipt")) == 0
  expect ["value", "max"].map(name => tab.attribute(css("progress"), name)) == ["3", "7"]
  pull(tab, [4])
  expect tab.texts(css(".receipt")) == ["Sold: 3 + 4"]
  expect tab.texts(css("[aria-current] .order")) == ["11 oz green"]
  expect tab.texts(css(".to-go")) == ["11 oz to go"]
}
