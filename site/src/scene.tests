import test_tabs { BrowserTab, css, open_tab }
import ./drivers { pull, share_a_center }

with test_tabs

// Ids count along the bottom row from 0, and then along each row above it.
fn place(tab: BrowserTab, id: Int) -> Text {
  style = tab.attribute(css("#tomato-{id}"), "style") else panic("it has no style")
  properties = style.split(';').list().map(it => it.trim())
  properties.first_where(it => it.contains("translate")) else panic("it has no place")
}

test "the first stall is drawn with each tomato's weight and ripeness" {
  tab = open_tab("/")
  expect tab.texts(css(".piece text")).join("") == "351484962753286"
  expect tab.texts(css(".piece .is-green")) == ["5", "4", "6", "8"]
  expect tab.texts(css(".piece .is-red")) == ["3", "4", "2", "7", "3", "6"]
  expect [1, 2, 0].map(id => tab.count(css("#tomato-{id} .dot"))) == [1, 2, 3]
}

test "a pull moves each tomato on the trail to the place below, and no other" {
  tab = open_tab("/")
  gaps = [1, 6, 9, 12].map(id => place(tab, id))
  others = [0, 2, 5, 7, 10, 13].map(id => place(tab, id))
  pull(tab, [2])
  expect [6, 9, 12, 14].map(id => place(tab, id)) == gaps
  expect [0, 2, 5, 7, 10, 13].map(id => place(tab, id)) == others
  expect tab.is_visible("Pull number 2: 9 oz orange")
}

test "the scale weighs the bag, and the pot counts the rest" {
  tab = open_tab("/")
  expect tab.texts(css("#pot, #scale")) == ["Sauce", "0 of 7 oz"]
  pull(tab, [1, 3, 5])
  expect tab.texts(css("#pot, #scale")) == ["Sauce 2", "3 of 7 oz"]
  expect place(tab, 2) == "translate: 160px 846px" and place(tab, 0) == "translate: 596px 764px"
  expect tab.count(css(".sold")) == 0 and tab.texts(css(".folded")) == ["Tomás"]
  pull(tab, [4])
  expect tab.texts(css("#pot, #scale")) == ["Sauce 2", "0 of 11 oz"]
  expect tab.texts(css(".sold .piece")) == ["3", "4"]
}

test "each button lies over the tomato that it pulls" {
  tab = open_tab("/")
  for column in 0..5 {
    expect share_a_center(tab, "#pull-{column + 1}", "#tomato-{column} .skin")
  }

  expect tab.texts(css(".tag")) == ["1", "2", "3", "4", "5"]
}

test "a screen reader is told each row, with its holes" {
  tab = open_tab("/")
  pull(tab, [2])
  expect tab.texts(css("#scene li"))[2..]
    == ["2 oz orange, 5 oz orange, 3 oz red", "6 oz red, 8 oz green", "empty"]
}

test "clicking fruit behind the glass pulls nothing, and says why just once" {
  tab = open_tab("/")
  tab.point_at(css("#scene"), 290.0, 250.0)
  for _ in 0..2 {
    tab.pointer_down()
    tab.pointer_up()
  }

  expect tab.count(css(".toast")) == 1 and tab.has_text(css(".toast"), "behind the glass")
  expect tab.texts(css("#pulls")) == ["0"]
}
