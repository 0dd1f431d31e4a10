import test_tabs { css, open_tab }

test "each picture in the help shows what its caption says" with test_tabs {
  tab = open_tab("/")
  tab.click("How to play")

  // The first mark is the pulled tomato's, and the second is that of the one that takes its place.
  first_roll = "svg > g:nth-last-child(2)"
  expect [1, 2].map(n => tab.count(css("figure:nth-child({n}) {first_roll} .leftward"))) == [1, 0]
  expect [1, 2, 3].map(n => tab.count(css("figure:nth-child({n}) .ripens"))) == [0, 0, 1]
}

test "the help covers making, checking, keeping, sharing and flipping a stall" with test_tabs {
  tab = open_tab("/")
  tab.click("How to play")
  for topic in [
    "Make a stall",
    "Check",
    "target",
    "“My stalls” holds up to 50",
    "Share",
    "Play it flipped",
  ] {
    expect tab.has_text(css(".help"), topic)
  }
}
