import test_tabs { css }
import ./drivers { open_quietly, open_stall, pull }

test "finishing a stall sets its own best score, and no other" with test_tabs {
  tab = open_quietly("/")
  tab.store(:local, "scores", `{"best":{"opening-time":9,"heavy-wins":7,"2027-03-01":12}}`)
  tab.reload()
  open_stall(tab, 2)
  pull(tab, [3, 3, 3])
  tab.reload()
  for (number, best) in [(1, "9"), (2, "3"), (3, "")] {
    open_stall(tab, number)
    expect tab.texts(css("#best")).join("") == best
  }

  tab.click("Stalls")
  expect tab.texts(css("#earned, #daily small")) == ["4 of 36 stars", "Done in 12 pulls"]
}
