import test_tabs { css, open_tab, wait }
import ./drivers { open_game, open_stall, pull }

with test_tabs

test "the whole market can be played at par" {
  set_time_limit(120s)
  tab = open_tab("/")
  for i, level in levels.all {
    expect tab.is_visible("Stall {i + 1} of 12") and tab.texts(css("#title")) == [level.title]
    pull(tab, level.solution.map(column => column + 1))
    wait(2s)
    expect tab.is_visible("Perfetto!") and tab.count(css(".result .earned")) == 3
    tab.click(if i < 11 { "Next stall" } else { "Choose a stall" })
  }

  expect tab.texts(css("#earned")) == ["36 of 36 stars"]
}

test "a longer game earns fewer stars, and doesn't replace a better score" {
  tab = open_tab("/")
  pull(tab, [1, 4, 2, 5, 4])
  wait(2s)
  expect tab.is_visible("You filled every bag in 5 pulls. It can be done in 4.")
  expect tab.count(css(".result .earned")) == 2 and tab.texts(css("#praise")) == ["Molto bene!"]
  tab.click("Play again")
  pull(tab, [1, 4, 2, 5, 5, 3, 4])
  wait(2s)
  expect tab.count(css(".result .earned")) == 1
  expect tab.texts(css("#praise")) == ["Everyone is served"]
  tab.press("escape")
  expect tab.texts(css("#pulls, #par, #best")) == ["7", "4", "5"]
}

test "undoing the last pull before the card appears calls the card off" {
  tab = open_tab("/")
  pull(tab, [1, 4, 2, 4])
  expect tab.is_disabled(css("#pull-1"))
  tab.click("Undo")
  wait(2s)
  expect not tab.is_visible("Perfetto!")
  pull(tab, [4])
  wait(2s)
  expect tab.is_visible("Perfetto!")
}

test "the card doesn't land on top of the market" {
  tab = open_tab("/")
  pull(tab, [1, 4, 2, 4])
  tab.click("Stalls")
  wait(2s)
  expect tab.texts(css("dialog h2")) == ["The market"]
  tab.click(css("#stall-3"))
  wait(2s)
  expect tab.count(css("dialog")) == 0 and tab.texts(css("#title")) == ["A little sauce"]
}

test "the card waits for any other dialog, and is shown just once" {
  (button, heading) = each(("Stalls", "The market"), ("How to play", "How to play"))
  tab = open_game(`{"puzzle_id":"opening-time","pulls":[0,3,1]}`)
  pull(tab, [4])
  if each(false, true) { tab.reload() }
  for card in ["Perfetto!", ""] {
    tab.click(button)
    wait(2s)
    expect tab.texts(css("dialog h2")) == [heading]
    tab.click("Close")
    wait(2s)
    expect tab.texts(css("dialog h2")).join("") == card
    tab.press("escape")
  }
}

test "two tabs that play at once keep each other's stars" {
  first = open_tab("/")
  second = open_tab("/")
  open_stall(second, 2)
  pull(first, [1, 4, 2, 5])
  pull(second, [3, 3, 3])
  pull(first, [4])
  first.reload()
  first.click("Stalls")
  expect first.texts(css("#earned")) == ["5 of 36 stars"]
  expect [1, 2, 3].map(number => first.count(css("#stall-{number} .earned"))) == [2, 3, 0]
}

test "choosing the stall that's under way doesn't wipe it" {
  tab = open_tab("/")
  pull(tab, [1])
  open_stall(tab, 1)
  expect tab.texts(css("#pulls")) == ["1"]
  open_stall(tab, 2)
  expect tab.texts(css("#title, #pulls, #par")) == ["Heavy wins", "0", "3"]
}
