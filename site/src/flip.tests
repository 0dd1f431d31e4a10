import test_tabs { BrowserTab, css, wait }
import time { Date }
import ./daily
import ./drivers {
  all_stored, bookmark_at, choose_tile, fill_the_list, open_draft, open_game, open_maker,
  open_quietly, open_stall, pull, run_check, tiles,
}
import ./levels
import ./puzzle { Puzzle }
import ./samples { checked, design_of, little_one, stall_after }
import ./wording

with test_tabs

// Makes the last pulls, and waits for the card.
fn finish(tab: BrowserTab, numbers: [Int]) {
  pull(tab, numbers)
  wait(2s)
}

fn flip(tab: BrowserTab) {
  tab.click("Play it flipped")
  wait(1s)
}

fn finish_stall_2(tab: BrowserTab) {
  open_stall(tab, 2)
  finish(tab, [3, 3, 3])
}

fn make_and_play(title: Str, pyramid: Str, orders: Str) -> BrowserTab {
  tab = open_draft(title, design_of(pyramid, orders))
  _ = run_check(tab)
  tab.click("Save and play")
  tab
}

fn finished(puzzle: Puzzle) -> Text { bookmark_at(puzzle, pulls: puzzle.solution) }

fn made_stall(title: Str, pyramid: Str, orders: Str) -> Puzzle {
  checked(title, design_of(pyramid, orders)).puzzle()
}

fn chalkboard(tab: BrowserTab) -> Text { tab.texts(css("#title, dt, dd")).join(" ") }
fn stars(tab: BrowserTab) -> Int { tab.count(css(".result .earned")) }

fn shows(tab: BrowserTab, pyramid: Str, orders: Str) -> Bool {
  stall = stall_after(pyramid, orders, [])
  tab.texts(css("#scene li")) == stall.pyramid.rows.map(wording.row)
    and tab.texts(css(".order")) == stall.orders.map(it => "{it.weight} oz {it.ripeness.label}")
}

test "a numbered stall is flipped into a made one, whose game a second flip carries on" {
  set_time_limit(120s)
  tab = open_quietly("/")
  finish_stall_2(tab)
  expect tab.texts(css(".result .row button")) == ["Play again", "Play it flipped", "Next stall"]
  expect tab.is_focused("Next stall")
  flip(tab)
  expect tab.count(css("dialog")) == 0 and chalkboard(tab) == "Heavy wins flipped Pulls 0 Par 3"
  expect shows(tab, "3o / 9r 2g / 5o 7g 4o / 8o 1g 2o 6g", "8g 9r")
  pull(tab, [2])
  tab.reload()
  expect chalkboard(tab) == "Heavy wins flipped Pulls 1 Par 3"
  finish(tab, [2, 2])
  expect stars(tab) == 3 and tab.is_focused("Choose a stall")
  tab.click("Choose a stall")
  expect tab.texts(css("#earned")) == ["3 of 36 stars"]
  tab.click("Close")
  expect tiles(tab) == [("Heavy wins flipped", 3)]

  choose_tile(tab, "Heavy wins flipped")
  pull(tab, [2])
  finish_stall_2(tab)
  flip(tab)
  expect chalkboard(tab) == "Heavy wins flipped Pulls 1 Par 3 Best 3"
  expect tiles(tab) == [("Heavy wins flipped", 3)]
}

test "a made stall is flipped and flipped back, and keeps its score and the maker's draft" {
  set_time_limit(120s)
  tab = make_and_play("Little one", little_one, "2g 6r")
  drafts = (tab.stored(:local, "draft"), tab.stored(:tab, "tab-draft"))
  finish(tab, [1, 1, 2, 3])
  expect stars(tab) == 2
  flip(tab)
  expect chalkboard(tab) == "Little one flipped Pulls 0 Par 3"
  expect shows(tab, "4r / 3g 5o / 1r 6v 2g", "2g 6r")
  pull(tab, [3, 3, 1])
  expect tiles(tab) == [("Little one", 2), ("Little one flipped", 3)]
  open_maker(tab)
  expect tab.value("Title") == "Little one"
  expect (tab.stored(:local, "draft"), tab.stored(:tab, "tab-draft")) == drafts
  tab.click("Close")
  wait(2s)
  expect stars(tab) == 3

  flip(tab)
  expect chalkboard(tab) == "Little one Pulls 0 Par 3 Best 4" and shows(tab, little_one, "2g 6r")
  expect tiles(tab) == [("Little one", 2), ("Little one flipped", 3)]
}

test "a long title is cut to fit its ending, and the flipped stall can be shared" {
  set_time_limit(120s)
  tab = make_and_play("ABCDEFGHIJKLMNOPQRSTUVWXYZ1234", little_one, "9r")
  finish(tab, [1, 2, 1, 2])
  flip(tab)
  title = "ABCDEFGHIJKLMNOPQRSTUV flipped"
  expect chalkboard(tab) == "{title} Pulls 0 Par 4"
  tab.click("Stalls")
  tab.click("Share {title}")
  (_, some(fragment)) = tab.value("Link").cut('#') else panic("that link has no stall")
  friend = open_quietly("/#{fragment}", browser: "friend")
  wait(1s)
  expect chalkboard(friend) == "{title} Pulls 0 Par 4"
  expect shows(friend, "4r / 3g 5o / 1r 6v 2g", "9r")
  finish(friend, [3, 2, 3, 2])
  expect stars(friend) == 3
}

test "while the list is full, the page says so and a flipped stall is played unlisted" {
  set_time_limit(120s)
  tab = open_quietly("/")
  fill_the_list(tab, 50)
  finish_stall_2(tab)
  flip(tab)
  expect tab.has_text(css(".toast"), "My stalls is full")
  pull(tab, [2])
  tab.reload()
  expect chalkboard(tab) == "Heavy wins flipped Pulls 1 Par 3"
  pull(tab, [2, 2])
  expect tab.texts(css("#best")) == ["3"]
  expect tiles(tab) == List.filled_by(50, i => ("Filler {i}", 0))
}

test "ties still go to the left, so a flipped stall has its own par, or a target" {
  set_time_limit(120s)
  (puzzle, board) = each(
    (levels.all[3], "Dead heat flipped Pulls 0 Par 7"),
    (levels.all[7], "Top shelf flipped Pulls 0 Par 6"),
    (levels.all[11], "Harvest festival flipped Pulls 0 Target 14"),
    (
      daily.for_date(Date { year: 2027, month: 1, day: 9 }),
      "Stall of the day flipped Pulls 0 Par 8",
    ),
  )

  tab = open_game(finished(puzzle))
  wait(2s)
  flip(tab)
  expect chalkboard(tab) == board
}

test "a stall that can't be played flipped gets a message on its card, and changes nothing" {
  set_time_limit(120s)
  (puzzle, message) = each(
    (
      made_stall("", "8v / 4o 4g / 6v 9v 8v", "4g"),
      "Flipped, this stall can't be finished, since the left one still wins a tie.",
    ),
    (
      made_stall(
        "",
        "2v/3v 8v/3r 6v 2r/1o 5r 2v 1v/6r 9o 6o 8o 9v/5g 2r 4g 3g 7g 2g/4o 1v 2v 9r 9o 5o 3o",
        "5g 5r 13v 4v",
      ),
      "There's no telling whether this stall can be finished when it's flipped.",
    ),
    (
      daily.for_date(Date { year: 2035, month: 8, day: 24 }),
      "This stall can't be flipped, since an order is over 40 oz.",
    ),
  )

  tab = open_game(finished(puzzle))
  wait(2s)
  (board, stored) = (chalkboard(tab), all_stored(tab))
  flip(tab)
  expect tab.texts(css("#flipping")) == [message]
  expect chalkboard(tab) == board and all_stored(tab) == stored
  tab.press("escape")
  expect tiles(tab) == []
}

test "a flip is called off by Cancel, by leaving the card, or by a link" {
  set_time_limit(120s)
  tab = open_game(finished(levels.all[1]))
  wait(2s)
  tab.click("Play it flipped")
  expect tab.texts(css("#flipping")) == ["Checking it flipped…"]
  way_out = each("Cancel", "Play again", "Next stall", "escape", "link")
  match way_out {
    "escape" => tab.press("escape")
    "link" => tab.visit("/#stall=00")
    else => tab.click(way_out)
  }

  if way_out == "Cancel" { expect tab.is_focused("Play it flipped") }
  wait(20s)
  if way_out == "link" { tab.click("Close") }
  expect tab.texts(css("#title"))
    == [if way_out == "Next stall" { "A little sauce" } else { "Heavy wins" }]
  tab.press("escape")
  expect tiles(tab) == []
}

test "a flip doesn't rename a stall, even one that another tab lists during the check" {
  set_time_limit(120s)
  other = open_draft("Mine", design_of("4r / 3g 5o / 1r 6v 2g", "2g 6r"))
  _ = run_check(other)
  tab = open_game(finished(made_stall("Little one", little_one, "2g 6r")))
  wait(2s)
  if each(true, false) {
    other.click("Save")
    flip(tab)
  } else {
    tab.click("Play it flipped")
    other.click("Save")
    expect tab.is_visible("Checking it flipped…")
    wait(1s)
  }

  expect chalkboard(tab) == "Mine Pulls 0 Par 3" and tiles(tab) == [("Mine", 0)]
}

test "a flip doesn't rename a stall that's its own flip, and is listed during the check" {
  set_time_limit(120s)
  other = open_draft("Mine", design_of("4r / 3g 3g / 1r 6v 1r", "1r"))
  _ = run_check(other)
  tab = open_game(finished(made_stall("Even", "4r / 3g 3g / 1r 6v 1r", "1r")))
  wait(2s)
  tab.click("Play it flipped")
  other.click("Save")
  expect tab.is_visible("Checking it flipped…")
  wait(1s)
  expect chalkboard(tab) == "Mine Pulls 0 Par 1" and tiles(tab) == [("Mine", 0)]
}

test "a listed stall that reads the same both ways is its own flip" {
  set_time_limit(120s)
  tab = make_and_play("Even", "4r / 3g 3g / 1r 6v 1r", "1r")
  finish(tab, [2, 1])
  flip(tab)
  expect chalkboard(tab) == "Even Pulls 0 Par 1 Best 2" and tiles(tab) == [("Even", 2)]
}

test "a stall with no title is flipped under the one on show, and can be removed" {
  set_time_limit(120s)
  tab = open_game(finished(made_stall(" ", little_one, "2g")))
  wait(2s)
  flip(tab)
  expect tiles(tab) == [("My stall flipped", 0)]
  for target in ["Stalls", "Remove My stall flipped", "Remove", "Close"] { tab.click(target) }
  expect tiles(tab) == []
}
