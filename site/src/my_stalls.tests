import test_tabs { BrowserTab, css, wait }
import ./drivers {
  choose_tile, enter, fill_the_list, open_draft, open_maker, open_quietly, open_stall, pull,
  run_check, save_draft, tiles,
}
import ./samples { design_of, little_one }

with test_tabs

test "a stall is made, saved and played, and a changed copy is another stall" {
  set_time_limit(120s)
  tab = open_quietly("/")
  open_maker(tab)
  enter(tab, "Little one", design_of(little_one, "2g 6r"))
  expect run_check(tab).starts_with("Par 3.")
  tab.click("Save and play")
  pull(tab, [1, 1, 2, 3])
  wait(2s)
  expect tab.count(css(".result .earned")) == 2
  tab.click("Play again")
  pull(tab, [1, 1, 3])
  wait(2s)
  expect tab.count(css(".result .earned")) == 3
  tab.click("Choose a stall")
  expect tab.texts(css("#earned")) == ["0 of 36 stars"]
  expect tab.count(css(".mine .thumbnail .fruit")) == 6

  for target in ["Make a stall", "Copy the current stall", css("#place-4")] { tab.click(target) }
  tab.press("r")
  expect tab.is_disabled("Save") and tab.is_disabled("Save and play")
  expect run_check(tab).starts_with("Par 2.")
  save_draft(tab)
  tab.reload()
  expect tiles(tab) == [("Little one", 3), ("Little one", 0)]
}

test "a stall that can't be finished can't be saved" {
  set_time_limit(120s)
  tab = open_draft("", design_of(little_one, "7g"))
  expect run_check(tab).starts_with("It can't be finished.")
  expect tab.texts(css(".actions button:enabled")) == ["Check"]
  tab.type("Weight of order 1", "9 oz")
  tab.type("Ripeness of order 1", "red")
  expect run_check(tab).starts_with("Par 4.")
  tab.click("Save and play")
  pull(tab, [1, 2, 1, 2])
  expect tiles(tab) == [("My stall", 3)]
}

test "a title can have thirty characters, and no more" {
  set_time_limit(120s)
  tab = open_draft("🍅".repeat(31), design_of(little_one, "2g"))
  _ = run_check(tab)
  expect tab.is_visible("A title can have up to 30 characters.")
  expect tab.texts(css(".actions button:enabled")) == ["Check"]
  tab.type("Title", "🍅".repeat(30))
  save_draft(tab)
  expect tiles(tab) == [("🍅".repeat(30), 0)]
}

test "saving a stall again renames it in every tab, and it keeps its game" {
  set_time_limit(120s)
  tab = open_draft("Old", design_of(little_one, "2g 6r"))
  _ = run_check(tab)
  tab.click("Save and play")
  pull(tab, [1])
  save_draft(open_draft("New", design_of(little_one, "2g 6r")))
  expect tab.texts(css("#title, #pulls")) == ["New", "1"] and tiles(tab) == [("New", 0)]
  open_stall(tab, 2)
  tab.reload()
  choose_tile(tab, "New")
  expect tab.texts(css("#title, #pulls")) == ["New", "1"]
}

test "a copy of stall 12 shares neither its game nor its score" {
  set_time_limit(120s)
  tab = open_quietly("/")
  tab.store(:local, "scores", `{"best":{"harvest-festival":15}}`)
  open_stall(tab, 12)
  pull(tab, [1, 2])
  open_maker(tab)
  tab.click("Copy the current stall")
  expect run_check(tab).starts_with("Par 11.")
  tab.click("Save and play")
  expect tab.texts(css("#pulls, #best")) == ["0"]
  pull(tab, [2, 3, 5, 7, 4, 4, 3, 1, 5, 3, 5])
  expect tiles(tab) == [("Harvest festival", 3)]
  open_stall(tab, 12)
  expect tab.texts(css("#pulls, #best")) == ["2", "15"]
}

test "two tabs that save at once keep each other's stalls" {
  set_time_limit(120s)
  tabs = ["2g", "1r"].map(orders => open_draft(orders, design_of(little_one, orders)))
  for tab in tabs { _ = run_check(tab) }
  for button in ["Save", "Close"] {
    for tab in tabs { tab.click(button) }
  }

  tabs[1].reload()
  for tab in tabs { expect tiles(tab) == [("2g", 0), ("1r", 0)] }
}

test "the list holds 50, and then says that it's full, drops nothing and can still rename" {
  set_time_limit(120s)
  tab = open_draft("Fiftieth", design_of(little_one, "2g"))
  fill_the_list(tab, 49)
  _ = run_check(tab)
  tab.click("Save")
  other = open_draft("One too many", design_of(little_one, "1r"))
  _ = run_check(other)
  other.click("Save")
  expect other.has_text(css("#detail"), "My stalls is full")
  other.click("Save and play")
  expect other.has_text(css(".toast"), "My stalls is full")
  expect other.texts(css("#title")) == ["One too many"]
  tab.type("Title", "Renamed")
  save_draft(tab)
  expect tiles(other) == List.filled_by(49, i => ("Filler {i}", 0)) + [("Renamed", 0)]
}

test "the market counts the made stalls, and says what the list is for while it's empty" {
  set_time_limit(120s)
  (count, words) = each(
    (0, "0 of 50 / Stalls that you make, or that friends send you, are kept here."),
    (50, "50 of 50. The list is full."),
  )

  tab = open_quietly("/")
  fill_the_list(tab, count)
  tab.click("Stalls")
  expect tab.texts(css("#listed, .mine p")).join(" / ") == words
}

test "a stall that the browser wouldn't keep isn't called saved" {
  tab = open_draft("", design_of(little_one, "2g"))
  _ = run_check(tab)
  for (is_full, message) in [
    (true, "This browser couldn't save the stall."),
    (false, "Saved in My stalls."),
  ] {
    tab.set_storage_full(is_full)
    tab.click("Save")
    expect tab.texts(css("#detail")) == [message]
  }
}

test "removing a stall asks first, and keeps its score and the game under way" {
  set_time_limit(120s)
  save_draft(open_draft("Other", design_of(little_one, "1r")))
  tab = open_draft("Little one", design_of(little_one, "2g 6r"))
  _ = run_check(tab)
  tab.click("Save and play")
  pull(tab, [1, 1, 3])
  tab.click("Undo")
  for target in ["Stalls", "Remove Little one", "Keep it", "Close"] { tab.click(target) }
  expect tiles(tab) == [("Other", 0), ("Little one", 3)]
  for target in ["Stalls", "Remove Little one", "Remove", "Close"] { tab.click(target) }
  tab.reload()
  expect tiles(tab) == [("Other", 0)] and tab.texts(css("#title, #pulls")) == ["Little one", "2"]
  open_maker(tab)
  save_draft(tab)
  expect tiles(tab) == [("Other", 0), ("Little one", 3)]
}
