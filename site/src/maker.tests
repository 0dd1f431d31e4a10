import json
import test_tabs { BrowserTab, css, open_blank_tab, open_tab, role, wait }
import time { Date }
import ./daily
import ./design { Design }
import ./draft { Draft, starter }
import ./drivers {
  bookmark_at, enter, open_draft, open_game, open_maker, open_phone, open_quietly, open_stall, pull,
  run_check, share_a_center,
}
import ./levels
import ./samples { checked, design_of, little_one }

with test_tabs

// Reads the picture and the orders back, in the stalls' notation.
fn shown(tab: BrowserTab) -> Text {
  var words = List<Text>()
  for id, weight in tab.texts(css(".picture text")) {
    for ripeness in Ripeness.all {
      if tab.count(css("#fruit-{id} .is-{ripeness.name}")) == 1 {
        words.push("{weight}{ripeness.letter}")
      }
    }
  }

  words.push("for")
  for n in 1..=tab.count(css(".request")) {
    words.push(tab.value("Weight of order {n}") + tab.value("Ripeness of order {n}").first_bytes(1))
  }

  words.join(" ")
}

test "a stall can be made with the mouse, and outlasts a reload" {
  set_time_limit(120s)
  tab = open_tab("/")
  open_maker(tab)
  enter(tab, "Little one", design_of(little_one, "2g 6r 40v"))
  tab.reload()
  open_maker(tab)
  expect shown(tab) == "4r 5o 3g 2g 6v 1r for 2g 6r 40v" and tab.value("Title") == "Little one"
}

test "the pyramid can be made with the keyboard" {
  tab = open_tab("/")
  open_maker(tab)
  tab.press_in("3 rows", "enter")
  for _ in 0..5 { tab.press("tab") }
  for key in "up left 9 v down 8 right g down 7 right right down 0 r up 1 x ctrl+2".words() {
    tab.press(key)
  }

  expect shown(tab) == "9v 8g 1g 6o 7v 4r for 7r 6o"
}

test "typing in the maker doesn't disturb the game" {
  tab = open_quietly("/")
  open_stall(tab, 8)
  pull(tab, [1, 2])
  open_maker(tab)
  tab.type("Title", "hrz 123")
  for target in [css("#place-0"), "Close"] {
    for key in ["h", "r", "z", "1"] { tab.press_in(target, key) }
  }

  tab.reload()
  expect tab.texts(css("#title, #pulls")) == ["Top shelf", "2"]
  open_maker(tab)
  expect tab.value("Title") == "hrz 123"
}

test "a copy is of the current stall's opening, and a row that's taken away comes back" {
  tab = open_quietly("/")
  open_stall(tab, 2)
  pull(tab, [3])
  open_maker(tab)
  tab.click("Copy the current stall")
  tab.click(css("#place-9"))
  tab.click("3 rows")
  expect shown(tab) == "3o 2g 9r 4o 7g 5o for 8g 9r" and tab.is_visible("Row 1, tomato 1")
  tab.click("4 rows")
  expect shown(tab) == "3o 2g 9r 4o 7g 5o 6g 2o 1g 8o for 8g 9r"
}

const question = "Replace your draft?"

test "copying asks before it replaces a draft, and declining leaves the maker as it was" {
  set_time_limit(120s)
  tab = open_draft("Little one", design_of(little_one, "2g 6r"))
  expect run_check(tab).starts_with("Par 3.")
  for declines_by_key in [false, true] {
    tab.click("Copy the current stall")
    expect tab.is_visible(question)
    if declines_by_key { tab.press("escape") } else { tab.click("Keep it") }
    expect tab.texts(css("dialog h2")) == ["Make a stall"] and tab.value("Title") == "Little one"
    expect shown(tab) == "4r 5o 3g 2g 6v 1r for 2g 6r"
    expect tab.has_text(css("#answer"), "Par 3.") and tab.is_enabled("Save")
  }

  tab.click("Copy the current stall")
  tab.click("Replace")
  for _ in 0..2 {
    expect tab.value("Title") == "Opening time"
    expect shown(tab) == "6r 2o 8g 7r 5o 3r 4g 9o 6g 2r 3r 5g 1o 4r 8o for 7r 11g"
    tab.reload()
    open_maker(tab)
  }
}

type Work = nothing | title | rows | tomato | hidden_tomato | order | new_order | removal | put_back

fn do_work(tab: BrowserTab, work: Work) {
  match work {
    :nothing => return
    :title => tab.type("Title", "Mine")
    :rows => tab.click("3 rows")
    :tomato => tab.press_in(css("#place-0"), "9")
    :hidden_tomato => {
      rows = tab.name_of(css(`.rows [aria-pressed="true"]`))
      tab.click("7 rows")
      tab.press_in(css("#place-27"), "1")
      tab.click(rows)
    }
    :order => tab.type("Weight of order 1", "40 oz")
    :new_order => for target in ["Remove order 2", "Add an order"] { tab.click(target) }
    :removal => tab.click("Remove order 1")
    :put_back => {
      title = tab.value("Title")
      for text in ["Mine", title[..]] { tab.type("Title", text) }
    }
  }
}

// This includes the rows that have been taken away.
fn whole_draft(tab: BrowserTab) -> Draft {
  json.decode<Draft>(tab.stored(:tab, "tab-draft") else panic("the maker hasn't been opened"))
}

test "whatever the work, a copy replaces it only if the player agrees, and never asks idly" {
  set_time_limit(120s)
  tab = open_tab("/")
  open_stall(tab, each(1, 12))
  open_maker(tab)
  if each(false, true) { tab.click("Copy the current stall") }
  do_work(tab, Work.all[each(0..Work.all.size)])
  before = whole_draft(tab)
  tab.click("Copy the current stall")
  was_asked = tab.is_visible(question)
  if was_asked {
    tab.click("Keep it")
    expect whole_draft(tab) == before
    for target in ["Copy the current stall", "Replace"] { tab.click(target) }
  }

  expect [tab.value("Title")] == tab.texts(css("#title"))
  expect was_asked == (before != starter and whole_draft(tab) != before)
}

test "a copy that changes nothing doesn't make an old tab's draft the latest" {
  old_tab = open_tab("/")
  open_maker(old_tab)
  old_tab.click("Copy the current stall")
  newer = open_tab("/")
  open_maker(newer)
  newer.type("Title", "Newer")
  newer.close()
  old_tab.click("Copy the current stall")
  newest = open_tab("/")
  open_maker(newest)
  expect newest.value("Title") == "Newer"
}

test "a link that arrives takes the question away with the maker" {
  tab = open_draft("Little one", design_of(little_one, "2g 6r"))
  tab.click("Copy the current stall")
  expect tab.is_visible(question)
  tab.visit("/#stall=00")
  expect tab.texts(css("dialog h2")) == ["This link can't be used"]
  tab.click("Close")
  open_maker(tab)
  expect tab.value("Title") == "Little one"
}

const too_heavy = "This stall can't be copied, since an order is over 40 oz."

test "a daily stall with an order of over 40 oz isn't copied, and the maker says why" {
  set_time_limit(120s)
  open_blank_tab().close()  // The clock starts with the first tab.
  wait(24h * 3098)          // This is 2035-08-24.
  tab = open_draft("Little one", design_of(little_one, "2g 6r"))
  for target in ["Close", "Stalls", css("#daily")] { tab.click(target) }
  expect tab.texts(css(".order")) == ["4 oz green", "8 oz very ripe", "41 oz orange"]
  open_maker(tab)
  expect not tab.is_visible(too_heavy)
  tab.click("Copy the current stall")
  expect tab.is_visible(too_heavy) and tab.texts(css("dialog h2")) == ["Make a stall"]
  expect tab.value("Title") == "Little one" and shown(tab) == "4r 5o 3g 2g 6v 1r for 2g 6r"
  tab.click("Close")
  pull(tab, [1])
  expect tab.texts(css("#title, #pulls")) == ["Stall of the day", "1"]
}

test "any kind of stall is either copied, or refused for an order of over 40 oz" {
  set_time_limit(120s)
  puzzle = match each("numbered", "made", "2027-03-01", "2035-08-24") {
    "numbered" => levels.all[each(0..levels.all.size)]
    "made" => checked("Forty", design_of("8r / 8r 8r / 8r 8r 8r", "40r")).puzzle()
    date => daily.for_date(Date.parse(date) else never)
  }

  tab = open_game(bookmark_at(puzzle))
  open_maker(tab)
  tab.click("Copy the current stall")
  is_refused = puzzle.opening.orders.any(order => order.weight > 40)
  expect tab.is_visible(too_heavy) == is_refused
  if is_refused {
    expect whole_draft(tab) == starter
  } else {
    expect whole_draft(tab).design() == Design.copy_of(puzzle.opening)
  }
}

fn copy_stall_12() -> BrowserTab {
  tab = open_tab("/")
  open_stall(tab, 12)
  open_maker(tab)
  tab.click("Copy the current stall")
  tab
}

fn orders(tab: BrowserTab) -> Text { shown(tab).cut_text(" for ").1 else never }

test "a double click removes one order, and two separate clicks remove two" {
  set_time_limit(120s)
  tab = copy_stall_12()
  expect not tab.is_visible(question) and orders(tab) == "15r 9o 9r 6g 11r"
  tab.click("Copy the current stall")
  expect not tab.is_visible(question)
  tab.double_click("Remove order 3")
  expect orders(tab) == "15r 9o 6g 11r"
  for _ in 0..2 {
    wait(2s)
    tab.click("Remove order 1")
  }

  expect orders(tab) == "6g 11r"
  tab.click("Copy the current stall")
  expect tab.is_visible(question)
}

test "a double click or tap on any order's × removes just that one, even beside its twin" {
  set_time_limit(120s)
  is_finger = each(false, true)
  line = ["2g", "2g", "6r", "9o", "9o"][..each(2..=5)]
  tab = open_quietly("/")
  tab.resize(390, 664)
  for index in 0..line.size {
    var draft = starter
    draft.apply(:start_from("", design_of(little_one, line.join(" "))))
    tab.store(:tab, "tab-draft", json.encode(draft))
    tab.reload()
    open_maker(tab)
    target = "Remove order {index + 1}"
    if is_finger { double_tap(tab, target) } else { tab.double_click(target) }
    expect orders(tab) == (line[..index] + line[index + 1..]).join(" ")
  }
}

// The second tap lands on whatever has come under the finger.
fn double_tap(tab: BrowserTab, target: Str) {
  tab.focus(target)
  box = tab.bounding_box(target)
  for _ in 0..2 {
    maker = tab.bounding_box(css(".maker"))
    tab.finger_down(css(".maker"), box.x + 10.0 - maker.x, box.y + 10.0 - maker.y)
    tab.finger_up()
    wait(100ms)
  }
}

test "two quick presses of a key remove two orders" {
  tab = copy_stall_12()
  key = each("enter", "space")
  for _ in 0..2 { tab.press_in("Remove order 1", key) }
  expect orders(tab) == "9r 6g 11r"
}

test "there are from one to five orders" {
  tab = open_tab("/")
  open_maker(tab)
  tab.click("Remove order 1")
  expect tab.is_disabled("Remove order 1") and tab.is_focused(css("#orders"))
  while tab.is_visible("Add an order") { tab.click("Add an order") }
  expect shown(tab).ends_with("for 6o 5r 5r 5r 5r")
}

test "each tab keeps its own draft, and a new tab takes up the latest" {
  tabs = [open_tab("/"), open_tab("/")]
  for tab in tabs { open_maker(tab) }
  tabs[0].type("Title", "First")
  expect tabs[1].value("Title") == ""
  tabs[1].type("Title", "Second")
  tabs[0].reload()
  for (tab, title) in [(tabs[0], "First"), (open_tab("/"), "Second")] {
    open_maker(tab)
    expect tab.value("Title") == title
  }
}

test "a finger can make the tallest pyramid, on the smallest phone" {
  set_time_limit(120s)
  (width, height) = each((320, 568), (568, 320))
  tab = open_phone(width, height)
  open_maker(tab)
  for target in ["7 rows", css("#place-27"), role(:button, "3 oz"), role(:button, "very ripe")] {
    tab.tap(target)
  }

  expect tab.is_visible("Row 7, tomato 7: 3 oz very ripe")
  expect share_a_center(tab, "#place-27", "#fruit-27 .skin")
  expect tab.bounding_boxes(css(".maker button"))
    .all(box => box.width >= 24.0 and box.height >= 24.0)
  expect not tab.overflows_horizontally(css(".maker, .maker button"))
}
