// The steps that page tests share.
import json
import test_tabs { BrowserTab, css, open_blank_tab, role, wait }
import ./bookmark { Written }
import ./collection { Entry }
import ./design { Design }
import ./draft { starter }
import ./puzzle { Puzzle }
import ./samples { checked, design_of }

// Without sound, a test that pulls needs no Chromium.
pub fn open_quietly(address: Str, browser: Str = "tab") -> BrowserTab {
  tab = open_blank_tab(browser: browser)
  tab.store(:local, "sound", "false")
  tab.visit(address)
  tab
}

pub fn open_phone(width: Int, height: Int) -> BrowserTab {
  tab = open_blank_tab()
  tab.add_touch_screen()
  tab.set_reduced_motion(true)
  tab.resize(width, height)
  tab.visit("/")
  tab
}

// Loads the page with this as the browser's bookmark, in a new, quiet tab unless it's given one.
pub fn open_game(bookmark: Str, in_tab: BrowserTab? = none) -> BrowserTab {
  tab = in_tab else open_quietly("/")
  tab.store(:local, "bookmark", bookmark)
  tab.store(:tab, "tab-bookmark", none)
  tab.reload()
  tab
}

pub fn bookmark_at(puzzle: Puzzle, pulls: [Int] = []) -> Text {
  json.encode(Written { puzzle_id: puzzle.id, pulls, made: puzzle.made })
}

pub fn all_stored(tab: BrowserTab) -> List<Text?> {
  tab.stored_keys(:local).map(key => tab.stored(:local, key))
    + tab.stored_keys(:tab).map(key => tab.stored(:tab, key))
}

pub fn open_maker(tab: BrowserTab) {
  tab.click("Stalls")
  tab.click("Make a stall")
}

// Opens a new tab at the maker, with this draft in it.
pub fn open_draft(title: Str, design: Design, browser: Str = "tab") -> BrowserTab {
  var draft = starter
  draft.apply(:start_from(title, design))
  tab = open_quietly("/", browser: browser)
  tab.store(:local, "draft", json.encode(draft))
  open_maker(tab)
  tab
}

// Returns the answer.
pub fn run_check(tab: BrowserTab) -> Text {
  tab.click("Check")
  wait(1s)
  tab.texts(css("#answer")).join("")
}

pub fn save_draft(tab: BrowserTab) {
  _ = run_check(tab)
  tab.click("Save")
  expect tab.is_visible("Saved in My stalls.")
  tab.click("Close")
}

// The title and the stars of each tile under My stalls.
pub fn tiles(tab: BrowserTab) -> List<(Text, Int)> {
  tab.click("Stalls")
  var found = List<(Text, Int)>()
  for i, title in tab.texts(css(".mine .name")) {
    found.push((title, tab.count(css(".mine article:nth-child({i + 1}) .earned"))))
  }

  tab.click("Close")
  found
}

pub fn choose_tile(tab: BrowserTab, title: Str) {
  tab.click("Stalls")
  tab.click(css(".mine .tile", text: title))
}

pub fn fill_the_list(tab: BrowserTab, count: Int) {
  for number in 0..count {
    design = design_of("{1 + number / 9}r / {1 + number % 9}r 1r / 1r 1r 1r", "1r")
    entry = Entry { number, made: checked("Filler {number}", design) }
    tab.store_file("stalls/{design.id()}", json.encode(entry).bytes)
  }
}

// Fills in the maker, which has to be open.
pub fn enter(tab: BrowserTab, title: Str, design: Design) {
  tab.type("Title", title)
  tab.click("{design.row_count} rows")
  for id, tomato in design.tomatoes {
    tab.click(css("#place-{id}"))
    tab.click(role(:button, "{tomato.weight} oz"))
    tab.click(role(:button, tomato.ripeness.label))
  }

  while tab.is_enabled("Remove order 1") { tab.click("Remove order 1") }
  for i, order in design.orders {
    if i > 0 { tab.click("Add an order") }
    tab.type("Weight of order {i + 1}", "{order.weight} oz")
    tab.type("Ripeness of order {i + 1}", order.ripeness.label)
  }
}

// The page numbers the bottom row from 1.
pub fn pull(tab: BrowserTab, numbers: [Int]) {
  for number in numbers { tab.click(css("#pull-{number}")) }
}

pub fn caption(tab: BrowserTab) -> Text { tab.texts(css("#caption")).join("") }

pub fn open_stall(tab: BrowserTab, number: Int) {
  tab.click("Stalls")
  tab.click(css("#stall-{number}"))
}

pub fn share_a_center(tab: BrowserTab, one: Str, other: Str) -> Bool {
  (a, b) = (tab.bounding_box(css(one)), tab.bounding_box(css(other)))
  (a.x - b.x + (a.width - b.width) / 2.0).abs() < 1.0
    and (a.y - b.y + (a.height - b.height) / 2.0).abs() < 1.0
}
