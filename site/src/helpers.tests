import codec
import json
import random { Rng }
import sha256
import test_tabs { BrowserTab, css, open_blank_tab, role, wait }
import ./check { check }
import ./collection { Entry }
import ./design { Design }
import ./draft { starter }
import ./made { Made, Title }
import ./notation { read_pyramid, read_stall }
import ./order { Order }
import ./pile { Kind }
import ./puzzle { Puzzle }
import ./pyramid { Pyramid }
import ./stall { Stall }
import ./tomato { Ripeness }

pub fn stall_after(pyramid: Str, orders: Str, pulls: [Int]) -> Stall {
  opening = read_stall(pyramid, orders) else panic("that isn't a stall")
  opening.after(pulls) else panic("those pulls can't be made")
}

pub const little_one = "4r / 5o 3g / 2g 6v 1r"

pub fn design_of(pyramid: Str, orders: Str) -> Design {
  Design.copy_of(stall_after(pyramid, orders, [])) else panic("that breaks a limit")
}

pub fn checked(title: Title, design: Design) -> Made {
  :playable(made) = check(title, design) else panic("that doesn't pass Check")
  made
}

// Check gives this a target of 17, though these 14 pulls finish it.
pub fn beatable() -> Design {
  design_of(
    "4o/9g 6g/1r 8v 1g/1v 6r 4r 4o/1v 3v 1o 5g 7v/9g 2v 9o 7r 5v 4r/5g 6g 1o 9g 4v 3v 1o",
    "7o 5r 13v 5r",
  )
}

pub const shortcut: List<Int> = [3, 3, 5, 6, 5, 6, 5, 5, 5, 3, 3, 6, 5, 5]

// Check can't tell whether this can be finished.
pub fn too_hard() -> Design {
  design_of(
    "1o/2r 9r/7r 2o 7v/2v 9v 1o 9v/7r 2o 3v 3g 8o/5g 1v 5g 6o 4o 6g/1r 3o 8r 3g 8o 3v 5r",
    "7v 2o 5v 14v",
  )
}

pub fn random_design(
  edit rng: Rng,
  row_count: Int,
  order_count: Size,
  heaviest_order: Int,
) -> Design {
  var tomatoes = List<Kind>(), orders = List<Order>()
  for _ in 0..row_count * (row_count + 1) / 2 {
    tomatoes.push(Kind { weight: rng.between(1, 9), ripeness: Ripeness.all[rng.below(4)] })
  }

  for _ in 0..order_count {
    orders.push(Order {
      weight: rng.between(1, heaviest_order),
      ripeness: Ripeness.all[rng.below(4)],
    })
  }

  Design { row_count, tomatoes, orders }
}

// Tries every pull from every position, with no estimates.
pub fn fewest_pulls(start: Stall, max_pulls: Int = Int.max_value()) -> Int? {
  columns = List.filled_by(start.pyramid.rows[0].size, column => column)
  var stalls: List<Stall> = [start]
  while not stalls.is_empty() {
    if stalls.any(stall => stall.is_finished()) { return stalls[0].pulls.size }
    if stalls[0].pulls.size == max_pulls { return none }
    later = stalls.flat_map(stall => columns.filter_map(column => stall.after([column])))
    stalls =
      Map.of(later, stall => ((stall.pyramid.rows, stall.sold.size, stall.bag), stall)).values()
  }

  none
}

// Some have few weights, and so many ties, and some have no very ripe fruit.
fn full_size_pyramid(edit rng: Rng) -> Pyramid {
  heaviest = [2, 9, 9][rng.below(3)]
  ripeness_count = [3, 4, 4][rng.below(3)]
  var rows = List<Text>()
  for width in 1..=rng.between(5, 7) {
    var row = ""
    for _ in 0..width {
      row.add("{rng.between(1, heaviest)}{Ripeness.all[rng.below(ripeness_count)].letter} ")
    }

    rows.push(row)
  }

  read_pyramid(rows.join("/")) else never
}

// A stall as large as the real ones, and some pulls that finish it. Its orders are written for what
// those pulls bring out, so that neither the solver nor the outlook has a say in it.
pub fn stall_with_a_way(seed: u32) -> (Stall, List<Int>) {
  var rng = random.new(seed), orders = List<Order>(), way = List<Int>()
  opening = full_size_pyramid(edit rng)
  var pyramid = copy opening, column = rng.below(opening.width())
  for _ in 0..rng.between(1, 14) {
    // Staying at one column brings down fruit from high up, as soon as it can come.
    while pyramid.at(0, column) is none or rng.below(3) == 0 { column = rng.below(pyramid.width()) }
    tomato = pyramid.pull(column)
    way.push(column)
    if orders.last()?.ripeness == tomato.ripeness {
      orders[orders.size - 1].weight += tomato.weight
    } else if orders.size < 5 and rng.below(2) == 0 {
      orders.push(Order { weight: tomato.weight, ripeness: tomato.ripeness })
    }
  }

  // A tomato that was meant for the sauce may fit a bag and spoil its sum, so some orders may go.
  served = played(Stall(opening, orders), way).sold.size
  stall = Stall(opening, orders[..served])
  (stall, played(stall, way).pulls)
}

fn played(take stall: Stall, columns: [Int]) -> Stall {
  for column in columns { _ = stall.pull(column) }
  stall
}

// This changes if any of the puzzles gets another id, pyramid, order or par.
pub fn fingerprint(puzzles: [Puzzle]) -> Text {
  var text = ""
  for puzzle in puzzles {
    text.add("{puzzle.id}:")
    for row in puzzle.opening.pyramid.rows {
      for place in row {
        text.add(place.map(it => " {it.weight}{it.ripeness.letter}") else " .")
      }

      text.add(" /")
    }

    for order in puzzle.opening.orders { text.add(" {order.weight}{order.ripeness.letter}") }
    text.add(" in {puzzle.par()}\n")
  }

  codec.hex(sha256.sha256(text)[..8])
}

pub fn open_with_bookmark(text: Str) -> BrowserTab {
  tab = open_blank_tab()
  tab.store(:local, "bookmark", text)
  tab.visit("/")
  tab
}

// Without sound, a test that pulls needs no Chromium.
pub fn open_quietly(address: Str, browser: Str = "tab") -> BrowserTab {
  tab = open_blank_tab(browser: browser)
  tab.store(:local, "sound", "false")
  tab.visit(address)
  tab
}

pub fn all_stored(tab: BrowserTab) -> List<Text?> {
  tab.stored_keys(:local).map(key => tab.stored(:local, key))
    + tab.stored_keys(:tab).map(key => tab.stored(:tab, key))
}

pub fn open_maker(tab: BrowserTab) {
  tab.click("Stalls")
  tab.click("Make a stall")
}

// Opens a new tab at the maker, with this draft in it.
pub fn open_draft(title: Str, design: Design, browser: Str = "tab") -> BrowserTab {
  var draft = starter
  draft.apply(:start_from(title, design))
  tab = open_quietly("/", browser: browser)
  tab.store(:local, "draft", json.encode(draft))
  open_maker(tab)
  tab
}

// Returns the answer.
pub fn run_check(tab: BrowserTab) -> Text {
  tab.click("Check")
  wait(1s)
  tab.texts(css("#answer")).join("")
}

pub fn save_draft(tab: BrowserTab) {
  _ = run_check(tab)
  tab.click("Save")
  expect tab.is_visible("Saved in My stalls.")
  tab.click("Close")
}

// The title and the stars of each tile under My stalls.
pub fn tiles(tab: BrowserTab) -> List<(Text, Int)> {
  tab.click("Stalls")
  var found = List<(Text, Int)>()
  for i, title in tab.texts(css(".mine .name")) {
    found.push((title, tab.count(css(".mine article:nth-child({i + 1}) .earned"))))
  }

  tab.click("Close")
  found
}

pub fn choose_tile(tab: BrowserTab, title: Str) {
  tab.click("Stalls")
  tab.click(css(".mine .tile", text: title))
}

pub fn fill_the_list(tab: BrowserTab, count: Int) {
  for number in 0..count {
    design = design_of("{1 + number / 9}r / {1 + number % 9}r 1r / 1r 1r 1r", "1r")
    entry = Entry { number, made: checked("Filler {number}", design) }
    tab.store_file("stalls/{design.id()}", json.encode(entry).bytes)
  }
}

// Fills in the maker, which has to be open.
pub fn enter(tab: BrowserTab, title: Str, design: Design) {
  tab.type("Title", title)
  tab.click("{design.row_count} rows")
  for id, tomato in design.tomatoes {
    tab.click(css("#place-{id}"))
    tab.click(role(:button, "{tomato.weight} oz"))
    tab.click(role(:button, tomato.ripeness.label))
  }

  while tab.is_enabled("Remove order 1") { tab.click("Remove order 1") }
  for i, order in design.orders {
    if i > 0 { tab.click("Add an order") }
    tab.type("Weight of order {i + 1}", "{order.weight} oz")
    tab.type("Ripeness of order {i + 1}", order.ripeness.label)
  }
}

// The page numbers the bottom row from 1.
pub fn pull(tab: BrowserTab, numbers: [Int]) {
  for number in numbers { tab.click(css("#pull-{number}")) }
}

pub fn caption(tab: BrowserTab) -> Text { tab.texts(css("#caption")).join("") }

pub fn open_stall(tab: BrowserTab, number: Int) {
  tab.click("Stalls")
  tab.click(css("#stall-{number}"))
}

pub fn share_a_center(tab: BrowserTab, one: Str, other: Str) -> Bool {
  (a, b) = (tab.bounding_box(css(one)), tab.bounding_box(css(other)))
  (a.x - b.x + (a.width - b.width) / 2.0).abs() < 1.0
    and (a.y - b.y + (a.height - b.height) / 2.0).abs() < 1.0
}
