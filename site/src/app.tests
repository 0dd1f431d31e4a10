import test_tabs { BoundingBox, BrowserTab, css, open_tab, wait }
import ./drivers { bookmark_at, open_game, open_phone, open_stall }
import ./levels
import ./made { Made }
import ./puzzle { Puzzle }
import ./samples { checked, design_of }

with test_tabs

test "the largest stall and its buttons fit a phone, a tablet and a laptop" {
  set_time_limit(120s)
  tab = open_tab("/")
  open_stall(tab, 12)
  for (width, height) in [(360, 740), (800, 1100), (1024, 700), (1366, 650)] {
    tab.resize(width, height)
    for part in [".line", ".stage", ".tools", "nav"] {
      expect is_inside(tab.bounding_box(css(part)), screen(width, height))
    }
  }
}

fn screen(width: Int, height: Int) -> BoundingBox {
  BoundingBox { x: 0.0, y: 0.0, width: F64(width), height: F64(height) }
}

fn is_inside(box: BoundingBox, area: BoundingBox) -> Bool {
  area.x <= box.x < box.x + box.width <= area.x + area.width
    and area.y <= box.y < box.y + box.height <= area.y + area.height
}

// Names each part that's not all inside the area, or lies over a part with another name.
fn misplaced(parts: [(Text, BoundingBox)], area: BoundingBox) -> List<Text> {
  var faults = List<Text>()
  for (name, box) in parts {
    if not is_inside(box, area) { faults.push("{name} is cut off") }
    for (other, other_box) in parts {
      if name < other and box.overlaps(other_box) { faults.push("{name} overlaps {other}") }
    }
  }

  faults
}

// Names each part that's needed to play, and is off the screen or under another.
fn out_of_view(tab: BrowserTab, width: Int, height: Int) -> List<Text> {
  var parts = List<(Text, BoundingBox)>(), faults = List<Text>()
  counter = tab.bounding_boxes(css(".tag"))[0]
  for box in tab.bounding_boxes(css(".goods:not(.sold) .skin")) {
    if box.y < counter.y { parts.push(("the pyramid", box)) }
  }

  for name in [".tag", ".bubble", "#caption", "#pulls", ".tools button", "header"] {
    boxes = tab.bounding_boxes(css(name))
    if boxes.is_empty() { faults.push("{name} is missing") }
    for box in boxes { parts.push((name, box)) }
  }

  faults + misplaced(parts, screen(width, height))
}

test "the largest stall is all in view on a phone held sideways" {
  tab = open_tab("/")
  tab.set_reduced_motion(true)
  tab.resize(844, 390)
  open_stall(tab, 12)
  expect [".piece", ".order", ".tools button"].map(part => tab.count(css(part))) == [28, 5, 3]
  expect out_of_view(tab, 844, 390) == []
}

// These run from the smallest phone to the widest, and two have lost height to the browser's bars.
const sideways_phones: List<(Int, Int)> = [
  (533, 320), (568, 320), (667, 375), (740, 300), (844, 340), (844, 390), (932, 430), (998, 448),
]

test "the sound can be turned off on the narrowest phone" {
  expect is_inside(open_phone(320, 568).bounding_box("Sound"), screen(320, 568))
}

// The page doesn't scroll sideways, so whatever is past its edge can't be reached.
test "at no width is a button, an order or the title cut off" {
  set_time_limit(120s)
  tab = if each(true, false) { open_phone(320, 568) } else { open_tab("/") }
  open_stall(tab, 12)
  var too_narrow = List<Int>()
  for width in 320..=1040 by 8 {
    tab.resize(width, 568)
    boxes = tab.bounding_boxes(css("button, h1, .bubble, #caption"))
    if boxes.any(box => box.x < 0.0 or box.x + box.width > F64(width)) { too_narrow.push(width) }
  }

  expect too_narrow == []
}

// Names each part that's cut off, spills its words or lies over another, however far one scrolls.
fn out_of_reach(tab: BrowserTab, width: Int) -> List<Text> {
  page = BoundingBox { ..tab.bounding_box(css(".market")), x: 0.0, width: F64(width) }
  boxes = tab.bounding_boxes(css("h1, nav, .line li, #caption, .scene, .chalkboard"))
  var faults = misplaced(List.filled_by(boxes.size, i => ("part {i}", boxes[i])), page)
  if tab.overflows_horizontally(css(".line li, .bubble, .chalkboard, dl div, .tools button")) {
    faults.push("an order or the chalkboard spills over")
  }

  faults
}

test "in a small window, all can be read, and every button pressed" {
  set_time_limit(120s)
  (is_finger, width, height) =
    each((true, 412, 380), (true, 360, 310), (true, 320, 200), (false, 455, 219), (false, 500, 400))

  tab = if is_finger { open_phone(width, height) } else { open_tab("/") }
  tab.resize(width, height)
  open_stall(tab, 12)
  expect out_of_reach(tab, width) == []
  for (target, pulls) in [(css("#pull-2"), 1), (css("#pull-3"), 2), ("Undo", 1), ("Restart", 0)] {
    if is_finger and target.contains("#pull") { tab.tap(target) }
    if is_finger { tab.tap(target) } else { tab.click(target) }
    expect tab.texts(css("#pulls")) == ["{pulls}"] and out_of_reach(tab, width) == []
  }

  if is_finger { tab.tap("Hint") } else { tab.click("Hint") }
  expect tab.count(css("#pull-2.hinted")) == 1 and out_of_reach(tab, width) == []
}

// It has the wordiest title and orders, and a target.
fn wordiest(pyramid: Str) -> Puzzle {
  made = checked("W".repeat(30), design_of(pyramid, "18v 18v 18v 18v 18v"))
  Made { ..made, is_par: false }.puzzle()
}

// A third figure crowds the chalkboard.
fn give_a_best_score(tab: BrowserTab, puzzle: Puzzle) {
  tab.store(:local, "scores", `{"best":{"` + puzzle.id + `":10}}`)
}

// The styles change only at a height of 512, and where a window is as wide as it's tall.
test "in any window from 320 by 200 up, nothing is out of reach" {
  set_time_limit(5m)
  is_finger = each(true, false)
  height = each(200, 511, 512)
  tab = if is_finger { open_phone(320, height) } else { open_tab("/") }

  // Here, pull 1 has the longest caption.
  puzzle = wordiest("9v / 9v 9v / 9r 9v 9v / 9r 9v 9v 9v / 1g 9v 9v 9v 9v")
  give_a_best_score(tab, puzzle)
  _ = open_game(bookmark_at(puzzle), in_tab: tab)
  if is_finger { tab.tap(css("#pull-1")) } else { tab.focus(css("#pull-1")) }
  expect tab.has_text(css("#caption"), "2 tomatoes will ripen.")
  var faults = List<Text>()
  for width in List.filled_by(20, i => 320 + 16 * i) + [360, 568, 703, 704, 959, 960, 2560] {
    tab.resize(width, height)
    for fault in out_of_reach(tab, width) { faults.push("at {width}, {fault}") }
  }

  expect faults == []
}

test "in the shortest windows, the maker's buttons are large enough to press" {
  set_time_limit(120s)
  tab = open_phone(320, 200)
  for target in ["Stalls", "Make a stall", "7 rows"] { tab.tap(target) }
  for width in [320, 544, 960] {
    tab.resize(width, 200)
    expect tab.bounding_boxes(css(".maker button")).all(box => box.width >= 24.0)
    expect not tab.overflows_horizontally(css(".maker"))
    for target in [css("#place-27"), css("#place-0")] {
      tab.tap(target)
      expect tab.attribute(target, "aria-pressed") == "true"
    }
  }
}

// This is the height of a line of 12 px type.
const least_readable_height = 13.5

test "every stall is in view and readable, on any phone held sideways" {
  set_time_limit(120s)
  (width, height) = sideways_phones[each(0..sideways_phones.size)]
  tab = open_phone(width, height)
  for tile in List.filled_by(levels.all.size, i => "#stall-{i + 1}") + ["#daily"] {
    tab.click("Stalls")
    tab.click(css(tile))
    expect out_of_view(tab, width, height) == [] and not tab.overflows_horizontally(css("html"))
    for weight in tab.bounding_boxes(css(".piece text, .order b")) {
      expect weight.height >= least_readable_height
    }
  }
}

test "the game stays in view as it's played, on any phone held sideways" {
  set_time_limit(120s)
  (width, height) = sideways_phones[each(0..sideways_phones.size)]
  tab = open_phone(width, height)
  open_stall(tab, 12)
  for column in levels.all[11].solution {
    tab.tap("Hint")
    expect out_of_view(tab, width, height) == []
    tab.tap(css("#pull-{column + 1}"))
    expect out_of_view(tab, width, height) == []
    tab.tap(css("#pull-{column + 1}"))
  }

  // A best score now crowds the buttons.
  tab.tap("Restart")
  expect tab.texts(css("#best")) == ["11"] and out_of_view(tab, width, height) == []
  expect not tab.overflows_horizontally(css(".chalkboard"))
}

test "a made stall with the wordiest orders and a target is in view on the smallest phone" {
  set_time_limit(120s)
  puzzle = wordiest("9v / 9v 9v / 9v 9v 9v / 9v 9v 9v 9v")
  tab = open_game(bookmark_at(puzzle), in_tab: open_phone(568, 320))
  give_a_best_score(tab, puzzle)
  expect tab.texts(css("dt")) == ["Pulls", "Target", "Best"] and out_of_view(tab, 568, 320) == []
  expect not tab.overflows_horizontally(css(".chalkboard, .chalkboard dl div, .bubble"))
}

fn card_fits(tab: BrowserTab, width: Int, height: Int) -> Bool {
  card = tab.bounding_box(css(".result"))
  is_inside(card, screen(width, height))
    and not tab.overflows_horizontally(css(".result"))
    and tab.bounding_boxes(css(".result button, #flipping"))
      .all(box => { box.y + box.height <= card.y + card.height })
}

test "the card's buttons fit any phone, stay still during a flip's check, and fit with its refusal" {
  set_time_limit(120s)
  phones = sideways_phones + [(320, 568), (360, 740), (390, 844)]
  (width, height) = phones[each(0..phones.size)]
  made = Made { ..checked("", design_of("8v / 4o 4g / 6v 9v 8v", "4g")), is_par: false }
  bookmark = bookmark_at(made.puzzle(), pulls: made.solution)
  tab = open_game(bookmark, in_tab: open_phone(width, height))
  wait(2s)
  expect tab.count(css(".result button")) == 3 and card_fits(tab, width, height)
  place = tab.bounding_box("Play it flipped")
  tab.tap("Play it flipped")
  expect tab.is_visible("Cancel") and card_fits(tab, width, height)
  expect (tab.bounding_box("Play it flipped").y - place.y).abs() < 1.0
  wait(1s)
  expect tab.has_text(css("#flipping"), "can't be finished") and card_fits(tab, width, height)
}

test "clicking about at random breaks nothing" {
  set_time_limit(480s)
  tab = open_tab("/")
  tab.run_random_steps(200)
  expect tab.count(css("#scene")) == 1
}
