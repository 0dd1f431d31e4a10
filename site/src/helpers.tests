import codec
import sha256
import test_tabs { BrowserTab, css }
import ./notation { read_stall }
import ./puzzle { Puzzle }
import ./stall { Stall }

pub fn stall_after(pyramid: Str, orders: Str, pulls: [Int]) -> Stall {
  opening = read_stall(pyramid, orders) else panic("that isn't a stall")
  opening.after(pulls) else panic("those pulls can't be made")
}

// This changes if any of the puzzles gets another id, pyramid, order or par.
pub fn fingerprint(puzzles: [Puzzle]) -> Text {
  var text = ""
  for puzzle in puzzles {
    text.add("{puzzle.id}:")
    for row in puzzle.opening.pyramid.rows {
      for place in row {
        text.add(place.map(it => " {it.weight}{it.ripeness.letter}") else " .")
      }

      text.add(" /")
    }

    for order in puzzle.opening.orders { text.add(" {order.weight}{order.ripeness.letter}") }
    text.add(" in {puzzle.par()}\n")
  }

  codec.hex(sha256.sha256(text)[..8])
}

// The page numbers the bottom row from 1.
pub fn pull(tab: BrowserTab, numbers: [Int]) {
  for number in numbers { tab.click(css("#pull-{number}")) }
}

pub fn caption(tab: BrowserTab) -> Text { tab.texts(css("#caption")).join("") }

pub fn open_stall(tab: BrowserTab, number: Int) {
  tab.click("Stalls")
  tab.click(css("#stall-{number}"))
}

pub fn share_a_center(tab: BrowserTab, one: Str, other: Str) -> Bool {
  (a, b) = (tab.bounding_box(css(one)), tab.bounding_box(css(other)))
  (a.x - b.x + (a.width - b.width) / 2.0).abs() < 1.0
    and (a.y - b.y + (a.height - b.height) / 2.0).abs() < 1.0
}
