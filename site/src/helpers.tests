import test_tabs { BrowserTab, css }
import ./notation { read_stall }
import ./stall { Stall }

pub fn stall_after(pyramid: Str, orders: Str, pulls: [Int]) -> Stall {
  opening = read_stall(pyramid, orders) else panic("that isn't a stall")
  opening.after(pulls) else panic("those pulls can't be made")
}

// The page numbers the bottom row from 1.
pub fn pull(tab: BrowserTab, numbers: [Int]) {
  for number in numbers { tab.click(css("#pull-{number}")) }
}

pub fn caption(tab: BrowserTab) -> Text { tab.texts(css("#caption")).join("") }

pub fn open_stall(tab: BrowserTab, number: Int) {
  tab.click("Stalls")
  tab.click(css("#stall-{number}"))
}

pub fn share_a_center(tab: BrowserTab, one: Str, other: Str) -> Bool {
  (a, b) = (tab.bounding_box(css(one)), tab.bounding_box(css(other)))
  (a.x - b.x + (a.width - b.width) / 2.0).abs() < 1.0
    and (a.y - b.y + (a.height - b.height) / 2.0).abs() < 1.0
}
