import test_tabs { BrowserTab, css, open_tab, wait }
import ./design { Design }
import ./drivers {
  all_stored, fill_the_list, open_draft, open_maker, open_quietly, open_stall, pull, run_check,
  save_draft, tiles,
}
import ./link { Shared }
import ./made { Title }
import ./samples { design_of, little_one, too_hard }

with test_tabs

fn link_to(title: Title, design: Design) -> Text { "/#{link.write(Shared { title, design })}" }
fn little_link(title: Title) -> Text { link_to(title, design_of(little_one, "2g 6r")) }

fn follow(tab: BrowserTab, address: Str) {
  tab.visit(address)
  wait(1s)
}

fn playing(tab: BrowserTab) -> List<Text> { tab.texts(css("#title, #pulls")) }

const odd_title = "<b>Zoë</b> & 🍅 #1"

test "a link plays its stall and lists it once, and a reload doesn't open it again" {
  set_time_limit(120s)
  tab = open_quietly(little_link(odd_title))
  wait(1s)
  expect tab.texts(css(".order, #title, #par")) == ["2 oz green", "6 oz red", odd_title, "3"]
  expect tab.texts(css("#scene li"))
    == ["2 oz green, 6 oz very ripe, 1 oz red", "5 oz orange, 3 oz green", "4 oz red"]
  pull(tab, [1])
  tab.reload()
  expect playing(tab) == [odd_title, "1"]
  open_stall(tab, 2)
  tab.reload()
  wait(1s)
  expect playing(tab) == ["Heavy wins", "0"]
  follow(tab, little_link(odd_title))
  expect playing(tab) == [odd_title, "1"] and tiles(tab) == [(odd_title, 0)]
}

test "a link that's cut short or wouldn't pass Check gets a message, and changes nothing" {
  set_time_limit(120s)
  whole = little_link(odd_title)
  address = each(
    whole.first_bytes(whole.size - 3),
    "/#sta",
    "/#stall=%ff",
    link_to("", design_of(little_one, "7g")),
    link_to("", too_hard()),
  )
  tab = open_quietly("/")
  fill_the_list(tab, 1)
  open_stall(tab, 8)
  pull(tab, [1, 2])
  before = all_stored(tab)
  follow(tab, address)
  expect tab.is_visible("This link can't be used") and all_stored(tab) == before
  tab.click("Close")
  expect playing(tab) == ["Top shelf", "2"] and tiles(tab) == [("Filler 0", 0)]
}

test "each link that can't be used gives its own reason" {
  set_time_limit(120s)
  (hex, reason) = each(
    (
      "045a6fc3ab030212150c081b0608",
      "It has been cut short or changed. Ask for it to be sent again.",
    ),
    ("00030112150c081b061c", "Its stall can't be finished."),
    (
      "000704050a261e091f0b2705271e090f0c21140714191118060d220c210f161f09173b",
      "There's no telling whether its stall can be finished.",
    ),
  )

  tab = open_tab("/#stall={hex}")
  wait(1s)
  expect tab.texts(css("dialog h2, dialog p")) == ["This link can't be used", reason]
}

test "a link doesn't rename a stall" {
  set_time_limit(120s)
  save_draft(open_draft("Mine", design_of(little_one, "2g 6r")))
  tab = open_tab(little_link("Theirs"))
  wait(1s)
  expect playing(tab) == ["Mine", "0"] and tiles(tab) == [("Mine", 0)]
}

test "a link doesn't rename a stall that another tab lists during its check" {
  set_time_limit(120s)
  maker = open_draft("Mine", design_of(little_one, "2g 6r"))
  _ = run_check(maker)
  tab = open_tab("/#stall=045a6fc3ab030212150c081b06081a")
  maker.click("Save")
  expect tab.is_visible("Checking it…")
  wait(1s)
  expect playing(tab) == ["Mine", "0"] and tiles(tab) == [("Mine", 0)]
}

test "a link brings back a stall that was removed, with its stars" {
  set_time_limit(120s)
  tab = open_quietly("/")
  fill_the_list(tab, 1)
  follow(tab, little_link("Little one"))
  pull(tab, [1, 1, 3])
  for target in ["Stalls", "Remove Little one", "Remove", css("#stall-2")] { tab.click(target) }
  expect tiles(tab) == [("Filler 0", 0)]
  follow(tab, little_link("Little one"))
  expect tiles(tab) == [("Filler 0", 0), ("Little one", 3)]
}

test "while the list is full, a link is played without being listed, and outlasts a reload" {
  set_time_limit(120s)
  tab = open_quietly("/")
  fill_the_list(tab, 50)
  follow(tab, little_link("Guest"))
  expect tab.has_text(css(".toast"), "My stalls is full")
  pull(tab, [1])
  tab.reload()
  expect playing(tab) == ["Guest", "1"]
  follow(tab, little_link("Another name"))
  expect playing(tab) == ["Another name", "1"]
  expect tiles(tab) == List.filled_by(50, i => ("Filler {i}", 0))
}

test "a link's check can be cancelled" {
  set_time_limit(120s)
  tab = open_tab(little_link("Guest"))
  tab.click("Cancel")
  wait(20s)
  expect playing(tab) == ["Opening time", "0"] and tiles(tab) == [] and tab.address() == "/"
}

test "a link closes the maker, and the result card waits for its message" {
  tab = open_quietly("/")
  pull(tab, [1, 4, 2, 4])
  open_maker(tab)
  follow(tab, "/#stall=00")
  wait(2s)
  expect tab.texts(css("dialog h2")) == ["This link can't be used"]
  tab.click("Close")
  expect tab.texts(css("dialog h2")) == ["Perfetto!"]
}
