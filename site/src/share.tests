import test_tabs { BrowserTab, css, open_tab, wait }
import ./drivers { open_draft, run_check, save_draft, tiles }
import ./samples { design_of, little_one }

with test_tabs

// Copies the link that's on show, and opens it in a fresh browser.
fn send(tab: BrowserTab) -> BrowserTab {
  tab.click("Copy link")
  address = tab.value("Link")
  expect tab.copied() == address and tab.is_visible("Copied.")
  [scheme, "", _, path] = address.split('/').list() else panic("that isn't a whole address")
  expect scheme.starts_with("http")
  friend = open_tab("/{path}", browser: "friend")
  wait(1s)
  friend
}

test "a listed stall is shared under its latest title" {
  set_time_limit(120s)
  title = "<b>Zoë</b> & 🍅 #1"
  save_draft(open_draft("Little one", design_of(little_one, "2g 6r")))
  tab = open_draft("", design_of(little_one, "2g 6r"))
  tab.type("Title", title)
  save_draft(tab)
  tab.click("Stalls")
  tab.click("Share {title}")
  friend = send(tab)
  expect friend.texts(css(".order, #title, #par")) == ["2 oz green", "6 oz red", title, "3"]
  expect friend.texts(css(".piece text")).join("") == "453261" and tiles(friend) == [(title, 0)]
}

test "a checked draft can be shared without being saved" {
  set_time_limit(120s)
  tab = open_draft("", design_of(little_one, "9r"))
  expect tab.is_disabled("Share")
  _ = run_check(tab)
  tab.click("Share")
  expect send(tab).texts(css("#title, #par")) == ["My stall", "4"]
  for button in ["Done", "Close"] { tab.click(button) }
  expect tiles(tab) == []
}
