import test_tabs { BrowserTab, css, role, wait }
import ./drivers { open_draft, run_check }
import ./samples { beatable, design_of, little_one, too_hard }

with test_tabs

fn is_unchecked(tab: BrowserTab) -> Bool { tab.has_text(css("#answer"), "Check your stall") }

test "Check gives each of its four answers" {
  set_time_limit(120s)
  (design, answer) = each(
    (design_of(little_one, "2g 6r"), "Par 3. No shorter way exists."),
    (beatable(), "Target 17. A way was found, but there may be a shorter one."),
    (design_of(little_one, "7g"), "It can't be finished. No way of pulling fills every order."),
    (too_hard(), "Check couldn't tell. Try a simpler stall, with fewer rows or orders."),
  )

  expect run_check(open_draft("", design)) == answer
}

test "changing a tomato, the rows or an order withdraws the answer, but the title doesn't" {
  set_time_limit(120s)
  tab = open_draft("", design_of(little_one, "2g 6r"))
  answer = run_check(tab)
  tab.type("Title", "Renamed")
  tab.click(css("#place-4"))
  expect tab.texts(css("#answer")) == [answer]
  for button in ["5 oz", "red", "4 rows", "Add an order", "Remove order 1"] {
    _ = run_check(tab)
    tab.click(role(:button, button))
    expect is_unchecked(tab)
  }

  for (field, choice) in [("Weight of order 1", "3 oz"), ("Ripeness of order 1", "orange")] {
    _ = run_check(tab)
    tab.type(field, choice)
    expect is_unchecked(tab)
  }
}

test "a check that's cancelled, or overtaken by a change, gives no answer" {
  tab = open_draft("", design_of(little_one, "2g 6r"))
  tab.click("Check")
  expect tab.is_visible("Checking…")
  tab.click(each("Cancel", "4 rows"))
  wait(20s)
  expect is_unchecked(tab)
}

test "the board says that a stall was saved only until its title changes" {
  set_time_limit(120s)
  tab = open_draft("Little one", design_of(little_one, "2g 6r"))
  _ = run_check(tab)
  tab.click("Save")
  expect tab.texts(css("#answer")) == ["Par 3. Saved in My stalls."]
  tab.type("Title", "a".repeat(31))
  expect tab.texts(css("#answer")) == ["Par 3. Shorten the title to save, play or share it."]
  expect tab.is_disabled("Save")
  tab.type("Title", "Short")
  expect tab.texts(css("#answer")) == ["Par 3. No shorter way exists."] and tab.is_enabled("Save")
}
