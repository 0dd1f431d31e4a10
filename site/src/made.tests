import test_tabs { BrowserTab, css, wait }
import ./drivers { bookmark_at, caption, open_game, pull }
import ./samples { beatable, checked, design_of, little_one, shortcut }

with test_tabs

fn speaks_of_par(tab: BrowserTab) -> Bool {
  text = tab.screen().lower_ascii()
  text.contains("par") or text.contains("can't be done in fewer")
}

test "a made stall has a preview, Undo and hints, and outlasts a reload" {
  tab = open_game(bookmark_at(checked("Mine", design_of(little_one, "2g 6r")).puzzle()))
  tab.hover(css("#pull-2"))
  expect caption(tab) == "It isn't green, so it's for the sauce."
  pull(tab, [1, 1, 2])
  tab.reload()
  tab.click("Undo")
  tab.click("Hint")
  expect caption(tab) == "Pull number 3, the 1 oz red. You can make par." and speaks_of_par(tab)
  expect tab.texts(css("#title, dt, dd")) == ["Mine", "Pulls", "2", "Par", "3"]
}

test "a stall can be done in one pull" {
  tab = open_game(bookmark_at(checked("Mine", design_of(little_one, "2g")).puzzle()))
  pull(tab, [1])
  wait(2s)
  expect tab.is_visible("You filled every bag in 1 pull. It can't be done in fewer.")
}

test "the hints meet a target, which earns three stars and is never called par" {
  set_time_limit(120s)
  tab = open_game(bookmark_at(checked("Mine", beatable()).puzzle()))
  for _ in 0..17 {
    tab.click("Hint")
    expect caption(tab).ends_with("You can meet the target.") and not speaks_of_par(tab)
    tab.click(css(".hinted"))
  }

  wait(2s)
  expect tab.has_text(css(".result"), "in 17 pulls. You met the target.") and not speaks_of_par(tab)
  expect tab.count(css(".result .earned")) == 3
}

test "a player who beats a target is told so, and the target stays" {
  set_time_limit(120s)
  tab = open_game(bookmark_at(checked("Mine", beatable()).puzzle()))
  pull(tab, shortcut[..13])
  tab.click("Hint")
  expect caption(tab).ends_with("You can finish in 14 pulls.")
  pull(tab, shortcut[13..])
  tab.reload()
  wait(2s)
  expect tab.is_visible("You filled every bag in 14 pulls. You beat the target of 17!")
  expect tab.count(css(".result .earned")) == 3 and not speaks_of_par(tab)
  tab.click("Play again")
  expect tab.texts(css("dt, dd")) == ["Pulls", "0", "Target", "17", "Best", "14"]
}

test "a flipped title gains its ending after 22 characters, or loses it" {
  for (shown, flipped) in [
    ("Little one", "Little one flipped"),
    ("Little one flipped", "Little one"),
    ("ABCDEFGHIJKLMNOPQRSTUVWXYZ1234", "ABCDEFGHIJKLMNOPQRSTUV flipped"),
    ("ABCDEFGHIJKLMNOPQRSTUV flipped", "ABCDEFGHIJKLMNOPQRSTUV"),
    ("Twice flipped flipped", "Twice flipped"),
    ("Unflipped", "Unflipped flipped"),
    ("A Flipped", "A Flipped flipped"),
    ("A flipped one", "A flipped one flipped"),
    (" flipped", ""),
  ] {
    expect flipped_title(shown) == flipped
  }

  expect flipped_title("🍅".repeat(30)) == "🍅".repeat(22) + " flipped"
}
