import json
import random { Rng }
import test_tabs { BrowserTab, css, open_blank_tab, open_tab }
import ./bookmark { written_in_january_2027 }
import ./drivers { caption, open_game, open_quietly, open_stall, pull }
import ./levels
import ./stall { Stall }
import ./wording

with test_tabs

test "a reload carries on from the same place, and Undo still works" {
  tab = open_tab("/")
  open_stall(tab, 3)
  tab.reload()
  pull(tab, [2, 4])
  tab.reload()
  expect tab.texts(css("#scale, #title, #pulls")) == ["1 of 5 oz", "A little sauce", "2"]
  tab.click("Undo")
  tab.reload()
  expect tab.texts(css("#scale, #pulls")) == ["0 of 5 oz", "1"]
}

test "a bookmark that's already in a browser opens with its made stall, games and promises" {
  set_time_limit(120s)
  tab = open_game(written_in_january_2027)
  expect tab.texts(css("#title, dt, dd")) == ["Zoë", "Pulls", "1", "Par", "3"]
  expect tab.stored(:local, "bookmark") == written_in_january_2027
  open_stall(tab, 3)
  expect tab.texts(css("#pulls")) == ["1"]
  open_stall(tab, 12)
  tab.click("Hint")
  expect tab.texts(css("#pulls")) == ["4"]
  expect caption(tab) == "Pull number 7, the 2 oz red. You can finish in 15 pulls."
}

test "an earlier day's stall can still be finished" {
  tab = open_game(`{"puzzle_id":"2027-02-27","pulls":[0]}`)
  expect tab.has_text(css(".chalkboard"), "2027-02-27") and tab.texts(css("#pulls")) == ["1"]
}

test "a damaged bookmark starts afresh" {
  tab = open_game(
    each(
      "nonsense",
      `{"puzzle_id":"gone","pulls":[0]}`,
      `{"puzzle_id":"opening-time","pulls":[0,-4]}`,
    )
  )
  expect tab.texts(css("#title, #pulls")) == ["Opening time", "0"]
}

test "a saved route that doesn't finish the stall is never hinted" {
  routes = each("[[]]", "[[4]]", "[[9,9]]", "[[-1]]")
  tab = open_game(`{"puzzle_id":"opening-time","pulls":[],"promised":` + routes + `}`)
  tab.click("Hint")
  expect caption(tab) == "Pull number 1, the 3 oz red. You can make par."
}

test "a reload doesn't swap the game for another tab's" {
  first = open_quietly("/")
  open_stall(first, 12)
  pull(first, [1, 2])
  open_stall(open_tab("/"), 2)
  first.reload()
  expect first.texts(css("#title, #pulls")) == ["Harvest festival", "2"]
}

test "a look at another stall doesn't wipe a game, even one that an older page saved" {
  tab = open_game(`{"puzzle_id":"harvest-festival","pulls":[0,1]}`)
  open_stall(tab, 2)
  open_stall(tab, 12)
  expect tab.texts(css("#title, #pulls")) == ["Harvest festival", "2"]
}

test "while the browser's storage is full, each stall still keeps its game" {
  tab = open_quietly("/")
  tab.set_storage_full(true)
  pull(tab, [1, 4])
  open_stall(tab, 2)
  open_stall(tab, 1)
  expect tab.texts(css("#title, #pulls")) == ["Opening time", "2"]
}

test "a tab that slept through another's game doesn't wipe it" {
  tab = open_tab("/")
  tab.hide()
  tab.store(:local, "bookmark", `{"puzzle_id":"sauce","pulls":[1,3]}`, is_heard: false)
  tab.show()
  open_stall(tab, 3)
  expect tab.texts(css("#title, #pulls")) == ["A little sauce", "2"]
}

// Returns a tab at stall 12 with no pulls, though another has since made six there and closed.
fn open_old_tab() -> BrowserTab {
  old_tab = open_quietly("/")
  open_stall(old_tab, 12)
  newer = open_tab("/")
  pull(newer, [2, 3, 5, 7, 4, 4])
  newer.close()
  old_tab
}

test "choosing the stall on show carries on with another tab's later game" {
  tab = open_old_tab()
  open_stall(tab, 12)
  expect tab.texts(css("#pulls")) == ["6"]
  pull(tab, [3, 1, 5, 3, 5])
  expect caption(tab) == "Everyone is served!" and tab.texts(css("#pulls, #par")) == ["11", "11"]
}

test "a hint, or a Restart with no pulls, doesn't wipe another tab's later game" {
  tab = open_old_tab()
  tab.press("h")
  expect tab.texts(css("#pulls")) == ["0"]
  expect caption(tab) == "Pull number 2, the 5 oz red. You can make par."
  tab.press("r")
  open_stall(tab, 1)
  open_stall(tab, 12)
  expect tab.texts(css("#pulls")) == ["6"]
}

test "an old tab keeps its game through a reload, and its next pull makes that the latest" {
  tab = open_quietly("/")
  open_stall(tab, 12)
  pull(tab, [1, 2])
  newer = open_tab("/")
  newer.click("Restart")
  pull(newer, [2, 3, 5, 7, 4, 4])
  newer.close()
  tab.reload()
  expect tab.texts(css("#pulls")) == ["2"]
  pull(tab, [3])
  expect open_tab("/").texts(css("#title, #pulls")) == ["Harvest festival", "3"]
}

test "while the browser's storage is full, choosing the stall on show keeps its game" {
  tab = open_quietly("/")
  tab.set_storage_full(true)
  open_stall(tab, 12)
  pull(tab, [2, 3])
  open_stall(tab, 12)
  expect tab.texts(css("#pulls")) == ["2"]
}

test "pulls that couldn't be saved are saved with the next one, once there's room" {
  tab = open_quietly("/")
  open_stall(tab, 12)
  pull(tab, [2])
  tab.set_storage_full(true)
  expect not tab.has_text(css("body"), "couldn't be saved")
  pull(tab, [3, 5])
  expect tab.has_text(css("body"), "couldn't be saved")
  tab.set_storage_full(false)
  pull(tab, [7])
  expect open_tab("/").texts(css("#title, #pulls")) == ["Harvest festival", "4"]
}

// A test can't fill the shared storage and leave room in the tab's, so this stores what that
// leaves.
test "a move that only its tab could save outlasts a reload and a choice, until another is made" {
  is_overtaken = each(false, true)
  tab = open_blank_tab()
  stale = `{"puzzle_id":"harvest-festival","pulls":[1]}`
  tab.store(:local, "sound", "false")
  tab.store(:local, "bookmark", stale)
  tab.store(:tab, "tab-bookmark", `{"puzzle_id":"harvest-festival","pulls":[1,2,4]}`)
  tab.store(:tab, "tab-unreplaced", json.encode(stale))
  if is_overtaken { pull(open_tab("/"), [1]) }
  tab.visit("/")
  expect tab.texts(css("#pulls")) == ["3"]
  open_stall(tab, 12)
  expect tab.texts(css("#pulls")) == [if is_overtaken { "2" } else { "3" }]
}

test "choosing the stall on show starts over if another tab finished it" {
  tab = open_quietly("/")
  pull(tab, [5])
  newer = open_tab("/")
  newer.click("Restart")
  pull(newer, [1, 4, 2, 4])
  open_stall(tab, 1)
  expect tab.texts(css("#pulls, #best")) == ["0", "4"]
  expect open_tab("/").texts(css("#pulls")) == ["0"]
}

test "choosing the stall on show keeps its hint just when the game stays the same" {
  tab = open_quietly("/")
  tab.click("Hint")
  open_stall(tab, 1)
  expect tab.count(css(".hinted")) == 1
  pull(open_tab("/"), [1])
  open_stall(tab, 1)
  expect tab.texts(css("#pulls")) == ["1"] and tab.count(css(".hinted")) == 0
}

// After 1, 2, 3, 5, a search that knows of no promise takes 16 pulls.
test "a promise that's made in an old tab holds in any other" {
  set_time_limit(120s)
  old_tab = open_quietly("/")
  open_stall(old_tab, 12)
  pull(old_tab, [1, 2])
  newer = open_tab("/")
  pull(newer, [3, 5])
  if each(false, true) { open_stall(newer, 1) }
  old_tab.click("Hint")
  expect caption(old_tab).ends_with("You can finish in 15 pulls.")
  open_stall(newer, 12)
  newer.click("Hint")
  expect newer.texts(css("#pulls")) == ["4"]
  expect caption(newer).ends_with("You can finish in 15 pulls.")
}

type Step = pull(column: Int) | undo | restart | hint | choose(level: Int) | reload | close_and_open

// With only three stalls, the tabs often meet at one.
fn random_step(edit rng: Rng) -> Step {
  match rng.below(11) {
    0..=3 => :pull(rng.below(4))
    4 | 5 => :choose(rng.below(3))
    6 => :undo
    7 => :restart
    8 => :hint
    9 => :reload
    else => :close_and_open
  }
}

data ModelGame { level: Int, stall: Stall }

fn new_game(level: Int) -> ModelGame { ModelGame { level, stall: levels.all[level].opening } }

fn expect_to_show(tab: BrowserTab, game: ModelGame) {
  expect tab.texts(css("#title, #pulls"))
    == [levels.all[game.level].title, "{game.stall.pulls.size}"]
  expect tab.texts(css("#scene li")) == game.stall.pyramid.rows.map(wording.row)
}

test "each tab and each stall keeps its game, and a new tab takes up the latest" {
  set_time_limit(5m)
  var rng = random.new(each(0..6))
  var tabs = [open_quietly("/"), open_tab("/")]
  var games = [new_game(0), new_game(0)], latest = new_game(0)
  var latest_at = List.filled_by(3, new_game)
  for _ in 0..40 {
    side = rng.below(2)
    edit tab = tabs[side]
    edit game = games[side]
    before = copy game
    match random_step(edit rng) {
      :pull(column) => if game.stall.pull(column) { pull(tab, [column + 1]) }
      :undo => if not game.stall.pulls.is_empty() {
        tab.click("Undo")
        earlier = before.stall.pulls[..before.stall.pulls.size - 1]
        game.stall = levels.all[game.level].opening.after(earlier) else never
      }
      :restart => {
        tab.press("r")
        game = new_game(game.level)
      }
      :hint => tab.press("h")
      :choose(level) => {
        open_stall(tab, level + 1)
        if latest_at[level].stall.is_finished() {
          latest = new_game(level)
          latest_at[level] = latest
        }

        game = copy latest_at[level]
      }
      :reload => tab.reload()
      :close_and_open => {
        tab.close()
        tab = open_tab("/")
        game = copy latest
      }
    }

    if game != before {
      latest = game
      latest_at[game.level] = game
    }

    for i in 0..2 { expect_to_show(tabs[i], games[i]) }

    // A game that's overwritten may not be missed until many steps later, so look at once.
    saved = json.decode<Written>(tabs[0].stored(:local, "bookmark") else "\{}").read()
    expect saved.puzzle().id == levels.all[latest.level].id
    for last in latest_at {
      expect saved.resume(levels.all[last.level]).stall.pulls == last.stall.pulls
    }
  }
}
