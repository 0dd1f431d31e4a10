import test_tabs { BrowserTab, css, open_tab }
import ./drivers { caption, open_quietly, open_stall, pull }
import ./levels

test "after any first pull, following the hints finishes in the pulls that they promise" {
  level = levels.all[each(0..levels.all.size)]
  var stall = level.opening.after([each(0..7)]) else return
  first = find(level, stall, []).route() else return
  var promised: List<List<Int>> = [first]
  while not stall.is_finished() {
    route = find(level, stall, promised).route() else panic("the hints gave up")
    promised.push(route)
    expect stall.pull(route[stall.pulls.size])
  }

  expect stall.pulls.size == first.size
}

test "a hint marks a tomato, until the next pull or undo" with test_tabs {
  tab = open_tab("/")
  tab.click("Hint")
  expect caption(tab) == "Pull number 1, the 3 oz red. You can make par."
  expect tab.count(css(".hinted")) == 1 and tab.count(css("#pull-1.hinted")) == 1
  pull(tab, [5])
  expect tab.count(css(".hinted")) == 0
  tab.click("Hint")
  expect caption(tab) == "Pull number 1, the 3 oz red. You can finish in 5 pulls."
  tab.click("Undo")
  expect tab.count(css(".hinted")) == 0
}

test "a hint says so when the fruit is there but can't be reached" with test_tabs {
  tab = open_tab("/")
  open_stall(tab, 5)

  // The very ripe tomato drops to the corner, where it can't ripen a 7 twice.
  pull(tab, [1])
  tab.click("Hint")
  expect caption(tab) == "There's no way to finish from here. Undo, and ask again."
}

test "a search that's cut short doesn't call the game lost" with test_tabs {
  tab = open_tab("/")
  open_stall(tab, 12)
  pull(tab, [3, 4])
  expect ask(tab) == "There's no clear way to finish from here. Undo, and ask again."
  expect tab.count(css(".hinted")) == 0
}

test "the hint's key does nothing once everyone is served" with test_tabs {
  tab = open_tab("/")
  for key in ["1", "4", "2", "4", "h"] { tab.press(key) }
  expect caption(tab) == "Everyone is served!"
}

test "a hint for one stall isn't given at the next" with test_tabs {
  tab = open_tab("/")
  pull(tab, [5])
  tab.click("Hint")
  open_stall(tab, 6)
  pull(tab, [5])
  tab.click("Hint")
  advice = caption(tab)
  tab.reload()
  tab.click("Hint")
  expect caption(tab) == advice
}

fn ask(tab: BrowserTab) -> Text {
  tab.click("Hint")
  caption(tab)
}

test "after Undo, the hint doesn't repeat the mistake" with test_tabs {
  tab = open_tab("/")
  pull(tab, [4, 5])
  expect ask(tab) == "Pull number 1, the 3 oz red. You can finish in 5 pulls."
  tab.click("Undo")
  expect ask(tab) == "Pull number 1, the 3 oz red. You can make par."
  expect tab.count(css(".hinted")) == 1 and tab.count(css("#pull-1.hinted")) == 1
}

test "after Restart, the hint doesn't repeat the mistake" with test_tabs {
  tab = open_tab("/")
  pull(tab, [4, 5])
  tab.click("Hint")
  tab.click("Restart")
  pull(tab, [4])
  expect ask(tab) == "Pull number 1, the 3 oz red. You can make par."
}

test "after Undo, the hint sees the pull that ends the game" with test_tabs {
  tab = open_tab("/")
  open_stall(tab, 7)
  pull(tab, [2, 2, 1, 1, 4, 5, 5])
  expect ask(tab).ends_with("You can finish in 8 pulls.")
  tab.click("Undo")
  expect ask(tab) == "Pull number 2, the 3 oz very ripe. You can finish in 7 pulls."
}

test "after Undo, following the hints takes the shorter way" with test_tabs {
  tab = open_tab("/")
  open_stall(tab, 3)
  pull(tab, [2, 4, 2, 2, 4])
  expect ask(tab).ends_with("You can finish in 7 pulls.")
  tab.click("Undo")
  expect ask(tab).ends_with("You can finish in 6 pulls.")
  expect tab.count(css("#pull-2.hinted, #pull-3.hinted")) == 1
  tab.click(css(".hinted"))
  tab.click("Hint")
  tab.click(css(".hinted"))
  expect caption(tab) == "Everyone is served!" and tab.texts(css("#pulls")) == ["6"]
}

test "a hint that's being followed gives way to a shorter one" with test_tabs {
  tab = open_tab("/")
  open_stall(tab, 12)
  pull(tab, [3, 1])
  expect ask(tab).ends_with("You can finish in 16 pulls.")
  tab.click(css(".hinted"))
  expect ask(tab).ends_with("You can finish in 14 pulls.")
}

// A search from where this leaves the player is cut short, and takes 16 pulls.
fn follow_a_promise_of_15(tab: BrowserTab) {
  open_stall(tab, 12)
  pull(tab, [1, 2])
  expect ask(tab).ends_with("You can finish in 15 pulls.")
  tab.click(css(".hinted"))
  tab.click("Hint")
  tab.click(css(".hinted"))
}

test "a promise outlasts a hint for a pull that's then undone" with test_tabs {
  set_time_limit(120s)
  tab = open_tab("/")
  follow_a_promise_of_15(tab)
  pull(tab, [1])
  tab.click("Hint")
  tab.click("Undo")
  expect ask(tab).ends_with("You can finish in 15 pulls.")
}

test "a promise outlasts a reload" with test_tabs {
  set_time_limit(120s)
  tab = open_tab("/")
  follow_a_promise_of_15(tab)
  tab.reload()
  expect ask(tab).ends_with("You can finish in 15 pulls.")
}

test "a promise outlasts a look at another stall" with test_tabs {
  set_time_limit(120s)
  tab = open_tab("/")
  follow_a_promise_of_15(tab)
  tab.click("Restart")
  open_stall(tab, 2)
  open_stall(tab, 12)
  pull(tab, [1, 2, 3, 5])
  expect ask(tab) == "Pull number 7, the 2 oz red. You can finish in 15 pulls."
}

test "a promise is saved as it's made, and not only at the next pull" with test_tabs {
  set_time_limit(120s)
  level = levels.all[11]
  route = find(level, level.opening.after([0, 1]) else never, []).route() else never
  tab = open_tab("/")
  open_stall(tab, 12)
  pull(tab, [1, 2])
  expect ask(tab).ends_with("You can finish in 15 pulls.")
  tab.reload()
  pull(tab, route[2..4].map(column => column + 1))
  expect ask(tab).ends_with("You can finish in 15 pulls.")
}

test "a promise holds when two of its pulls are made in the other order" with test_tabs {
  set_time_limit(120s)
  tab = open_quietly("/")
  open_stall(tab, 12)
  pull(tab, [1, 2])
  expect ask(tab).ends_with("You can finish in 15 pulls.")
  pull(tab, [3, 5])
  position = tab.texts(css("#scene li, #scale"))
  advice = ask(tab)
  expect advice.ends_with("You can finish in 15 pulls.")
  for _ in 0..2 { tab.click("Undo") }
  pull(tab, [5, 3])
  expect tab.texts(css("#scene li, #scale")) == position
  expect ask(tab) == advice
}

// The ways to leave a position and come back to it.
type Interruption = reload | wrong_turn | step_back | replay | other_stall

fn interrupt(tab: BrowserTab, interruption: Interruption, pulled: [Int]) {
  match interruption {
    :reload => tab.reload()
    :wrong_turn => {
      number = [1, 2, 3, 4, 5, 6, 7].first_where(it => tab.count(css("#pull-{it}")) == 1) else never
      pull(tab, [number])
      if tab.is_enabled("Hint") { tab.click("Hint") }
      tab.click("Undo")
    }
    :step_back => {
      tab.click("Undo")
      tab.click("Hint")
      pull(tab, pulled[pulled.size - 1..])
    }
    :replay => {
      tab.click("Restart")
      tab.click("Hint")
      pull(tab, pulled)
    }
    :other_stall => {
      open_stall(tab, 1)
      tab.click("Hint")
      open_stall(tab, 12)
      expect tab.texts(css("#pulls")) == ["{pulled.size}"]
    }
  }
}

// Reads which number to pull, and how many pulls are promised, from a hint that's over par.
fn read_hint(text: Str) -> (Int, Int) {
  numbers = text.replace(",", "").words().list().filter_map(word => word.to_int())
  [number, _, promise] = numbers else panic("the hints gave up")
  (number, promise)
}

test "however the player is interrupted, following the hints keeps every promise" with test_tabs {
  set_time_limit(5m)
  interruption = Interruption.all[each(0..Interruption.all.size)]

  // After these openings, a later search can do worse than an earlier one.
  var pulled: List<Int> = each([1, 7], [4, 5])
  var least_promised = Int.max_value()
  tab = open_quietly("/")
  open_stall(tab, 12)
  pull(tab, pulled)
  while caption(tab) != "Everyone is served!" {
    interrupt(tab, interruption, pulled)
    (number, promise) = read_hint(ask(tab))
    expect pulled.size < promise <= least_promised
    least_promised = promise
    pull(tab, [number])
    pulled.push(number)
  }

  expect tab.texts(css("#pulls")) == ["{least_promised}"]
}
