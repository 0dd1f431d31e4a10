import test_tabs { css, open_tab, wait }
import ./drivers { open_game, pull }
import ./samples { fingerprint }

// This is the day on which a page test's clock starts.
const today = Date { year: 2027, month: 3, day: 1 }

test "every day for a year has a stall whose par can be made, and can't be beaten" {
  set_time_limit(120s)
  puzzle = for_date(today.plus_days(each(0..365)) else never)
  expect puzzle.opening.after(puzzle.solution)?.is_finished() == true
  expect 7 <= puzzle.par() <= 9
  expect solver.solve(puzzle.opening, 1_000_000, max_pulls: puzzle.par() - 1) == :impossible
}

// Scores are saved by date. If this fails, take back the change to the generator or the solver.
test "no day's stall changes, in this year or the next" {
  set_time_limit(5m)
  (year, days, pinned) = each((2027, 365, "e6bfad9019791a84"), (2028, 366, "a5e5ada08f971fde"))
  new_year = Date { year, month: 1, day: 1 }
  puzzles = List.filled_by(days, day => for_date(new_year.plus_days(day) else never))
  expect fingerprint(puzzles) == pinned
}

test "a clock that's set to a distant date gets a stall, which never changes either" {
  dates = ["0001-01-01", "1969-12-31", "1970-01-01", "2038-01-20", "2400-02-29", "9999-12-31"]
  expect fingerprint(dates.map(date => for_date(Date.parse(date) else never))) == "ff81f15e5e104c8b"
}

test "the stall of 2027-01-08 keeps its orders and its par" with test_tabs {
  tab = open_game(`{"puzzle_id":"2027-01-08","pulls":[]}`)
  expect tab.texts(css("#par")) == ["8"]
  expect tab.texts(css(".order")) == ["1 oz red", "5 oz green", "7 oz very ripe", "19 oz orange"]
}

test "the stall of the day can be played, and the next day has another" with test_tabs {
  set_time_limit(120s)
  tab = open_tab("/")
  tab.click("Stalls")
  tab.click(css("#daily"))
  first_pyramid = tab.texts(css(".piece"))
  pull(tab, for_date(today).solution.map(column => column + 1))
  wait(2s)
  tab.click("Choose a stall")
  expect tab.texts(css("#daily small")) == ["Done in 8 pulls"]
  wait(24h)
  tab.click(css("#daily"))
  expect tab.has_text(css(".chalkboard"), "2027-03-02") and tab.count(css("#best")) == 0
  expect tab.texts(css(".piece")) != first_pyramid
}
