import random
import ./generators { random_design }
import ./levels
import ./plain_search { fewest_pulls }
import ./samples { beatable, design_of, little_one, too_hard }

fn answer(design: Design) -> Text {
  match check("", design) {
    :playable(made) => "{if made.is_par { "par" } else { "target" }} {made.solution.size}"
    :impossible => "impossible"
    :unknown => "unknown"
  }
}

test "a small stall has a par, or can't be finished" {
  expect answer(design_of(little_one, "2g 6r")) == "par 3"
  expect answer(design_of(little_one.replace("6v", "6r"), "2g 6r")) == "par 2"
  expect answer(design_of(little_one, "7g")) == "impossible"
  expect answer(design_of(little_one, "9r")) == "par 4"
}

test "a copy of a numbered stall has that stall's par" {
  set_time_limit(120s)
  level = levels.all[each(0..levels.all.size)]
  expect answer(Design.copy_of(level.opening) else never) == "par {level.par()}"
}

test "up to four rows, Check agrees with trying everything" (seed: u32) {
  set_time_limit(120s)
  var rng = random.new(seed)
  row_count = rng.between(3, 4)
  design = random_design(edit rng, row_count, 2, 9)
  expect answer(design) == (fewest_pulls(design.opening()).map(it => "par {it}") else "impossible")
}

test "a search that's cut short claims no par, and doesn't call a stall impossible" {
  set_time_limit(120s)
  expect answer(beatable()) == "target 17" and answer(too_hard()) == "unknown"
}

// Links that have been sent rely on this. If it fails, take back the change to the search.
test "a stall's answer never changes" {
  set_time_limit(120s)
  (row_count, pinned) = each(
    (5, "impossible, par 7, impossible, impossible, impossible, impossible, impossible"),
    (6, "impossible, impossible, unknown, impossible, impossible, par 8, impossible"),
    (7, "target 12, target 16, unknown, par 9, par 10, target 16, target 18"),
  )
  var rng = random.new(row_count), answers = List<Text>()
  for _ in 0..7 {
    answers.push(answer(random_design(edit rng, row_count, row_count - 3, 12)))
  }

  expect answers.join(", ") == pinned
}

test "a blank title reads as My stall" {
  for (title, name) in [("", "My stall"), (" \t\u{a0}\u{3000}", "My stall"), ("0", "0")] {
    expect check(title, design_of(little_one, "2g")) is :playable(made)
      and made.puzzle().title == name
  }
}
