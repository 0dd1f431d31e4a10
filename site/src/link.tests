import random
import ./generators { random_design }
import ./samples { design_of, little_one }

test "a link that has been sent still opens" {
  shared = Shared { title: "Zoë", design: design_of(little_one, "2g 6r") }
  expect write(shared) == "stall=045a6fc3ab030212150c081b06081a"
  expect parse("stall=045a6fc3ab030212150c081b06081a") == shared
}

test "a link reads back whole, and is refused wherever it's cut" (title: Title, seed: u32) {
  var rng = random.new(seed)
  (row_count, order_count) = (rng.between(3, 7), rng.between(1, 5))
  shared = Shared { title, design: random_design(edit rng, row_count, order_count, 40) }
  text = write(shared)
  expect parse(text) == shared
  for size in 1..text.size {
    expect is_for_a_stall(text.first_bytes(size)) and parse(text.first_bytes(size)) is none
  }
}

test "the longest link fits" {
  var rng = random.new(1)
  shared = Shared { title: "🍅".repeat(30), design: random_design(edit rng, 7, 5, 40) }
  expect write(shared).size == 318 and parse(write(shared)) == shared
}

test "a link that breaks a limit is refused" {
  six = "04".repeat(6)
  expect parse("stall=1e{"61".repeat(30)}0301{six}a3") is not none
  for hex in [
    "1f{"61".repeat(31)}0301{six}04",  // The title has 31 characters.
    "01ff0301{six}04",                 // The title isn't text.
    "00020104040404",                  // There are 2 rows.
    "000801{"04".repeat(36)}04",       // There are 8 rows.
    "00030100{six}",                   // A tomato weighs nothing.
    "00030128{six}",                   // A tomato weighs 10 oz.
    "000300{six}",                     // There are no orders.
    "000306{six}{six}",                // There are 6 orders.
    "000301{six}03",                   // An order is for nothing.
    "000301{six}a4",                   // An order is for 41 oz.
    "000301{six}0404",                 // Something follows the last order.
  ] {
    expect parse("stall={hex}") is none
  }
}
