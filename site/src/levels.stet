// The numbered stalls. The first five teach a rule each.
import ./notation { read_stall }
import ./puzzle { Puzzle }
import ./stall { Stall }

fn stall(orders: Str, pyramid: Str) -> Stall {
  read_stall(pyramid.replace("\n", "/"), orders) else panic("a stall is written wrongly")
}

// Counts from 1, and gives none for a puzzle that isn't one of these.
pub fn number(puzzle: Puzzle) -> Int? { (try all.find_where(level => level.id == puzzle.id)) + 1 }

pub fn following(puzzle: Puzzle) -> Puzzle? { all.get(try number(puzzle)) }

pub const all: List<Puzzle> = [
  Puzzle {
    id: "opening-time",
    title: "Opening time",
    advice: "Pull tomatoes from the bottom row. Match the customer's ripeness, and make the ounces add up exactly.",
    opening: stall(
      "7r 11g",
      """
                6r
              2o  8g
            7r  5o  3r
          4g  9o  6g  2r
        3r  5g  1o  4r  8o
        """,
    ),
    solution: [0, 3, 1, 3],
  },
  Puzzle {
    id: "heavy-wins",
    title: "Heavy wins",
    advice: "Of the two tomatoes above a gap, the heavier rolls in. Follow the arrows to see what comes down next.",
    opening: stall(
      "8g 9r",
      """
              3o
            2g  9r
          4o  7g  5o
        6g  2o  1g  8o
        """,
    ),
    solution: [2, 2, 2],
  },
  Puzzle {
    id: "sauce",
    title: "A little sauce",
    advice: "A tomato that doesn't suit the bag goes in the pot. It costs a pull, but it may be the only way to dig.",
    opening: stall(
      "2g 5r",
      """
              8r
            4g  2g
          6g  4r  6o
        7o  2g  1g  1r
        """,
    ),
    solution: [1, 3, 2, 2],
  },
  Puzzle {
    id: "dead-heat",
    title: "Dead heat",
    advice: "When the two above a gap weigh the same, the left one rolls.",
    opening: stall(
      "10r 4g",
      """
              5o
            5r  5o
          4g  3g  3r
        4r  5r  3o  5o
        """,
    ),
    solution: [2, 1, 1, 0, 0],
  },
  Puzzle {
    id: "good-company",
    title: "Good company",
    advice: "A tomato that rolls to rest left or right of a very ripe one ripens a step. Green can reach red in two rolls.",
    opening: stall(
      "9o 7r",
      """
              9r
            1g  7g
          2v  7g  5g
        7o  2g  2o  1r
        """,
    ),
    solution: [2, 0, 1, 1],
  },
  Puzzle {
    id: "big-order",
    title: "The big order",
    advice: "There isn't enough red fruit within reach, so ripen some on its way down.",
    opening: stall(
      "16r",
      """
                3g
              7g  4g
            5g  5o  1v
          5r  7o  2v  5r
        2o  5g  8g  2r  3v
        """,
    ),
    solution: [3, 0, 2, 2, 2],
  },
  Puzzle {
    id: "morning-rush",
    title: "Morning rush",
    advice: "Read the whole line first. While you serve one customer, you're rolling fruit down for the next.",
    opening: stall(
      "9r 5g 3v",
      """
                2r
              1o  6r
            3r  2o  8g
          8o  1o  8o  6v
        7r  3o  8v  5g  7g
        """,
    ),
    solution: [1, 1, 0, 0, 3, 1],
  },
  Puzzle {
    id: "top-shelf",
    title: "Top shelf",
    advice: "The last customer wants orange fruit, and there's little of it. Start bringing it down early.",
    opening: stall(
      "11r 3v 13o",
      """
                5o
              6g  6r
            6r  3g  9g
          2g  4g  6r  6o
        5v  5r  4r  8r  3v
        """,
    ),
    solution: [0, 1, 1, 3, 4, 2, 2, 2],
  },
  Puzzle {
    id: "peas-in-a-pod",
    title: "Peas in a pod",
    advice: "These all came off one vine, so there are ties everywhere. Remember who wins them.",
    opening: stall(
      "8g 10v 4r 4g",
      """
                  3o
                4g  5g
              3r  3v  5o
            4g  3r  5r  4g
          3g  5g  3o  4g  5r
        4r  3g  5o  5g  3v  3g
        """,
    ),
    solution: [5, 4, 4, 3, 4, 5, 0, 5],
  },
  Puzzle {
    id: "heat-wave",
    title: "Heat wave",
    advice: "With so much very ripe fruit about, little arrives the way it set out.",
    opening: stall(
      "16v 17o 1r 9o",
      """
                  4g
                6o  9o
              8o  7v  4g
            8r  8g  1v  8o
          3o  9o  2r  1o  9g
        7v  1v  7g  2v  1r  4g
        """,
    ),
    solution: [0, 0, 0, 1, 2, 1, 2, 4, 4],
  },
  Puzzle {
    id: "tall-order",
    title: "A tall order",
    advice: "Seven rows. A very ripe tomato is worth using before you sell it.",
    opening: stall(
      "5g 7r 18v 16o",
      """
                    7o
                  6o  1g
                2r  5r  1r
              7g  5o  9g  6o
            7r  8r  1r  5r  8r
          2o  7o  7o  6o  2r  7v
        3o  1v  1g  2g  9o  4v  5g
        """,
    ),
    solution: [6, 2, 2, 6, 5, 2, 2, 4, 2],
  },
  Puzzle {
    id: "harvest-festival",
    title: "Harvest festival",
    advice: "The whole town has come. Take your time, and make every avalanche count.",
    opening: stall(
      "15r 9o 9r 6g 11r",
      """
                    7g
                  2v  1o
                7v  9g  8v
              7o  5r  8r  2g
            3v  9g  1g  1o  1o
          9g  9r  9o  2g  2o  5g
        4g  5r  8r  1r  8o  3g  2r
        """,
    ),
    solution: [1, 2, 4, 6, 3, 3, 2, 0, 4, 2, 4],
  },
]
