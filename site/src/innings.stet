// The puzzles, one for each inning. `*` is where the ball will land, and sketch.stet has the rest.
import ./puzzle { Puzzle }

pub const puzzles: List<Puzzle> = [
  Puzzle {
    title: "Forward, March",
    tip: "The tuba won't take orders, but he keeps his place beside his guide. Move her, and he moves too.",
    picture: """
      . . . . . . . . .
      . 4 . . . . . . .
      . . . 2 . . . . .
      . . . . . 1 . . .
      . . . 3 . . . . .
      . 5 . . * . . . .
      . . . . . . . . .
      """,
    guides: "4>2 5>3",
    tuba_number: 5,
    answer: [(3, :right, 3)],
  },
  Puzzle {
    title: "Branch Out",
    tip: "A command moves one musician and all of her followers. Everyone else stands still.",
    picture: """
      . . . # # # . . .
      . . . # 1 # . . .
      . . . . . . . . .
      . . 2 . . . 3 . .
      . . . . . . * . .
      . 4 . 5 . 6 . 7 .
      . . . . . . . . .
      """,
    guides: "4>2 5>2 6>3 7>3",
    tuba_number: 5,
    answer: [(2, :up, 1), (2, :right, 3)],
  },
  Puzzle {
    title: "The Handoff",
    tip: "Anyone who's blocked stops, and adopts the nearest musician in sight. Try marching the tuba into the fence.",
    picture: """
      . . . 1 . . . . .
      . 2 . . . * . . .
      . . . . . . . . .
      . . . . . . # . .
      . 4 . . . . # . .
      . . . . . 3 # . .
      . . . . 5 . . . .
      """,
    guides: "4>2 5>3",
    tuba_number: 4,
    answer: [(2, :right, 5), (3, :up, 3)],
  },
  Puzzle {
    title: "Down in Front!",
    tip: "Musicians can see over a fence, but nobody can see through a mascot.",
    picture: """
      . . M . . . . . .
      . . . . . . . . .
      . . . . . . . . .
      . . . . . . 2 . 4
      . . . . 1 M # # #
      . * . . . . 3 . 5
      . . . . . . . . .
      """,
    guides: "4>2 5>3",
    tuba_number: 3,
    answer: [(1, :up, 1), (2, :left, 5)],
  },
  Puzzle {
    title: "Tie Goes to the Runner",
    tip: "When two guides are just as near, the lower uniform number wins.",
    picture: """
      . . . . M . . . .
      . # # # # . . . .
      . . . . . 1 M . .
      . . . # . * . . .
      . . . # 2 . 3 . .
      . . 4 . . . . . 5
      . . . . 6 . 7 . .
      """,
    guides: "4>2 5>3 6>2 7>3",
    tuba_number: 3,
    answer: [(1, :up, 2), (2, :left, 1)],
  },
  Puzzle {
    title: "Squeeze Play",
    tip: "The wall round the field is a fence too. March a formation into it, and it comes back a different shape.",
    picture: """
      . . . 4 . . . . .
      . . 2 . 7 . . . .
      . 1 * 5 . 9 . . .
      . . 3 . 8 . . . .
      . . . 6 . . . . .
      . . # # . # # # #
      . . . . . . . . .
      """,
    guides: "4>2 5>2 6>3 7>4 8>6 9>7",
    tuba_number: 9,
    answer: [(1, :right, 5), (1, :left, 6)],
  },
  Puzzle {
    title: "Double Play",
    tip: "One new guide isn't always enough. Pass the tuba along.",
    picture: """
      . . M . . . . . .
      . . # . . . . . .
      . . # . . . 4 . 5
      . . . . . . . . .
      . . . . . . 2 . 3
      . . . * # # # # .
      . . . . . . . 1 .
      """,
    guides: "4>2 5>3",
    tuba_number: 2,
    answer: [(1, :left, 7), (3, :down, 2), (1, :right, 3)],
  },
  Puzzle {
    title: "Sacrifice Bunt",
    tip: "You can march a musician into something on purpose. She picks a new guide, and brings her followers along.",
    picture: """
      . . . . . . . . .
      . # . . . 1 . . .
      . # M . . . . . .
      . # . 2 . 3 . 4 .
      . # . . M # # . .
      . . * 5 . 6 . 7 .
      . . . . . . . . .
      """,
    guides: "5>2 6>3 7>4",
    tuba_number: 4,
    answer: [(1, :right, 3), (3, :down, 3), (5, :left, 6)],
  },
  Puzzle {
    title: "Bases Loaded",
    tip: "It's crowded out here, and a bandmate who's standing still blocks as well as any fence.",
    picture: """
      . . . . . . . . .
      . . # . . . . . .
      . . # . . . . . .
      M M # 1 # # . . .
      . 2 * 3 . 4 . . .
      . . # # . . . . .
      5 . 6 . 7 . 8 . .
      """,
    guides: "5>2 6>2 7>4 8>4",
    tuba_number: 4,
    answer: [(1, :up, 2), (3, :right, 5), (2, :left, 6)],
  },
  Puzzle {
    title: "Mascot Race",
    tip: "Extra innings! Think about who the tuba can see at the moment when he stops.",
    picture: """
      M . # . . . . . .
      . . # . . . . . .
      . . # . . . . * .
      . 5 # 6 . 7 . 8 .
      . . . . . M M . .
      . . 2 . 3 . 4 . .
      . . . . 1 . . . .
      """,
    guides: "5>2 6>2 7>3 8>4",
    tuba_number: 4,
    answer: [(1, :up, 4), (1, :right, 1), (2, :up, 3)],
  },
  Puzzle {
    title: "Around the Horn",
    tip: "There are only five musicians, and it's a long way round.",
    picture: """
      . . . . . . . . .
      . . . . 2 . 4 . .
      . . 1 . . # # # .
      . . . . 3 . 5 . .
      . M . . . . # # #
      . * . . # # # . .
      . . . . . . . . .
      """,
    guides: "4>2 5>3",
    tuba_number: 3,
    answer: [(1, :left, 2), (1, :down, 4), (2, :left, 2), (1, :up, 1)],
  },
  Puzzle {
    title: "Walk-Off",
    tip: "The whole stadium is on its feet. Use everything that you know.",
    picture: """
      . . . . . . . . .
      . . . . * . . . .
      . . 5 . 6 . 7 M 8
      . . . . . # # # .
      M . . 2 . 3 . 4 .
      . . # # # 1 . M .
      . . . . . . . . .
      """,
    guides: "5>2 6>2 7>3 8>4",
    tuba_number: 2,
    answer: [(1, :down, 1), (3, :up, 1), (3, :right, 3), (1, :up, 2)],
  },
]
