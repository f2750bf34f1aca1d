// The seven nights. No pile is more than a step higher than the one behind it, which it would hide.
import ./night { Column, Day, Model, Night, Pile, Place }

const bare = Pile {}

fn crates(height: Int) -> Pile { Pile { stuff: :crates, height } }
fn books(height: Int) -> Pile { Pile { stuff: :books, height } }
fn tins(height: Int) -> Pile { Pile { stuff: :tins, height } }

fn place(model: Model, mark: Int, drop: Int, stair: Int, front: Pile, back: Pile) -> Place {
  Place { model, mark, drop, column: Column { stair, front, back } }
}

pub fn night_of(day: Day) -> Night { nights[Int(day)] }

// These are in the order of `Day.all`.
pub const nights: List<Night> = [
  Night {
    id: :day(:monday),
    title: "The Back Stairs",
    story: "The café is shut, and the cat on the top shelf would like her tea.",
    help: :rings,
    step_ms: 480,
    start: Column { stair: 0 },
    places: [
      place(:bistro, 10, 3, 2, bare, bare),
      place(:stool, 19, 3, 6, bare, crates(4)),
      place(:bistro, 28, 4, 10, crates(7), crates(10)),
    ],
  },
  Night {
    id: :day(:tuesday),
    title: "Delivery Day",
    story: "The crates came late, and nobody put them away.",
    help: :rings,
    step_ms: 380,
    start: Column { stair: 0, back: crates(3) },
    places: [
      place(:stool, 12, 3, 0, crates(4), crates(5)),
      place(:bistro, 21, 4, 3, crates(5), crates(10)),
      place(:ladderback, 32, 3, 6, crates(14), crates(18)),
      place(:bistro, 41, 4, 18, crates(10), crates(13)),
    ],
  },
  Night {
    id: :day(:wednesday),
    title: "Book Club",
    story: "Someone has used up the chalk. Count the motes of dust under each foot.",
    help: :motes,
    step_ms: 400,
    start: Column { stair: 0, front: books(1), back: books(2) },
    places: [
      place(:ladderback, 11, 3, 0, books(2), books(4)),
      place(:bistro, 20, 4, 5, books(4), books(7)),
      place(:stool, 30, 3, 10, books(9), books(8)),
      place(:ladderback, 39, 4, 19, books(6), books(12)),
    ],
  },
  Night {
    id: :day(:thursday),
    title: "Lost Property",
    story: "A coat or a handbag pulls a chair's weight to one side.",
    help: :motes,
    step_ms: 340,
    start: Column { stair: 0, back: tins(3) },
    places: [
      place(:with_coat, 11, 4, 1, bare, books(3)),
      place(:with_bag, 21, 3, 7, crates(4), crates(7)),
      place(:bistro, 30, 5, 13, tins(3), tins(9)),
      place(:with_coat, 41, 3, 22, books(8), crates(11)),
      place(:with_bag, 50, 4, 33, books(3), books(7)),
    ],
  },
  Night {
    id: :day(:friday),
    title: "Spring Cleaning",
    story: "The dust has been swept. Now there are only shadows to go by.",
    help: :shadows_only,
    step_ms: 400,
    start: Column { stair: 0 },
    places: [
      place(:stool, 10, 3, 3, bare, bare),
      place(:bistro, 19, 3, 8, bare, tins(3)),
      place(:ladderback, 29, 3, 15, tins(3), tins(6)),
      place(:stool, 38, 3, 24, bare, crates(5)),
    ],
  },
  Night {
    id: :day(:saturday),
    title: "Stocktaking",
    story: "The whole storeroom is out on the stairs, and the chairs are in a hurry.",
    help: :shadows_only,
    step_ms: 320,
    start: Column { stair: 0, front: tins(3), back: crates(5) },
    places: [
      place(:bistro, 14, 3, 0, books(2), tins(6)),
      place(:with_bag, 23, 4, 4, tins(6), crates(11)),
      place(:stool, 35, 3, 12, crates(14), tins(15)),
      place(:ladderback, 44, 4, 22, books(6), crates(12)),
      place(:with_coat, 54, 3, 32, tins(6), books(13)),
    ],
  },
  Night {
    id: :day(:sunday),
    title: "The Highest Shelf",
    story: "The cat has gone up as far as a cat can go. Every chair in the café is coming.",
    help: :shadows_only,
    step_ms: 270,
    start: Column { stair: 0, back: books(2) },
    places: [
      place(:stool, 11, 3, 2, bare, tins(3)),
      place(:bistro, 21, 4, 6, books(3), crates(8)),
      place(:with_bag, 30, 3, 11, crates(5), crates(10)),
      place(:ladderback, 42, 5, 20, tins(12), books(14)),
      place(:with_coat, 51, 4, 30, books(4), tins(12)),
      place(:stool, 61, 3, 42, crates(5), crates(9)),
      place(:ladderback, 72, 4, 52, books(5), crates(11)),
    ],
  },
]
