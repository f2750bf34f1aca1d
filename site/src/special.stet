// The room that each special's number stands for. Players share these and keep their bests, so
// nothing here may change what a number gives, not even the order of the rolls.
import ./night { Column, Model, Night, Pile, Place, SpecialNumber, Stuff, seat_thickness }

// Whole numbers that look random, and are the same in every browser. They're made here, since a
// library's could change.
type Dice { state: u32 }

fn Dice.new(number: SpecialNumber) -> Dice { Dice { state: scramble(u32(number)) } }

// This is the last step of MurmurHash3.
fn scramble(bits: u32) -> u32 {
  once = (bits ^ (bits >> 16)) *% 0x85ebca6b
  twice = (once ^ (once >> 13)) *% 0xc2b2ae35
  twice ^ (twice >> 16)
}

fn Dice.roll(edit self, low: Int, high: Int) -> Int {
  require low <= high

  @state = @state +% 0x9e3779b9
  low + Int(scramble(@state)) % (high - low + 1)
}

const stuffs: List<Stuff> = [:crates, :books, :tins]
const kinds: List<Model> = [:stool, :bistro, :ladderback, :with_coat, :with_bag]

fn Dice.pile(edit self, height: Int) -> Pile { Pile { stuff: stuffs[@roll(0, 2)], height } }

// A stool, and then the other four kinds and any two more, in any order.
fn Dice.models(edit self) -> List<Model> {
  var models = kinds + [kinds[@roll(0, 4)], kinds[@roll(0, 4)]]
  for index in 1..models.size { models.swap(index, @roll(index, models.size - 1)) }
  models
}

const shortest_leg = 6
const longest_leg = 17

// The place beyond the column `left`, for a chair whose back left foot comes down at the height
// `left_top` and whose back right foot comes down at `back`.
fn Dice.place(edit self, model: Model, left: Column, left_top: Int, back: Int) -> Place {
  // The left legs have two steps to spare, so that a seat below that's wedged a step or two too
  // high doesn't push the aim above the mark.
  mark = max(left_top + shortest_leg + 2, back + shortest_leg) + @roll(0, 3)

  // Ground can only hide a shadow that's behind it or to its right, so it never falls those ways.
  // Nor is it ever level under all four feet.
  lowest = max(left.front_height(), max(mark - longest_leg, back - 8))
  front = @roll(lowest, if back == left_top { back - 1 } else { back })
  stair = @roll(max(left.stair, front - 6), front)
  column = Column { stair, front: @pile(front - stair), back: @pile(back - stair) }
  Place { column, model, mark, drop: @roll(3, 5) }
}

pub fn night_of(number: SpecialNumber) -> Night {
  var dice = Dice(number), places = List<Place>()
  front = dice.pile(dice.roll(0, 2))
  start = Column { stair: 0, back: dice.pile(front.height + dice.roll(0, 3)), front }
  for model in dice.models() {
    places.push(match places.last() {
      none => dice.place(model, start, start.back_height(), start.back_height() + dice.roll(1, 3))
      some(before) => {
        // Any lower, and the seat before would be in front of the back right shadow.
        top = before.mark + seat_thickness
        dice.place(model, before.column, top, top + dice.roll(-2, 3))
      }
    })
  }

  Night {
    id: :special(number),
    title: "One Pot of Tea",
    story: "There's 100 in the cup, and 150 in the pot to top it up. If the pot can't fill the cup, the night is lost.",
    help: :shadows_only,
    step_ms: 400,
    start,
    places,
  }
}
