// What one night's climb is made of. The route is two cells deep and runs from left to right. Each
// chair stands on two columns of it, and shares the left one with the chair before.
import ./balance { Weight }

pub const seat_thickness = 1

pub type Stuff = crates | books | tins

pub data Pile { stuff: Stuff = :crates, height: Int = 0 }

// A stair, and whatever has been left on its front and back halves.
pub data Column { stair: Int, front: Pile = Pile {}, back: Pile = Pile {} }

pub fn Column.front_height(self) -> Int { @stair + @front.height }
pub fn Column.back_height(self) -> Int { @stair + @back.height }

pub type Model = stool | bistro | ladderback | with_coat | with_bag

pub table Model.weight(self) -> Weight {
  :stool      => Weight {}
  :bistro     => Weight { y: 1, above_seat: 1 }
  :ladderback => Weight { y: 1, above_seat: 3 }
  :with_coat  => Weight { x: -1, y: 2, above_seat: 3 }
  :with_bag   => Weight { x: 2, y: 1, above_seat: 1 }
}

// The coat is drawn on the left of a chair's back, and the handbag on the right. Nothing else pulls
// a chair to one side, and nothing pulls it forward.
claim every model: Model {
  (model.weight().x < 0) == (model == :with_coat)
    and (model.weight().x > 0) == (model == :with_bag)
    and model.weight().y >= 0
}

// A taller back carries the weight higher, and a load doesn't change its height.
claim Model.stool.weight().above_seat
  < Model.bistro.weight().above_seat
  < Model.ladderback.weight().above_seat

claim Model.with_bag.weight().above_seat == Model.bistro.weight().above_seat
claim Model.with_coat.weight().above_seat == Model.ladderback.weight().above_seat

// One chair's place. Its right legs come down on `column`, its sugar lump hangs at the height
// `mark`, and it floats `drop` steps above that.
pub data Place { column: Column, model: Model, mark: Int, drop: Int } where drop >= 0

// What the player gets besides the shadows: a chalk ring to fit each shadow to, a mote of dust for
// each step of air under a foot, or nothing.
pub type Help = rings | motes | shadows_only

pub const last_special = 99999

pub type SpecialNumber = Int where 1 <= it <= last_special

pub table Day | label: Str {
  monday      | "Monday"
  tuesday     | "Tuesday"
  wednesday   | "Wednesday"
  thursday    | "Thursday"
  friday      | "Friday"
  saturday    | "Saturday"
  sunday      | "Sunday"
}

// None follows Sunday.
pub fn Day.next(self) -> Day? { Day.all.get(Int(self) + 1) }

// Which night this is: one of the week's, or a special.
pub type NightId = day(Day) | special(SpecialNumber)

pub data Night {
  id: NightId,
  title: Text,
  story: Text,
  help: Help,
  // How long a leg takes over its first step.
  step_ms: Int,
  start: Column,
  places: List<Place>,
} where places.size > 0

// What the page calls this night.
pub fn Night.label(self) -> Text {
  match @id {
    :day(day) => day.label
    :special(number) => "Special {number}"
  }
}

pub fn Night.has_pot(self) -> Bool { @id is :special(_) }

// A special's results are shared, so each of its legs has to be timed.
pub fn Night.allows_same_again(self) -> Bool { @id is :day(_) }

// The height of the top of the shelf, which the last seat has to come up to.
pub fn Night.shelf(self) -> Int {
  claim @places.last() is some(last) and result == last.mark + 1

  @places[@places.size - 1].mark + seat_thickness
}

pub fn Night.columns(self) -> List<Column> { [@start] + @places.map(place => place.column) }

// A leg speeds up as it's held, until its steps take two thirds of the time that the first did.
pub fn Night.step_time(self, steps_grown: Int) -> Duration {
  Duration.from_ms(@step_ms * (30 - min(steps_grown, 10)) / 30)
}
