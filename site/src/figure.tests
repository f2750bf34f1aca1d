import ./balance { Stance, foot_offset }

test "a floating chair's feet hang over the middles of their cells" {
  var chair = Chair(Steps(0, 2, 3, 0), 10, 3)
  expect chair.grow() and chair.grow()
  figure = floating(1, chair)
  expect figure.foot(:front_left) == point(12.0, 4.0, 9.0)
  expect figure.foot(:back_right) == point(20.0, 12.0, 7.0)
  expect figure.hip(:back_right) == point(20.0, 12.0, 13.0)
}

test "a leaning seat slides downhill, and leaves its feet where they were" {
  seat = Steps(9, 7, 7, 9)
  figure = between(0, seat, seat, seat, 0.0, 1.0)
  expect figure.hip(:front_right) == point(14.0, 4.0, 7.0)
  expect figure.foot(:front_right) == point(12.0, 4.0, 0.0)
}

test "each step of air makes a shadow larger, and it still fits on its cell" {
  gap = F64(each(0..30))
  expect shadow_radius(gap) + 0.02 < shadow_radius(gap + 1.0) < cell / 2.0
}

type Length = Int where 5 <= it <= 30
type Rise = Int where -8 <= it <= 8

// The proofs take the plumb line's formula as given. This finds the same point by geometry.
test "a tilt carries the weight along the line that's square to the seat" (
  lengths: [Length; 4],
  rise_x: Rise,
  rise_y: Rise,
  model: Model,
) {
  (legs, weight) = (Steps(lengths[0], lengths[1], lengths[2], lengths[3]), model.weight())
  seat = Steps(50, 50 + rise_x, 50 + rise_x + rise_y, 50 + rise_y)
  figure = between(0, legs, seat, seat, 0.0, 0.0)
  height = figure.middle.z + F64(weight.above_seat) - figure.feet.sum(foot => foot.z) / 4.0
  carried = figure.normal() * (height / figure.normal().z)

  plumb = Stance { ground: Steps.even(0), legs, weight }.plumb(seat)
  steps_per_unit = cell / 2.0 / F64(foot_offset)
  expect (F64(plumb.x) * steps_per_unit).is_near(F64(weight.x) + carried.x, 0.001)
  expect (F64(plumb.y) * steps_per_unit).is_near(F64(weight.y) + carried.y, 0.001)
}
