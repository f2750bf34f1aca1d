test "a floating chair's feet hang over the middles of their cells" {
  var chair = Chair(Steps(0, 2, 3, 0), 10, 3)
  expect chair.grow() and chair.grow()
  figure = floating(1, chair)
  expect figure.foot(:front_left) == point(12.0, 4.0, 9.0)
  expect figure.foot(:back_right) == point(20.0, 12.0, 7.0)
  expect figure.hip(:back_right) == point(20.0, 12.0, 13.0)
}

test "a leaning seat slides downhill, and leaves its feet where they were" {
  seat = Steps(9, 7, 7, 9)
  figure = between(0, seat, seat, seat, 0.0, 1.0)
  expect figure.hip(:front_right) == point(14.0, 4.0, 7.0)
  expect figure.foot(:front_right) == point(12.0, 4.0, 0.0)
}

test "each step of air makes a shadow larger, and it still fits on its cell" {
  gap = F64(each(0..30))
  expect shadow_radius(gap) + 0.02 < shadow_radius(gap + 1.0) < cell / 2.0
}
