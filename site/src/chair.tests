fn over_a_crate() -> Chair { Chair(Steps(0, 2, 3, 0), 10, 3) }

fn hold(edit chair: Chair, steps: Int) {
  for _ in 0..steps { _ = chair.grow() }
  _ = chair.release()
}

test "the legs go round the seat, from the one over the highest ground" {
  var chair = over_a_crate(), order = List<Corner>()
  while chair.current() is some(corner) {
    order.push(corner)
    hold(edit chair, order.size)
  }

  expect order == [:back_right, :back_left, :front_left, :front_right]
  expect chair.legs == Steps(7, 8, 5, 6) and chair.is_ready()
  expect not chair.grow() and not chair.release()
}

test "a tap that grows nothing sets nothing" {
  var chair = over_a_crate()
  expect not chair.release()
  expect chair.current() == Corner.back_right
}

test "the first leg goes for the aim, and the others for wherever the first stopped" {
  var chair = over_a_crate()
  expect chair.target() == 10
  hold(edit chair, 1)
  expect chair.target() == 8 and chair.gap(:back_right) == 5
}

test "a leg that meets the ground lifts the chair" {
  var chair = over_a_crate()
  hold(edit chair, 3)
  hold(edit chair, 11)
  expect chair.hover == 15
  expect chair.gap(:back_left) == 0 and chair.gap(:back_right) == 5
}

test "holding every leg until it stops doesn't make a level chair" {
  var chair = over_a_crate()
  for _ in 0..4 { hold(edit chair, 100) }
  expect chair.ground.plus(chair.legs) == Steps(18, 18, 12, 18)
}

test "the aim is raised if the ground has come too close to the mark" {
  expect Chair(Steps(9, 0, 0, 9), 10, 3).aim == 15
}
