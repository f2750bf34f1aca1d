fn over_a_crate() -> Chair { Chair(Steps(0, 2, 3, 0), 10, 3) }

fn hold(edit chair: Chair, steps: Int) {
  for _ in 0..steps { _ = chair.grow() }
  _ = chair.release()
}

test "the legs go round the seat, from the one over the highest ground" {
  var chair = over_a_crate(), order = List<Corner>()
  while chair.current() is some(corner) {
    order.push(corner)
    hold(edit chair, order.size)
  }

  expect order == [:back_right, :back_left, :front_left, :front_right]
  expect chair.legs == Steps(7, 8, 5, 6) and chair.is_ready()
  expect not chair.grow() and not chair.release()
}

test "a tap that grows nothing sets nothing" {
  var chair = over_a_crate()
  expect not chair.release()
  expect chair.current() == Corner.back_right
}

test "the first leg goes for the aim, and the others for wherever the first stopped" {
  var chair = over_a_crate()
  expect chair.target() == 10
  hold(edit chair, 1)
  expect chair.target() == 8 and chair.gap(:back_right) == 5
}

test "a leg that meets the ground lifts the chair" {
  var chair = over_a_crate()
  hold(edit chair, 3)
  hold(edit chair, 11)
  expect chair.hover == 15
  expect chair.gap(:back_left) == 0 and chair.gap(:back_right) == 5
}

test "holding every leg until it stops doesn't make a level chair" {
  var chair = over_a_crate()
  for _ in 0..4 { hold(edit chair, 100) }
  expect chair.ground.plus(chair.legs) == Steps(18, 18, 12, 18)
}

test "the aim is raised if the ground has come too close to the mark" {
  expect Chair(Steps(9, 0, 0, 9), 10, 3).aim == 15
}

test "a leg takes the length of one that's set, unless it's already longer" {
  (grown, length) = each((0, 7), (2, 7), (3, 7), (4, 8))
  var chair = over_a_crate()
  hold(edit chair, 3)
  for _ in 0..grown { expect chair.grow() }
  expect chair.repeat(:back_right)
  expect chair.legs == Steps(4, 4, 7, length) and chair.current() == Corner.front_left
}

test "a length that's past a leg's limit gives the limit" {
  var chair = over_a_crate()
  hold(edit chair, 3)
  hold(edit chair, 100)
  expect chair.repeat(:back_left) and chair.repeat(:back_left)
  expect chair.legs == Steps(18, 16, 7, 18) and chair.is_ready()
}

test "a repeated leg that meets the ground lifts the chair" {
  var chair = over_a_crate()
  for steps in [3, 9, 1] { hold(edit chair, steps) }
  expect chair.hover == 13 and chair.repeat(:back_left)
  expect chair.hover == 15 and chair.gap(:front_right) == 0
}

test "only a leg that's set can be repeated, and only until all four are" {
  var chair = over_a_crate()
  for expected in [0, 1, 2, 3, 0] {
    expect Corner.all.count(corner => chair.can_repeat(corner)) == expected
    hold(edit chair, 1)
  }
}
