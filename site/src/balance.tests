const stool = Weight {}
const high_backed = Weight { y: 1, above_seat: 2 }

fn on_the_floor(legs: Steps, weight: Weight) -> Landing {
  Stance { ground: Steps.even(0), legs, weight }.land()
}

test "legs that fit uneven ground stand level, and keep all the tea" {
  landing =
    Stance { ground: Steps(0, 3, 7, 2), legs: Steps(12, 9, 5, 10), weight: high_backed }.land()
  expect landing.verdict == :stands and landing.seat == Steps.even(12)
  expect landing.tea() == 100
}

test "two short legs on one side make a chair lean" {
  landing = on_the_floor(Steps(9, 8, 8, 9), stool)
  expect landing.verdict == :stands and landing.seat == Steps(9, 8, 8, 9)
  expect landing.tea() == 80
}

test "one short leg makes a stool rock, and it ends up level" {
  landing = on_the_floor(Steps(8, 9, 9, 9), stool)
  expect landing == Landing { verdict: :rocks, seat: Steps.even(9), swing: Steps(8, 9, 10, 9) }
  expect landing.tea() == 50
}

test "a heavy back settles onto a short back leg, and lifts the opposite foot" {
  stance = Stance { ground: Steps.even(0), legs: Steps(9, 9, 8, 9), weight: high_backed }
  landing = stance.land()
  expect landing.verdict == :stands and landing.seat == Steps(10, 9, 8, 9)
  expect Corner.all.filter(corner => not stance.touches(landing.seat, corner)) == [:front_left]
}

test "weight on the far corner holds a short leg in the air, and the cup stays full" {
  landing = on_the_floor(Steps(5, 6, 6, 6), Weight { x: 2, y: 2 })
  expect landing.verdict == :stands and landing.tea() == 100
}

test "a slope that a low chair survives tips a tall one" {
  expect on_the_floor(Steps(10, 8, 8, 10), stool).verdict == :stands
  expect on_the_floor(Steps(20, 18, 18, 20), stool).verdict == :tips
}

test "a weight that's exactly over the edge tips" {
  // The weight is 16 steps up and the slope is 2 in 8, which carries it the 4 steps to the feet.
  expect on_the_floor(Steps(17, 15, 15, 17), stool).verdict == :tips
  expect on_the_floor(Steps(16, 14, 14, 16), stool).verdict == :stands
}

test "a weight that's exactly on the diagonal of three feet rocks" {
  legs = Steps(8, 9, 9, 9)
  expect on_the_floor(legs, Weight { x: 1, y: -1 }).verdict == :rocks

  // A step nearer to the short leg, the weight brings it down for good.
  expect on_the_floor(legs, Weight { x: 0, y: -1 }).verdict == :stands
}

test "a chair that rocks as far each way is wedged with a front foot in the air" {
  left = on_the_floor(Steps(8, 9, 8, 9), stool)
  expect left == Landing { verdict: :rocks, seat: Steps(10, 9, 8, 9), swing: Steps(8, 9, 10, 9) }
  right = on_the_floor(Steps(9, 8, 9, 8), stool)
  expect right == Landing { verdict: :rocks, seat: Steps(9, 10, 9, 8), swing: Steps(9, 8, 9, 10) }
}

test "a chair can lean further away from its back than toward it" {
  expect on_the_floor(Steps(10, 10, 12, 12), high_backed).verdict == :stands
  expect on_the_floor(Steps(12, 12, 10, 10), high_backed).verdict == :tips
}

test "a weight that's on the diagonal once the seat has tilted may bring a chair down either way" {
  // The weight is toward the back, so it favors the pose that lifts the front left foot. There it's
  // three steps left and three back, and in the other pose it's five steps left.
  landing = on_the_floor(Steps(5, 10, 8, 5), Weight { y: 1, above_seat: 1 })
  expect landing.verdict == :tips and landing.seat == Steps(5, 10, 10, 5)
}

test "a stool tips if one end of its rocking is too far" {
  landing = on_the_floor(Steps(10, 14, 14, 14), stool)
  expect landing.verdict == :tips and landing.seat == Steps(10, 14, 18, 14)
  expect landing.tea() == 0
}

test "each step of tilt spills a fifth of the tea, but a chair that stays up keeps a tenth" {
  (steps, standing, rocking) =
    each((1, 80, 70), (2, 60, 50), (3, 40, 30), (4, 20, 10), (5, 10, 10), (6, 10, 10))
  tilted = Steps(9, 9, 9 + steps, 9 + steps)
  expect Landing { verdict: :stands, seat: tilted, swing: tilted }.tea() == standing
  expect Landing { verdict: :rocks, seat: Steps.even(9), swing: tilted }.tea() == rocking
}

type Length = Int where 6 <= it <= 10
type Offset = Int where -2 <= it <= 2

test "a chair seen in a mirror has the same fate" (
  a: Length,
  b: Length,
  c: Length,
  d: Length,
  x: Offset,
  y: Offset,
) {
  landing = on_the_floor(Steps(a, b, c, d), Weight { x, y })
  mirrored = on_the_floor(Steps(b, a, d, c), Weight { x: -x, y })
  expect landing.verdict == mirrored.verdict and landing.tea() == mirrored.tea()
}

test "a weight that's on one edge and beyond the other isn't on the edge" {
  // These legs add up to 32, so four steps of slope carry the weight exactly to the feet.
  stance = Stance { ground: Steps.even(0), legs: Steps.even(8), weight: stool }
  slopes = [(3, 3), (4, 0), (3, -4), (-4, 4), (4, 5), (-5, 4)]
  expect slopes.map(((x, y)) => stance.is_on_edge(Steps(20, 20 + x, 20 + x + y, 20 + y)))
    == [false, true, true, true, false, false]
}
