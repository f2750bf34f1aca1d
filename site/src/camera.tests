import ./corners { Corner }
import ./space { under }

type Pixels = Int where 200 <= it <= 4000
type Height = Int where 0 <= it <= 120
type PlaceNumber = Int where 0 <= it <= 6

fn shows(frame: Frame, point: Point) -> Bool {
  spot = flatten(point)
  frame.left < spot.x < frame.left + frame.width and frame.top < spot.y < frame.top + frame.height
}

test "a close-up shows every leg and shadow, on a screen of any shape" (
  wide: Pixels,
  high: Pixels,
  place: PlaceNumber,
  ground: Height,
  tallness: Height,
) {
  frame = close_up(place, ground, ground + tallness).frame(F64(wide), F64(high))
  for corner in Corner.all {
    expect shows(frame, under(place, corner, F64(ground)))
    expect shows(frame, under(place, corner, F64(ground + tallness)))
  }
}
