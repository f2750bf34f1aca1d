// How a dropped chair moves. The verdict is already decided, and this only acts it out. Times are
// in milliseconds from when the last leg was set.
import ./balance { foot_offset, full_cup }
import ./climb { Attempt, Climb }
import ./corners { Corner, Steps }
import ./figure { Cup, Figure, between, furthest_lean }
import ./motion/leaning { held_back }
import ./solid { nudge }
import ./space { Point, next_column_edge, point, progress, smooth, under }
import ./surface { Surface }

const let_go_at = 300.0
pub const touches_at = 560.0
pub const settled_at = 800.0
pub const fallen_at = 1500.0

// A chair spends its last moments pulling its legs upright, to be stood on.
const bracing_time = 400.0

pub fn duration(attempt: Attempt) -> F64 {
  if attempt.landing.tea() == full_cup { 1900.0 } else { 2800.0 }
}

// A chair that has become part of the ground.
pub fn braced(attempt: Attempt) -> Figure {
  seat = attempt.landing.seat
  between(attempt.place, attempt.stance.legs, seat, seat, 0.0, 0.0)
}

// Where the chair of this `attempt` is, which is the one that's landing in `climb`.
pub fn figure_at(climb: Climb, attempt: Attempt, time: F64) -> Figure {
  (place, legs, seat) = (attempt.place, attempt.stance.legs, attempt.landing.seat)
  first_touch = Steps.even(attempt.stance.reach().highest())
  if time < touches_at {
    fallen = progress(time, let_go_at, touches_at).powi(2)
    return between(place, legs, Steps.even(climb.chair.hover), first_touch, fallen, 0.0)
  }

  settled = progress(time, touches_at, settled_at).powi(2)
  if attempt.landing.verdict == :tips {
    // A steep pose is never reached, since the chair is going over before then.
    reached = min(1.0, 4.0 / F64(max(seat.highest() - seat.lowest(), 1)))
    end = settling(attempt, reached)
    leaning = held_back(climb, settling(attempt, settled * reached), [end])
    return topple(climb, attempt, leaning, progress(time, settled_at, fallen_at).powi(2))
  }

  bracing_at = duration(attempt) - bracing_time
  lean = 1.0 - smooth(progress(time, bracing_at, duration(attempt)))
  furthest = furthest_swing(attempt)
  leaning = if time < settled_at {
    settling(attempt, settled)
  } else {
    swung = furthest * swing(progress(time, settled_at, bracing_at))
    between(place, legs, seat, attempt.landing.swing, swung, lean)
  }

  ends = [0.0, furthest].map(end => between(place, legs, seat, attempt.landing.swing, end, 1.0))
  held_back(climb, leaning, ends)
}

// The chair when it has tilted this `share` of the way to its pose, on whichever foot is lowest.
fn settling(attempt: Attempt, share: F64) -> Figure {
  Attempt { place, stance, landing, .. } = attempt
  first_touch = Steps.even(stance.reach().highest())
  figure = between(place, stance.legs, first_touch, landing.seat, share, 1.0)
  figure.set_down(corner => F64(stance.ground.at(corner)))
}

// The cup on a chair that's in the pose `body`. It only goes over if the chair does.
pub fn cup_at(attempt: Attempt, body: Figure, time: F64) -> Cup {
  has_fallen = attempt.landing.verdict == :tips
  body.cup(if has_fallen { smooth(progress(time, settled_at, fallen_at)) } else { 0.0 })
}

// Out and back four times, and less far each time.
fn swing(share: F64) -> F64 {
  (share * 720.0).to_radians().sin().powi(2) * min(1.0, 1.8 * (1.0 - share))
}

// A rocking chair lifts a foot by at least this many steps, so that it's seen to swing.
const least_lift = 0.3

// The share of the way to its other pose that a chair swings. If that pose wouldn't hold it, it
// goes half as far as would carry its weight out to its feet.
fn furthest_swing(attempt: Attempt) -> F64 {
  Attempt { stance, landing, .. } = attempt
  if stance.holds(landing.swing) { return 1.0 }
  (from, to) = (stance.plumb(landing.seat), stance.plumb(landing.swing))
  to_edge = min(share_to_edge(from.x, to.x), share_to_edge(from.y, to.y))
  max(to_edge / 2.0, least_lift / F64(stance.reach().twist().abs()))
}

// How far along one axis a plumb line gets from `from` toward `to`, before it passes the feet.
fn share_to_edge(from: Int, to: Int) -> F64 {
  F64(to.clamp(-foot_offset, foot_offset) - from) / F64(to - from)
}

const furthest_degrees = 42

// A chair that falls toward the player goes no further than leaves this much of its face in sight.
// Past that it wouldn't look like a chair, and its back would soon be in front of its seat.
const least_face_seen = 0.45

// A chair may start out all but touching the shelf or the next column. So that it's seen to fall,
// its feet skid out from under it until it's this far from upright, by no more than `longest_skid`
// in a tick.
const skidding_degrees = 45.0
const longest_skid = 0.5

// A chair that comes down on top of either rests there, if it has turned this far. Otherwise it
// skids off the edge and goes on falling.
const resting_degrees = 15

// Turns the chair over, by a degree in each tick, until it's about to hit something.
fn topple(climb: Climb, attempt: Attempt, start: Figure, share: F64) -> Figure {
  (surface, shelf, model) = (Surface(climb), solid.shelf(climb.night), climb.model())
  var last_clear = start, degrees = 0, skid = 0.0
  for _ in 0..(share * F64(furthest_degrees)).to_int_clamped(0, furthest_degrees) {
    var next = toppled(attempt, surface, start, degrees + 1, skid)
    can_skid = next.up.z > skidding_degrees.to_radians().cos()
    furthest = if can_skid { skid + longest_skid } else { skid }
    while skid < furthest and is_barred(climb, surface, next) {
      skid += nudge
      next = toppled(attempt, surface, start, degrees + 1, skid)
    }

    if degrees < resting_degrees and is_barred(climb, surface, next) {
      next = toppled(attempt, surface, start, degrees, skid)
    } else {
      degrees += 1
    }

    if next.face_seen() < least_face_seen or next.meets(model, shelf) or hits(next, surface) {
      break
    }

    // The foot that it stands on may be about to slide off an edge.
    if next.feet.all(foot => is_in_the_air(foot, surface)) { break }
    last_clear = next
  }

  last_clear
}

// Whether the chair has run into the shelf, or into the next stair or its piles.
fn is_barred(climb: Climb, surface: Surface, figure: Figure) -> Bool {
  figure.meets(climb.model(), solid.shelf(climb.night))
    or hits(figure, surface, right_of: next_column_edge(climb.place) - clearance)
}

// The chair once it has turned this far the way that its weight went, and skidded this far left.
fn toppled(attempt: Attempt, surface: Surface, start: Figure, degrees: Int, skid: F64) -> Figure {
  plumb = attempt.stance.plumb(attempt.landing.seat)
  toward = point(F64(plumb.x), F64(plumb.y), 0.0).normalize_or_zero()
  over = turned(start, start.foot(attempt.low_corner()), toward, F64(degrees).to_radians())
  kept_on(surface, attempt.place, skidded(over, attempt.place, skid))
}

// Moves the chair to the left. No foot skids off its own cell, or into whatever is on the next.
fn skidded(figure: Figure, place: Int, steps: F64) -> Figure {
  Figure {
    ..figure,
    middle: figure.middle - point(steps, 0.0, 0.0),
    feet: Corner.all.map(corner => {
      foot = figure.foot(corner)
      room = max(foot.x - under(place, corner, 0.0).x + furthest_lean, 0.0)
      foot - point(min(steps, room), 0.0, 0.0)
    }),
  }
}

fn turned(figure: Figure, pivot: Point, toward: Point, angle: F64) -> Figure {
  Figure {
    middle: pivot + turn(figure.middle - pivot, toward, angle),
    right: turn(figure.right, toward, angle),
    back: turn(figure.back, toward, angle),
    up: turn(figure.up, toward, angle),
    feet: figure.feet.map(foot => pivot + turn(foot - pivot, toward, angle)),
  }
}

// Turns a vector so that straight up leans in the level direction `toward`.
fn turn(vector: Point, toward: Point, angle: F64) -> Point {
  along = vector.dot(toward)
  turned_along = along * angle.cos() + vector.z * angle.sin()
  turned_z = vector.z * angle.cos() - along * angle.sin()
  vector + toward * (turned_along - along) + point(0.0, 0.0, turned_z - vector.z)
}

const hair = 0.01

// Keeps the chair a hair above the ground that it stood on, so that no foot counts as buried.
fn kept_on(surface: Surface, place: Int, figure: Figure) -> Figure {
  figure.set_down(corner => {
    home = under(place, corner, 0.0)
    surface.height_at(home.x, home.y) + surface.rise(home, figure.foot(corner)) + hair
  })
}

// Each leg is tried at points that are closer together than it is thick. With `right_of`, only the
// part of the room from there on is tried.
fn hits(figure: Figure, surface: Surface, right_of: F64 = -1000.0) -> Bool {
  for corner in Corner.all {
    tip = figure.seat_corner(corner)
    if tip.x >= right_of and is_buried(tip, surface) { return true }
    (foot, hip) = (figure.foot(corner), figure.hip(corner))
    pieces = ((hip - foot).length() * 2.5).to_int_clamped(1, 1000)
    for piece in 0..=pieces {
      at = foot.mix(hip, F64(piece) / F64(pieces))
      if at.x >= right_of and is_buried(at, surface) { return true }
    }
  }

  false
}

fn is_in_the_air(foot: Point, surface: Surface) -> Bool {
  foot.z > surface.height_at(foot.x, foot.y) + surface.rise(foot, foot) + 2.0 * hair
}

// A falling chair keeps this far from the side of a stair or a pile.
const clearance = 0.5

fn is_buried(at: Point, surface: Surface) -> Bool {
  if at.z < surface.height_at(at.x, at.y) + surface.rise(at, at) { return true }
  sides = [-clearance, clearance]
  sides.any(dx => sides.any(dy => at.z < surface.height_at(at.x + dx, at.y + dy)))
}
