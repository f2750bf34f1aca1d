// How a chair that tips goes over.
import ../climb { Attempt, Climb }
import ../corners { Corner }
import ../figure { Figure, furthest_lean }
import ../solid { nudge }
import ../space { Point, point, under }
import ./obstacles { Obstacles }

const furthest_degrees = 42

// A chair that falls toward the player goes no further than leaves this much of its face in sight.
// Past that it wouldn't look like a chair, and its back would soon be in front of its seat.
const least_face_seen = 0.45

// A chair may start out all but touching the shelf or the next column. So that it's seen to fall,
// its feet skid out from under it until it's this far from upright, by no more than `longest_skid`
// in a tick.
const skidding_degrees = 45.0
const longest_skid = 0.5

// A chair that comes down on top of either rests there, if it has turned this far. Otherwise it
// skids off the edge and goes on falling.
const resting_degrees = 15

// The chair turns from `start`, about the foot `pivot`, in the level direction `toward`.
type Fall { obstacles: Obstacles, place: Int, start: Figure, pivot: Point, toward: Point }

// The chair once it has turned by `degrees`, and skidded `skid` steps to the left.
type Tick { degrees: Int, skid: F64, figure: Figure }

// The chair when this `share` of its fall has gone by. It stops when it's about to hit something.
pub fn topple(climb: Climb, attempt: Attempt, start: Figure, share: F64) -> Figure {
  fall = Fall(climb, attempt, start)
  var tick = Tick { degrees: 0, skid: 0.0, figure: start }
  for _ in 0..(share * F64(furthest_degrees)).to_int_clamped(0, furthest_degrees) {
    next = fall.after(tick)
    if fall.stops_before(next.figure) { break }
    tick = next
  }

  tick.figure
}

// A chair falls the way that its weight went.
fn Fall.new(climb: Climb, attempt: Attempt, start: Figure) -> Fall {
  plumb = attempt.stance.plumb(attempt.landing.seat)
  Fall {
    obstacles: Obstacles(climb),
    place: attempt.place,
    start,
    pivot: start.foot(attempt.low_corner()),
    toward: point(F64(plumb.x), F64(plumb.y), 0.0).normalize_or_zero(),
  }
}

// A tick turns the chair by a degree. If there's no room for that, and it's too soon for the chair
// to rest, it only skids.
fn Fall.after(self, tick: Tick) -> Tick {
  next = @skid_clear(@at(tick.degrees + 1, tick.skid))
  if tick.degrees < resting_degrees and @obstacles.is_hit_on_the_right(next.figure) {
    return @at(tick.degrees, next.skid)
  }

  next
}

// Skids the chair away from whatever is on its right, as far as one tick allows.
fn Fall.skid_clear(self, take from: Tick) -> Tick {
  can_skid = from.figure.up.z > skidding_degrees.to_radians().cos()
  furthest = if can_skid { from.skid + longest_skid } else { from.skid }
  var tick = from
  while tick.skid < furthest and @obstacles.is_hit_on_the_right(tick.figure) {
    tick = @at(tick.degrees, tick.skid + nudge)
  }

  tick
}

// A chair would have no foot down if the one that it stands on slid off an edge.
fn Fall.stops_before(self, next: Figure) -> Bool {
  next.face_seen() < least_face_seen or @obstacles.is_hit(next) or @obstacles.has_no_foot_down(next)
}

fn Fall.at(self, degrees: Int, skid: F64) -> Tick {
  over = turned(@start, @pivot, @toward, F64(degrees).to_radians())
  Tick { degrees, skid, figure: @obstacles.put_on_the_ground(skidded(over, @place, skid)) }
}

// Moves the chair to the left. No foot skids off its own cell, or into whatever is on the next.
fn skidded(figure: Figure, place: Int, steps: F64) -> Figure {
  Figure {
    ..figure,
    middle: figure.middle - point(steps, 0.0, 0.0),
    feet: Corner.all.map(corner => {
      foot = figure.foot(corner)
      room = max(foot.x - under(place, corner, 0.0).x + furthest_lean, 0.0)
      foot - point(min(steps, room), 0.0, 0.0)
    }),
  }
}

fn turned(figure: Figure, pivot: Point, toward: Point, angle: F64) -> Figure {
  Figure {
    middle: pivot + turn(figure.middle - pivot, toward, angle),
    right: turn(figure.right, toward, angle),
    back: turn(figure.back, toward, angle),
    up: turn(figure.up, toward, angle),
    feet: figure.feet.map(foot => pivot + turn(foot - pivot, toward, angle)),
  }
}

// Turns a vector so that straight up leans in the level direction `toward`.
fn turn(vector: Point, toward: Point, angle: F64) -> Point {
  along = vector.dot(toward)
  turned_along = along * angle.cos() + vector.z * angle.sin()
  turned_z = vector.z * angle.cos() - along * angle.sin()
  vector + toward * (turned_along - along) + point(0.0, 0.0, turned_z - vector.z)
}
