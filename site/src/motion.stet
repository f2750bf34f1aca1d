// When a dropped chair falls, settles, rocks and braces. The verdict is already decided, and this
// only acts it out. Times are in milliseconds from when the last leg was set.
import ./balance { foot_offset, full_cup }
import ./climb { Attempt, Climb }
import ./corners { Steps }
import ./figure { Cup, Figure, between }
import ./motion/leaning { held_back }
import ./motion/toppling { topple }
import ./space { progress, smooth }

const let_go_at = 300.0
pub const touches_at = 560.0
pub const settled_at = 800.0
pub const fallen_at = 1500.0

// A chair spends its last moments pulling its legs upright, to be stood on.
const bracing_time = 400.0

pub fn duration(attempt: Attempt) -> F64 {
  if attempt.landing.tea() == full_cup { 1900.0 } else { 2800.0 }
}

// A chair that has become part of the ground.
pub fn braced(attempt: Attempt) -> Figure {
  seat = attempt.landing.seat
  between(attempt.place, attempt.stance.legs, seat, seat, 0.0, 0.0)
}

// Where the chair of this `attempt` is, which is the one that's landing in `climb`.
pub fn figure_at(climb: Climb, attempt: Attempt, time: F64) -> Figure {
  (place, legs, seat) = (attempt.place, attempt.stance.legs, attempt.landing.seat)
  first_touch = Steps.even(attempt.stance.reach().highest())
  if time < touches_at {
    fallen = progress(time, let_go_at, touches_at).powi(2)
    return between(place, legs, Steps.even(climb.chair.hover), first_touch, fallen, 0.0)
  }

  settled = progress(time, touches_at, settled_at).powi(2)
  if attempt.landing.verdict == :tips {
    // A steep pose is never reached, since the chair is going over before then.
    reached = min(1.0, 4.0 / F64(max(seat.highest() - seat.lowest(), 1)))
    end = settling(attempt, reached)
    leaning = held_back(climb, settling(attempt, settled * reached), [end])
    return topple(climb, attempt, leaning, progress(time, settled_at, fallen_at).powi(2))
  }

  bracing_at = duration(attempt) - bracing_time
  lean = 1.0 - smooth(progress(time, bracing_at, duration(attempt)))
  furthest = furthest_swing(attempt)
  leaning = if time < settled_at {
    settling(attempt, settled)
  } else {
    swung = furthest * swing(progress(time, settled_at, bracing_at))
    between(place, legs, seat, attempt.landing.swing, swung, lean)
  }

  ends = [0.0, furthest].map(end => between(place, legs, seat, attempt.landing.swing, end, 1.0))
  held_back(climb, leaning, ends)
}

// The chair when it has tilted this `share` of the way to its pose, on whichever foot is lowest.
fn settling(attempt: Attempt, share: F64) -> Figure {
  Attempt { place, stance, landing, .. } = attempt
  first_touch = Steps.even(stance.reach().highest())
  figure = between(place, stance.legs, first_touch, landing.seat, share, 1.0)
  figure.set_down(corner => F64(stance.ground.at(corner)))
}

// The cup on a chair that's in the pose `body`. It only goes over if the chair does.
pub fn cup_at(attempt: Attempt, body: Figure, time: F64) -> Cup {
  has_fallen = attempt.landing.verdict == :tips
  body.cup(if has_fallen { smooth(progress(time, settled_at, fallen_at)) } else { 0.0 })
}

// Out and back four times, and less far each time.
fn swing(share: F64) -> F64 {
  (share * 720.0).to_radians().sin().powi(2) * min(1.0, 1.8 * (1.0 - share))
}

// A rocking chair lifts a foot by at least this many steps, so that it's seen to swing.
const least_lift = 0.3

// The share of the way to its other pose that a chair swings. If that pose wouldn't hold it, it
// goes half as far as would carry its weight out to its feet.
fn furthest_swing(attempt: Attempt) -> F64 {
  Attempt { stance, landing, .. } = attempt
  if stance.holds(landing.swing) { return 1.0 }
  (from, to) = (stance.plumb(landing.seat), stance.plumb(landing.swing))
  to_edge = min(share_to_edge(from.x, to.x), share_to_edge(from.y, to.y))
  max(to_edge / 2.0, least_lift / F64(stance.reach().twist().abs()))
}

// How far along one axis a plumb line gets from `from` toward `to`, before it passes the feet.
fn share_to_edge(from: Int, to: Int) -> F64 {
  F64(to.clamp(-foot_offset, foot_offset) - from) / F64(to - from)
}
