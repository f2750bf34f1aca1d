// The chairs in each part of their lives: floating, landing, and being the ground.
import browser
import ../balance { full_cup }
import ../climb { Attempt, Climb }
import ../corners { Corner }
import ../figure { Cup, Figure, Side, floating }
import ../motion { fallen_at, settled_at, touches_at }
import ../motion/folding { folded_corner, folded_size }
import ../space { Point, middle_of, mix, point, progress, scatter, smooth, under }
import ./chairs { Look, Mood, paint_of }
import ./pen { Pen, disc, faded, line, upright, upward }
import ./shadows
import ./tea

// `seconds` never stops. `phase_ms` starts again when a chair arrives or drops, or the night ends.
pub data Timing { seconds: F64, phase_ms: F64 }

fn look_of(climb: Climb, place: Int, number: Int, mood: Mood) -> Look {
  Look { model: climb.night.places[place].model, tint: paint_of(number), mood }
}

pub fn draw_floating(pen: Pen, climb: Climb, is_holding: Bool, timing: Timing) {
  chair = climb.chair
  body = floating(climb.place, chair)
  mood: Mood = if is_holding { :straining } else { :curious }
  look = Look { ..look_of(climb, climb.place, climb.attempts.size, mood), growing: chair.current() }
  arrived = smooth(progress(timing.phase_ms, 0.0, 400.0))
  faded(pen, arrived, () => {
    if climb.has_lump() {
      draw_thread(pen, climb)
      tea.draw_sugar(pen, sugar_spot(climb))
    }

    // The arrow goes under the shadows and their help, so that it never hides them.
    if chair.current() is some(corner) { chairs.draw_arrow(pen, body, corner) }
    shadows.draw(pen, climb.place, chair.ground, body)
    shadows.draw_help(pen, climb.place, chair, climb.night.help)
    pen.translate(0, -5.0 * (1.0 - arrived))
    chairs.draw(pen, climb.night, body, chair.legs, look, side => {
      if side == :top { tea.draw_cup(pen, body, body.cup(0.0), 1.0, timing.seconds) }
    })
  })
}

// The lump hangs just past the seat's right edge, at the height that the seat should land at.
fn sugar_spot(climb: Climb) -> Point {
  middle_of(climb.place, F64(climb.chair.aim)) + point(7.6, -6.4, 0.0)
}

fn draw_thread(pen: Pen, climb: Climb) {
  upright(
    pen,
    sugar_spot(climb),
    () => line(pen, "rgb(255 240 200 / 0.45)", 0.07, 0.45, 1.5, 0.45, 90.0),
  )
}

pub fn draw_landing(pen: Pen, climb: Climb, attempt: Attempt, timing: Timing) {
  time = timing.phase_ms
  body = motion.figure_at(climb, attempt, time)
  cup = motion.cup_at(attempt, body, time)
  kept = F64(attempt.landing.tea()) / F64(full_cup)
  mood: Mood = if time < touches_at { :curious } else if kept == 1.0 { :glad } else { :worried }
  has_fallen = attempt.landing.verdict == :tips
  folded = if has_fallen { progress(time, fallen_at + 300.0, fallen_at + 700.0) } else { 0.0 }
  ending = progress(time, motion.duration(attempt) - 300.0, motion.duration(attempt))
  cup_opacity = if attempt.serves(climb.night) { 1.0 } else { 1.0 - ending }

  if not has_fallen or time < settled_at {
    shadows.draw(pen, attempt.place, attempt.stance.ground, body)
  }

  faded(pen, folded, () => draw_folded(pen, climb, attempt, climb.attempts.size))
  look = look_of(climb, attempt.place, climb.attempts.size, mood)
  spilled = progress(time, settled_at, fallen_at)
  faded(pen, 1.0 - folded, () => {
    chairs.draw(pen, climb.night, body, attempt.stance.legs, look, side => {
      if side == :top {
        fullness = mix(1.0, kept, spilled)
        faded(pen, cup_opacity, () => tea.draw_cup(pen, body, cup, fullness, timing.seconds))
      } else {
        draw_dust(pen, attempt, progress(time, settled_at - 100.0, settled_at + 500.0))
      }

      draw_spill(pen, attempt, body, cup, side, time)
      if attempt.has_lump { draw_sugar_leaving(pen, climb, attempt, body, side, spilled) }
    })
  })
}

fn draw_spill(pen: Pen, attempt: Attempt, body: Figure, cup: Cup, side: Side, time: F64) {
  seat = attempt.landing.swing
  downhill = point(F64(-seat.rise_x()), F64(-seat.rise_y()), 0.0).normalize_or_zero()
  count = (full_cup - attempt.landing.tea()) / 2
  rim = cup.mouth() + downhill * 1.6
  for drop in tea.spill(rim, downhill, count, (time - settled_at) / 1000.0) {
    if body.side_of(drop.at) == side { tea.draw_drop(pen, drop) }
  }
}

// Sugar that's caught hops into the cup, and sugar that's missed is drawn up out of the way.
fn draw_sugar_leaving(
  pen: Pen,
  climb: Climb,
  attempt: Attempt,
  body: Figure,
  side: Side,
  share: F64,
) {
  if share == 1.0 { return }
  from = sugar_spot(climb)
  (at, opacity) = if attempt.has_sugar() {
    hop = upward * (22.0 * share * (1.0 - share))
    (from.mix(body.at(-0.5, -0.6, 3.2), share) + hop, 1.0)
  } else {
    (from + upward * (8.0 * share * share), 1.0 - share)
  }

  if body.side_of(at) == side { faded(pen, opacity, () => tea.draw_sugar(pen, at)) }
}

// Only the feet that really touch raise any dust.
fn draw_dust(pen: Pen, attempt: Attempt, share: F64) {
  if share == 0.0 or share == 1.0 { return }
  for corner in Corner.all {
    if not attempt.stance.touches(attempt.landing.seat, corner) { continue }
    upright(pen, under(attempt.place, corner, F64(attempt.stance.ground.at(corner))), () => {
      for puff in 0..6 {
        x = (F64(puff) - 2.5) * share.sqrt()
        color = "rgb(255 246 225 / {0.7 * (1.0 - share)})"
        disc(pen, color, x, share * (0.3 + scatter(puff)), 0.2 + 0.4 * share)
      }
    })
  }
}

// The chairs that are part of the ground. They sleep, apart from one that has served the tea.
pub fn draw_landed(pen: Pen, climb: Climb, timing: Timing) {
  for number, attempt in climb.attempts {
    if attempt.landing.verdict == :tips {
      draw_folded(pen, climb, attempt, number)
      continue
    }

    body = motion.braced(attempt)
    has_won = climb.outcome == :served
    look = look_of(climb, attempt.place, number, if has_won { :glad } else { :asleep })
    shadows.draw(pen, attempt.place, attempt.stance.ground, body)
    draw_napkins(pen, attempt, body)
    chairs.draw(
      pen,
      climb.night,
      body,
      attempt.stance.legs,
      if has_won { look } else { look.dimmed() },
      side => {
        if side == :top and attempt.serves(climb.night) {
          tea.draw_cup(pen, body, body.cup(0.0), 1.0, timing.seconds)
        }
      },
    )
  }
}

fn draw_folded(pen: Pen, climb: Climb, attempt: Attempt, number: Int) {
  corner = folded_corner(climb.night, attempt)
  chairs.draw_folded(pen, corner, folded_size, paint_of(number))
}

fn draw_napkins(pen: Pen, attempt: Attempt, body: Figure) {
  for corner in Corner.all {
    air = attempt.landing.seat.at(corner) - attempt.stance.reach().at(corner)
    upright(pen, body.foot(corner) - upward * F64(air), () => chairs.draw_napkin(pen, air))
  }
}
