// The state of the night that's being played, and all that can change it.
import router
import storage
import time
import ./climb { Attempt, Climb }
import ./corners { Corner }
import ./motion
import ./night { Day, Night, SpecialNumber }
import ./numbering
import ./progress { Bests, Progress, Score }
import ./sound
import ./special
import ./week

// What began a hold. Only letting go of that ends it, so a stray second finger sets no leg.
pub type Holder = key(Text) | pointer(Int) | click

// A hold that's shorter than this grows nothing.
const first_step_delay = 200ms

pub live progress = storage.slot("progress", Progress {})

// These have a slot of their own, so that neither an older build's save nor an unreadable best can
// cost the other its scores.
pub live bests = storage.slot("bests", Bests {})

// With this on, a hold runs from one press to the next, and letting go does nothing.
pub live is_tapping = storage.slot("tapping", false, on.outside_change: end_hold())

pub var climb = Climb(first_night())

// Whether the visit's address asked for a special that doesn't exist.
pub var is_special_unknown = router.query("special") is not none and @climb.night.id is :day(_)

// A night opens on a view of the whole climb, which the first press dismisses.
pub var is_opening = true
pub var holder: Holder? = none

// Whether the latest hold ended before its leg grew, and so set nothing.
pub var was_too_short = false

// A verdict is shown from when its chair is down until the next chair's first hold.
pub var reported: Attempt? = none

// When the chair arrived, or began to drop, or when the night ended.
pub var changed_at = Clock.monotonic()

pub live can_hold = @climb.chair.current() is not none
pub live is_over = @climb.outcome != :climbing

// A visit starts at the special in its address, or at the first night whose tea hasn't been served.
fn first_night() -> Night {
  if router.query("special") is some(text) and numbering.read(text) is some(number) {
    return special.night_of(number)
  }

  week.night_of(Day.all.first_where(day => @progress.value.stars_on(day) == 0) else :monday)
}

// This goes by the player's own calendar.
pub fn tonights_number() -> SpecialNumber {
  numbering.of_day(time.date(Clock.now() + 1m * Window.utc_offset_minutes()))
}

pub fn open_special(number: SpecialNumber) { open_night(special.night_of(number)) }

pub fn open_night(night: Night) {
  stretch.stop()
  land.stop()
  @climb = Climb(night)
  @is_special_unknown = false
  @is_opening = true
  @holder = none
  @was_too_short = false
  @reported = none
  @changed_at = Clock.monotonic()
}

pub fn start_again() {
  open_night(@climb.night)
  begin()
}

pub fn begin() { @is_opening = false }

pub fn set_tapping(is_on: Bool) { @is_tapping.set(is_on) }

pub fn press(by: Holder) {
  if @is_opening { return begin() }
  if @holder is not none and @is_tapping.value { return end_hold() }
  if @holder is not none or not @can_hold { return }
  @holder = by
  @was_too_short = false
  @reported = none
  stretch()
}

// A screen reader or a voice control may click without pressing, which can't hold anything.
pub fn click() {
  if @is_tapping.value { press(:click) } else { begin() }
}

// A key or a pointer has come up. That ends the hold that it began, unless the player is tapping.
pub fn lift(by: Holder) {
  if @holder == by and not @is_tapping.value { end_hold() }
}

// The browser has taken a pointer away. That ends the hold that it began, even a tapped one.
pub fn cancel_press(by: Holder) {
  if @holder == by { end_hold() }
}

// Ends the hold, whoever began it. An interrupted hold sets its leg like any other.
pub fn end_hold() {
  if @holder is not none { end_turn(was_set: @climb.release()) }
}

// Sets the leg whose turn it is as the same as `source`, which ends any hold.
pub fn repeat(source: Corner) {
  if @climb.repeat(source) { end_turn(was_set: true) }
}

fn end_turn(was_set: Bool) {
  @holder = none
  stretch.stop()
  @was_too_short = not was_set
  if was_set { sound.set_leg() }
  if @climb.attempt() is some(attempt) { land(attempt) }
}

action land(attempt: Attempt) {
  restart if running

  // The stars are saved before the landing is acted out, since the player may not stay to watch.
  var landed = copy @climb
  landed.drop_chair()
  if landed.outcome == :served { save(landed) }

  @changed_at = Clock.monotonic()
  await sleep(milliseconds(motion.settled_at))
  @reported = attempt
  sound.land(attempt)
  await sleep(milliseconds(motion.duration(attempt) - motion.settled_at))
  @climb = landed
  @changed_at = Clock.monotonic()
  if @climb.outcome == :served { sound.serve() }
}

fn save(served: Climb) {
  (stars, pot) = (served.stars(), served.pot)
  match served.night.id {
    :day(day) => @progress.change(it => it.record(day, stars))
    :special(number) => @bests.change(it => it.record(number, Score { stars, pot }))
  }
}

fn milliseconds(count: F64) -> Duration { Duration.from_ms(count.to_int_clamped()) }

action stretch() {
  restart if running

  await sleep(first_step_delay)
  var steps = 0
  while @climb.grow() {
    sound.stretch(steps)
    await sleep(@climb.night.step_time(steps))
    steps += 1
  }
}

// The address names a special just while it's open. A wrong one is left for the player to mend.
task keep_address {
  restart on @climb.night.id, @is_special_unknown, router.url

  if @climb.night.id is :special(number) {
    if not router.url.ends_with("?special={number}") { router.replace("/?special={number}") }
  } else if router.query("special") is not none and not @is_special_unknown {
    router.replace("/")
  }
}

// A key that's let go in another window is never reported.
task end_hold_on_leaving {
  loop {
    await Window.wait_for(["blur", "visibilitychange"])
    end_hold()
  }
}
