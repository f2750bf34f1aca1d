// The café's noises, which are all short plucked notes.
import browser
import storage
import ./balance { full_cup }
import ./climb { Attempt }

pub live is_muted = storage.slot("muted", false)

pub fn toggle() { @is_muted.set(not @is_muted.value) }

// A browser allows sound only after a click or a key press, so this is made for the first note.
var audio: AudioContext? = none

// `pitch` is in semitones from middle C. `delay` and `length` are in seconds.
fn pluck(pitch: Int, delay: F64 = 0.0, length: F64 = 0.3, loudness: F64 = 0.16) {
  if @is_muted.value { return }
  if @audio is none and window.supports("AudioContext") { @audio = AudioContext() }
  context = @audio else return
  if context.state == :suspended { wake(context) }
  start = context.current_time + delay
  tone = OscillatorNode(context, frequency: 261.63 * (F64(pitch) / 12.0).exp2(), type: :triangle)
  volume = GainNode(context)
  volume.gain.set_value_at_time(0.0, start)
  volume.gain.linear_ramp_to_value_at_time(loudness, start + 0.006)
  volume.gain.exponential_ramp_to_value_at_time(0.001, start + length)
  tone.connect(volume)
  volume.connect(context.destination)
  tone.start(start)
  tone.stop(start + length)
}

// A phone may suspend the sound, and only lets it resume while a finger is being lifted. So every
// note asks again.
action wake(context: AudioContext) {
  restart if running

  _ = await context.resume() catch _ { return }
}

fn tune(pitches: [Int], beat: F64, length: F64) {
  for index, pitch in pitches { pluck(pitch, delay: beat * F64(index), length: length) }
}

const major_scale = [0, 2, 4, 5, 7, 9, 11]

// A leg climbs the scale as it grows, so two legs of the same length end on the same note.
pub fn stretch(steps: Int) {
  degree = steps % 21
  pluck(12 * (degree / 7) + major_scale[degree % 7] - 5)
}

pub fn set_leg() { pluck(-17, length: 0.09, loudness: 0.3) }

pub fn land(attempt: Attempt) {
  pluck(-22, length: 0.18, loudness: 0.45)
  match attempt.landing.verdict {
    :stands if attempt.landing.tea() == full_cup => tune([7, 11, 14], 0.08, 0.7)
    :stands => tune([7, 6], 0.2, 0.5)
    :rocks => tune([-17, -12, -17, -12, -17, -12, -17], 0.2, 0.1)
    :tips => tune([7, 4, 1, -2, -5, -8, -11, -20], 0.09, 0.25)
  }

  if attempt.has_sugar() { pluck(31, delay: 0.7, loudness: 0.1) }
}

pub fn serve() { tune([7, 11, 14, 19, 16, 14, 19], 0.14, 0.9) }
