// A chime for each merger, which is deeper for a larger clump, and a knock for each shattering.
import browser
import storage
import ./notices
import ./rules/game { Event }

// These are the semitones of a pentatonic scale, in which any notes sound well together.
const scale = [0, 2, 4, 7, 9]
const lowest_pitch = 130.81

// Mergers can come by the dozen, so there's a rest of this long after each note.
const rest_seconds = 0.11

live muting = storage.slot("is_muted", false, shows_notice: false)
pub live is_muted = @muting.value

var audio: AudioContext? = none
var last_note_at = -1.0

// A browser allows sound only after a click or a key press, and some only during one. So call this
// from one where that can be done.
pub fn wake() {
  if @audio is none and not @is_muted and window.supports("AudioContext") {
    @audio = AudioContext()
  }
}

// This is none just when nothing can be heard. Another tab may have turned Sound on.
fn speaker() -> AudioContext? {
  wake()
  if @is_muted { none } else { @audio }
}

pub fn toggle() {
  @muting.set(not @is_muted)
  if @muting.has_failed { notices.warn(notices.words_for("Your choice of sound")) }
  wake()
}

pub fn hear(events: [Event]) {
  context = speaker() else return
  event = events.max_by(it => it.size) else return
  if context.current_time - @last_note_at < rest_seconds { return }
  @last_note_at = context.current_time
  weight = min(F64(event.size).sqrt() / 20.0, 1.0)
  match event.what {
    :merged(_) => play(pitch_for(event.size), :sine, 0.025 + 0.07 * weight, 0.7 + 1.5 * weight)
    :shattered(_) | :scattered => play(110.0 - 40.0 * weight, :triangle, 0.09, 0.12)
    :lost => play(82.0, :triangle, 0.06, 0.4)
  }
}

pub fn celebrate() {
  for place, step in [0, 3, 5, 7, 10] {
    play(pitch_at(step), :sine, 0.08, 2.5, delay: 0.13 * F64(place))
  }
}

fn pitch_at(step: Int) -> F64 {
  lowest_pitch * (F64(12 * (step / 5) + scale[step % 5]) / 12.0).exp2()
}

// Each doubling of a clump takes its note about two steps down the scale.
fn pitch_for(size: Int) -> F64 {
  pitch_at((18.0 - 1.7 * F64(size).log2()).to_int_clamped(0, 16))
}

expect pitch_at(5) == 2.0 * lowest_pitch
expect pitch_for(2) > pitch_for(20) > pitch_for(200) > pitch_for(1600) == lowest_pitch

fn play(pitch: F64, shape: OscillatorType, loudness: F64, seconds: F64, delay: F64 = 0.0) {
  context = speaker() else return
  start = context.current_time + delay
  tone = OscillatorNode(context, frequency: pitch, type: shape)
  volume = GainNode(context)
  volume.gain.set_value_at_time(0.0, start)
  volume.gain.linear_ramp_to_value_at_time(loudness, start + 0.008)
  volume.gain.exponential_ramp_to_value_at_time(0.0001, start + seconds)
  tone.connect(volume)
  volume.connect(context.destination)
  tone.start(start)
  tone.stop(start + seconds)
}
