// Each chamber thumps at its own pitch, so a rhythm is also a little tune. Meals chime over it.
import browser
import storage
import ./drawing

// Both are from the pentatonic scale of A minor, in hertz, so that any sequence sounds well enough.
const chamber_pitches = [110.0, 146.83, 130.81, 164.81, 196.0]
const meal_pitches = [440.0, 523.25, 587.33, 659.25, 783.99, 880.0, 1046.5]

live muting = storage.slot("is_muted", false)
pub live is_muted = @muting.value

live pressed = drawing.playback.pressed()
live meals = drawing.pose.heart().tubes.sum(tube => tube.meals)

// A browser allows sound only after a click or a key press, so this is made for the first note.
var audio: AudioContext? = none

pub fn toggle_mute() { @muting.set(not @is_muted) }

task sound_moves {
  restart on @pressed

  move = @pressed else return
  match move {
    :squeeze(chamber) => play_note(chamber_pitches[chamber], volume: 0.35, seconds: 0.4)
    :snap(_) => play_note(1760.0, volume: 0.1, seconds: 0.05)
  }
}

task sound_meals {
  restart on @meals

  // Undoing a move changes the count too, but then nothing is playing.
  if @meals == 0 or drawing.playback.is_idle() { return }
  play_note(meal_pitches[(@meals - 1) % meal_pitches.size], volume: 0.06, seconds: 0.7)
}

fn play_note(frequency: F64, volume: F64 = 0.1, seconds: F64 = 0.5) {
  if @is_muted { return }
  if @audio is none and window.supports("AudioContext") { @audio = AudioContext() }
  context = @audio else return
  now = context.current_time
  tone = OscillatorNode(context, frequency: frequency, type: :triangle)
  envelope = GainNode(context)
  envelope.gain.set_value_at_time(0.0, now)
  envelope.gain.linear_ramp_to_value_at_time(volume, now + 0.01)
  envelope.gain.exponential_ramp_to_value_at_time(0.001, now + seconds)
  tone.connect(envelope)
  envelope.connect(context.destination)
  tone.start(now)
  tone.stop(now + seconds)
}
