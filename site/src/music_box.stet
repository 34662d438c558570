// The toy's sounds. A music box on the shaft plays a waltz, and each incident has its own noise.
import browser
import ./replay
import ./rules/incidents { Happening }
import ./shelf

// The tune has a note for every 15° of the turn, in semitones above the C at 523 Hz.
const degrees_a_note = 15
const waltz = [0, 4, 7, 12, 7, 4, 5, 9, 12, 17, 16, 14, 16, 12, 7, 9, 14, 12, 11, 7, 14, 12, 7, 0]

// A browser allows sound only after a click or a key press, so this is made for the first note.
var audio: AudioContext? = none

// Sounds whatever the crank passed as it went forward from one frame to another.
pub fn play_between(from: Int, to: Int) {
  if shelf.is_muted { return }
  for beat, semitones in waltz {
    pitch = 523.25 * (F64(semitones) / 12.0).exp2()
    if from <= beat * degrees_a_note < to { glide(pitch, pitch, seconds: 1.2, loudness: 0.07) }
  }

  for incident in replay.all {
    if from < incident.frame <= to { make_noise(incident.what) }
  }
}

fn make_noise(what: Happening) {
  match what {
    :kiss(_) => glide(500.0, 2400.0, seconds: 0.22)
    :late_kiss(_) => glide(400.0, 200.0, seconds: 0.5)
    :bump(_) => glide(420.0, 130.0, seconds: 0.16)
    :jam => glide(150.0, 45.0, seconds: 0.5)
    :bounce => glide(140.0, 520.0, seconds: 0.35)
    :skipped_notch => glide(1800.0, 1200.0, seconds: 0.04)
  }
}

// One tone that slides between two pitches as it dies away.
fn glide(from: F64, to: F64, seconds: F64, loudness: F64 = 0.3) {
  if @audio is none and window.supports("AudioContext") { @audio = AudioContext() }
  context = @audio else return
  now = context.current_time
  tone = OscillatorNode(context, type: :triangle)
  tone.frequency.set_value_at_time(from, now)
  tone.frequency.exponential_ramp_to_value_at_time(to, now + seconds)
  volume = GainNode(context)
  volume.gain.set_value_at_time(loudness, now)
  volume.gain.exponential_ramp_to_value_at_time(0.001, now + seconds)
  tone.connect(volume)
  volume.connect(context.destination)
  tone.start(now)
  tone.stop(now + seconds)
}
