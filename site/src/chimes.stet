// Each segment rings with a note of its own, if the player turns the sound on.
import browser
import ./layout { Place }

// The notes of a pentatonic scale, in semitones. They sound well together in any order.
const scale = [0, 2, 4, 7, 9]
const lowest_pitch = 196.0

// Glass has overtones that aren't whole multiples of its note, and they fade sooner.
table Partial | ratio: F64 | loudness: F64 | seconds: F64 {
  note        | 1.0        | 1.0           | 2.4
  overtone    | 2.76       | 0.2           | 0.7
}

// This is none while the sound is off. A browser only lets a click or a key turn it on.
var audio: AudioContext? = none

pub live is_on = @audio is not none

pub action toggle() {
  overlap if running

  if @audio is some(context) {
    @audio = none
    await context.close()
  } else if window.supports("AudioContext") {
    @audio = AudioContext()
  }
}

pub fn ring(place: Place) { strike(place, 0.16, 0.0) }

pub fn jangle() {
  for place in Place.all { strike(place, 0.03, F64(Random.below(450)) / 1000.0) }
}

fn strike(place: Place, loudness: F64, delay: F64) {
  context = @audio else return
  start = context.current_time + delay
  for partial in Partial.all {
    tone = OscillatorNode(context, frequency: pitch(place) * partial.ratio)
    volume = GainNode(context, gain: 0.0)
    volume.gain.set_value_at_time(0.0, start)
    volume.gain.linear_ramp_to_value_at_time(loudness * partial.loudness, start + 0.005)
    volume.gain.exponential_ramp_to_value_at_time(0.0001, start + partial.seconds)
    tone.connect(volume)
    volume.connect(context.destination)
    tone.start(start)
    tone.stop(start + partial.seconds)
  }
}

// The notes rise round the inner ring, and then round the outer.
fn pitch(place: Place) -> F64 {
  semitones = Int(place) / scale.size * 12 + scale[Int(place) % scale.size]
  lowest_pitch * (F64(semitones) / 12.0).exp2()
}
