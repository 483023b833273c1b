// Plays the game's noises, which are all made of short tones.
import browser
import storage
import ./rules/noises { Noise }

// A tone slides from one pitch to another, in hertz. Its times are in seconds.
data Tone { from: F64, to: F64, length: F64, volume: F64, delay: F64 = 0.0 }

pub live muted = storage.slot("muted", false)

var audio: AudioContext? = none

pub fn toggle() { @muted.set(not @muted.value) }

pub fn play(noise: Noise) {
  if @muted.value { return }
  context = @audio else return
  for tone in tones_of(noise) { sound(context, tone) }
}

// A browser only lets sound begin during a click or a key press, so call this from one.
pub fn wake() {
  if @audio is none and window.supports("AudioContext") { @audio = AudioContext() }
}

fn sound(context: AudioContext, tone: Tone) {
  start = context.current_time + tone.delay
  end = start + tone.length
  oscillator = OscillatorNode(context, type: :triangle)
  oscillator.frequency.set_value_at_time(tone.from, start)
  oscillator.frequency.exponential_ramp_to_value_at_time(tone.to, end)
  loudness = GainNode(context)
  loudness.gain.set_value_at_time(tone.volume, start)
  loudness.gain.exponential_ramp_to_value_at_time(0.001, end)
  oscillator.connect(loudness)
  loudness.connect(context.destination)
  oscillator.start(start)
  oscillator.stop(end)
}

fn tones_of(noise: Noise) -> List<Tone> {
  match noise {
    :clockwork => [Tone { from: 2200.0, to: 1400.0, length: 0.02, volume: 0.04 }]
    :footstep => [Tone { from: 190.0, to: 90.0, length: 0.06, volume: 0.14 }]
    :pop => [Tone { from: 260.0, to: 900.0, length: 0.12, volume: 0.2 }]
    :glimpse => [Tone { from: 980.0, to: 1040.0, length: 0.05, volume: 0.12 }]
    :absent => [Tone { from: 260.0, to: 130.0, length: 0.45, volume: 0.22 }]
    :ahem => tune([147.0, 185.0], 0.13, 0.16)
    :whistle => tune([2100.0, 2350.0, 2100.0, 2350.0, 2100.0, 2350.0], 0.06, 0.12)
    :present => tune([784.0, 1175.0], 0.08, 0.4)
    :fanfare => tune([523.0, 659.0, 784.0, 1047.0], 0.12, 0.6)
  }
}

fn tune(pitches: [F64], beat: F64, length: F64) -> List<Tone> {
  List.filled_by(pitches.size, i => Tone {
    from: pitches[i],
    to: pitches[i],
    length,
    volume: 0.15,
    delay: F64(i) * beat,
  })
}
