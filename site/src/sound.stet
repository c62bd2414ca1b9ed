// Every sound is a few sliding tones. None says anything that the screen doesn't.
import browser
import storage
import ./rules/game { Cue }

// The pitches are in hertz, and the times in seconds.
data Tone {
  wave: OscillatorType = :triangle,
  from: F64,
  to: F64,
  delay: F64 = 0.0,
  length: F64,
  volume: F64,
}

pub live is_muted = storage.slot("muted", false)

// A browser allows sound only after a click or a key press, so this is made when a night begins.
var audio: AudioContext? = none

pub fn wake_up() {
  if @audio is none and window.supports("AudioContext") { @audio = AudioContext() }
}

pub fn toggle() { @is_muted.set(not @is_muted.value) }

pub fn play(cue: Cue) {
  context = @audio else return
  if @is_muted.value { return }
  for tone in tones_for(cue) { sing(context, tone) }
}

fn tones_for(cue: Cue) -> List<Tone> {
  claim not result.is_empty()

  match cue {
    :light_on => [click(0.0), click(0.05)]
    :light_dying => [Tone { wave: :sawtooth, from: 120.0, to: 45.0, length: 0.7, volume: 0.05 }]
    :light_out => [click(0.0)]
    :footfall => [Tone { from: 150.0, to: 60.0, length: 0.09, volume: 0.16 }]
    :high_footfall => [Tone { from: 330.0, to: 520.0, length: 0.16, volume: 0.12 }]
    :woke(tent) => twang() + grumble(tent)
    :bumped(_) => [Tone { from: 95.0, to: 70.0, length: 0.22, volume: 0.25 }]
    :home => lullaby()
    :question => [Tone { wave: :sine, from: 392.0, to: 523.3, length: 0.3, volume: 0.08 }]
    :sunrise => birdsong()
  }
}

fn click(delay: F64) -> Tone {
  Tone { wave: :square, from: 1800.0, to: 500.0, delay, length: 0.025, volume: 0.06 }
}

fn twang() -> List<Tone> {
  [
    Tone { wave: :sawtooth, from: 210.0, to: 130.0, length: 0.55, volume: 0.12 },
    Tone { from: 110.0, to: 40.0, delay: 0.16, length: 0.2, volume: 0.35 },
  ]
}

// Each tent has a voice of its own.
fn grumble(tent: Int) -> List<Tone> {
  voice = 140.0 + F64(tent * 53 % 170)
  [(0.5, 1.0, 1.2), (0.68, 1.1, 0.9), (0.86, 0.95, 1.5)].map(((delay, from, to)) => {
    Tone { from: voice * from, to: voice * to, delay, length: 0.17, volume: 0.18 }
  })
}

fn lullaby() -> List<Tone> {
  [(0.0, 659.3), (0.25, 523.3), (0.5, 392.0)].map(((delay, pitch)) => {
    Tone { wave: :sine, from: pitch, to: pitch, delay, length: 0.8, volume: 0.14 }
  })
}

fn birdsong() -> List<Tone> {
  [(0.3, 2600.0), (0.42, 2900.0), (0.54, 2500.0), (1.2, 3100.0), (1.31, 2700.0)].map(
    ((delay, pitch)) => {
      Tone { wave: :sine, from: pitch, to: pitch * 1.35, delay, length: 0.1, volume: 0.04 }
    }
  )
}

fn sing(context: AudioContext, tone: Tone) {
  start = context.current_time + tone.delay
  end = start + tone.length
  oscillator = OscillatorNode(context, type: tone.wave)
  oscillator.frequency.set_value_at_time(tone.from, start)
  oscillator.frequency.exponential_ramp_to_value_at_time(tone.to, end)
  volume = GainNode(context, gain: 0)
  volume.gain.set_value_at_time(0, start)
  volume.gain.linear_ramp_to_value_at_time(tone.volume, start + 0.008)
  volume.gain.exponential_ramp_to_value_at_time(0.001, end)
  oscillator.connect(volume)
  volume.connect(context.destination)
  oscillator.start(start)
  oscillator.stop(end)
}
