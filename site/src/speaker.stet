// Plays the cues. Every sound is made of tones that slide from one pitch to another.
import browser
import storage
import ./cues { Cue }

pub live is_muted = storage.slot("is-muted", false)

var audio: AudioContext? = none

// A browser allows sound only after a click or a key press, so call this from one.
pub fn wake() {
  if @audio is none and window.supports("AudioContext") { @audio = AudioContext() }
}

pub fn toggle() { @is_muted.set(not @is_muted.value) }

// The pitches are in hertz, and the times in seconds.
type Tone { from: F64, to: F64, length: F64, volume: F64, delay: F64 = 0.0 }

fn tones_of(cue: Cue) -> List<Tone> {
  match cue {
    :puff(radius) => [
      Tone {
        from: 110.0 + 2.0 * F64(radius),
        to: 170.0 + 3.0 * F64(radius),
        length: 0.2,
        volume: 0.1,
      },
    ]
    :snap => [
      Tone { from: 520.0, to: 45.0, length: 0.3, volume: 0.4 },
      Tone { from: 90.0, to: 420.0, length: 0.25, volume: 0.25, delay: 0.16 },
    ]
    :rival_snap => [Tone { from: 300.0, to: 50.0, length: 0.3, volume: 0.15 }]
    :deflate => List.filled_by(9, i => {
      Tone {
        from: 300.0 - 24.0 * F64(i),
        to: 70.0,
        length: 0.16,
        volume: 0.12,
        delay: 0.09 * F64(i),
      }
    })
    :charge => List.filled_by(2, i => Tone {
      from: 660.0,
      to: 880.0,
      length: 0.14,
      volume: 0.1,
      delay: 0.15 * F64(i),
    })
    :tick => [Tone { from: 990.0, to: 990.0, length: 0.08, volume: 0.1 }]
    :bell =>
      [523.0, 784.0, 1047.0].map(pitch => Tone { from: pitch, to: pitch, length: 2.0, volume: 0.1 })
    :fanfare => List.filled_by(6, i => {
      pitch = [392.0, 523.0, 659.0, 784.0, 1047.0, 1319.0][i]
      Tone { from: pitch, to: pitch, length: 1.2, volume: 0.12, delay: 0.8 + 0.13 * F64(i) }
    })
  }
}

pub fn play(cue: Cue) {
  context = @audio else return
  if @is_muted.value { return }
  for tone in tones_of(cue) { play_tone(context, tone) }
}

fn play_tone(context: AudioContext, tone: Tone) {
  start = context.current_time + tone.delay
  end = start + tone.length
  wave = OscillatorNode(context, type: :triangle)
  wave.frequency.set_value_at_time(tone.from, start)
  wave.frequency.exponential_ramp_to_value_at_time(tone.to, end)
  loudness = GainNode(context)
  loudness.gain.set_value_at_time(tone.volume, start)
  loudness.gain.exponential_ramp_to_value_at_time(0.001, end)
  wave.connect(loudness)
  loudness.connect(context.destination)
  wave.start(start)
  wave.stop(end)
}
