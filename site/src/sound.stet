// The stadium's sounds, which are all made from plain tones.
import browser
import ./saved

pub type Cue = whistle | blip | refusal | gun | fanfare | groan

// A tone slides from one frequency to another. Its times are in seconds.
data Tone { from: F64, to: F64, delay: F64 = 0.0, length: F64 }

fn tones(cue: Cue) -> List<Tone> {
  match cue {
    :whistle => [Tone { from: 1900.0, to: 2300.0, length: 0.16 }]
    :blip => [Tone { from: 620.0, to: 700.0, length: 0.09 }]
    :refusal => [Tone { from: 170.0, to: 140.0, length: 0.16 }]
    :gun => [
      Tone { from: 1400.0, to: 40.0, length: 0.2 },
      Tone { from: 300.0, to: 30.0, length: 0.4 },
    ]
    :groan => [Tone { from: 330.0, to: 190.0, length: 0.45 }]
    :fanfare => {
      notes = [523.0, 659.0, 784.0, 1047.0]
      List.filled_by(notes.size, i => Tone {
        from: notes[i],
        to: notes[i],
        delay: 0.08 * F64(i),
        length: 0.4,
      })
    }
  }
}

// A browser allows sound only after a click or a key press, so this is made for the first cue.
var audio: AudioContext? = none

pub fn play(cue: Cue) {
  if saved.is_muted { return }
  if @audio is none and window.supports("AudioContext") { @audio = AudioContext() }
  context = @audio else return
  for tone in tones(cue) { play_tone(context, tone) }
}

fn play_tone(context: AudioContext, tone: Tone) {
  starts = context.current_time + tone.delay
  ends = starts + tone.length
  oscillator = OscillatorNode(context, type: :triangle)
  oscillator.frequency.set_value_at_time(tone.from, starts)
  oscillator.frequency.exponential_ramp_to_value_at_time(tone.to, ends)

  volume = GainNode(context)
  volume.gain.set_value_at_time(0.12, starts)
  volume.gain.exponential_ramp_to_value_at_time(0.001, ends)
  oscillator.connect(volume)
  volume.connect(context.destination)
  oscillator.start(starts)
  oscillator.stop(ends)
}
