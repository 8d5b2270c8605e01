// The noises of breakfast, each made of a few sliding tones.
import browser
import storage
import ./rules/sitting { Sitting }
import ./rules/turn { Turn }

pub type Sound = shuffle | slide | munch | creak | victory | defeat

// Pitches are in hertz, and times in seconds.
data Tone { from: F64, to: F64, length: F64, delay: F64 = 0.0 }

live setting = storage.slot("sound", true)
pub live is_on = @setting.value

// A browser allows sound only after a click or a key press, so this is made for the first one.
var audio: AudioContext? = none

pub fn toggle() { @setting.set(not @is_on) }

// The sound of the turn that led to `next`.
pub fn of_turn(taken: Turn, next: Sitting) -> Sound {
  if next.game.loser() is some(loser) {
    return if next.is_person(loser.other()) { :victory } else { :defeat }
  }

  if taken.action is :eat(_) { :munch } else { :slide }
}

pub fn make(sound: Sound) {
  if not @is_on { return }
  if @audio is none and window.supports("AudioContext") { @audio = AudioContext() }
  context = @audio else return
  for tone in tones(sound) { ring(context, tone) }
}

fn tones(sound: Sound) -> List<Tone> {
  match sound {
    :shuffle => [Tone { from: 170.0, to: 100.0, length: 0.2 }]
    :slide => [
      Tone { from: 260.0, to: 340.0, length: 0.25 },
      Tone { from: 1500.0, to: 1480.0, length: 0.2, delay: 0.22 },
    ]
    :munch => series([420.0, 360.0, 400.0], 0.13, 0.4)
    :creak => [
      Tone { from: 620.0, to: 110.0, length: 0.9 },
      Tone { from: 640.0, to: 117.0, length: 0.9 },
    ]
    :victory => series([523.0, 659.0, 784.0, 1047.0], 0.15, 1.0)
    :defeat => series([311.0, 294.0, 262.0], 0.3, 0.93)
  }
}

// Notes `gap` apart, each of which slides to `bend` times its pitch.
fn series(pitches: [F64], gap: F64, bend: F64) -> List<Tone> {
  List.filled_by(pitches.size, i => Tone {
    from: pitches[i],
    to: pitches[i] * bend,
    length: gap * 2.0,
    delay: gap * F64(i),
  })
}

fn ring(context: AudioContext, tone: Tone) {
  start = context.current_time + tone.delay
  end = start + tone.length
  oscillator = OscillatorNode(context, type: :triangle)
  oscillator.frequency.set_value_at_time(tone.from, start)
  oscillator.frequency.exponential_ramp_to_value_at_time(tone.to, end)
  volume = GainNode(context)
  volume.gain.set_value_at_time(0.15, start)
  volume.gain.exponential_ramp_to_value_at_time(0.002, end)
  oscillator.connect(volume)
  volume.connect(context.destination)
  oscillator.start(start)
  oscillator.stop(end)
}
