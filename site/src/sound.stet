// The toy's noises, which are all made on the spot from sine waves.
import browser
import storage
import ./arm { most_energy }
import ./cloak { Flash }
import ./shape

// Each arm has a note of a pentatonic scale, so any rush sounds like a tune.
const arm_notes = [196.0, 220.0, 261.6, 293.7, 329.6, 392.0, 440.0, 523.3]

live setting = storage.slot("sound", true)
pub live is_on = @setting.value

var audio: AudioContext? = none

pub fn toggle() { @setting.set(not @is_on) }

// A browser only lets sound begin during a press or a key.
pub fn wake() {
  if @audio is none and window.supports("AudioContext") { @audio = AudioContext() }
  context = @audio else return
  if context.state == :running { return }

  // Starting any source resumes the sound, even one that's connected to nothing.
  silence = OscillatorNode(context)
  silence.start()
  silence.stop(context.current_time + 0.01)
}

pub fn flash(change: Flash) {
  note = arm_notes[change.arm]
  pan = 0.6 * shape.bearing(F64(change.arm)).sin()
  if not change.is_snap {
    tone(Tone { from: note * 0.6, to: note, seconds: 0.22, volume: 0.16, pan })
    return
  }

  // Eight snaps can sound at once, and together they stay below full volume.
  size = F64(change.released) / F64(most_energy)
  tone(Tone { from: note * 1.5, to: note * 4, seconds: 0.09, volume: 0.05, pan })
  tone(Tone { from: 240, to: 100 - 50 * size, seconds: 0.2 + 0.4 * size, volume: 0.07, pan })
}

pub fn chime() {
  for index, note in [523.3, 659.3, 784.0, 1046.5] {
    tone(Tone { from: note, to: note, seconds: 1.8, volume: 0.07, delay: 0.13 * F64(index) })
  }
}

// The pitch slides between two frequencies as the tone dies away.
type Tone { from: F64, to: F64, seconds: F64, volume: F64, pan: F64 = 0, delay: F64 = 0 }

fn tone(note: Tone) {
  context = @audio else return

  // Tones that were queued while the sound was suspended would all go off together later.
  if not @is_on or context.state != :running { return }
  start = context.current_time + note.delay
  wave = OscillatorNode(context)
  wave.frequency.set_value_at_time(note.from, start)
  wave.frequency.exponential_ramp_to_value_at_time(note.to, start + note.seconds / 4)
  volume = GainNode(context, gain: 0)
  volume.gain.set_value_at_time(0, start)
  volume.gain.linear_ramp_to_value_at_time(note.volume, start + 0.004)
  volume.gain.exponential_ramp_to_value_at_time(0.001, start + note.seconds)
  panner = StereoPannerNode(context, pan: note.pan)
  wave.connect(volume)
  volume.connect(panner)
  panner.connect(context.destination)
  wave.start(start)
  wave.stop(start + note.seconds)
}
