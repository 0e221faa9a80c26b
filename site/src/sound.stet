// The toy's noises, which are all made on the spot from sine waves.
import storage
import ./cloak { Flash }
import ./play { News }
import ./rubber { Rubber }
import ./shape
import ./speaker { Speaker, Tone }

// Each arm has a note of a pentatonic scale, so any rush sounds like a tune.
const arm_notes = [196.0, 220.0, 261.6, 293.7, 329.6, 392.0, 440.0, 523.3]

// Quick sounds a fifth higher than Classic, and Tough a fourth lower.
table pitch(rubber: Rubber) -> F64 {
  :classic => 1
  :quick   => 1.5
  :tough   => 0.75
}

live setting = storage.slot("sound", true)
pub live is_on = @setting.value

pub fn toggle() { @setting.set(not @is_on) }

pub fn announce(news: News, rubber: Rubber) {
  for change in news.flashes { flash(change, rubber) }
  if news.met is not none { chime() }
}

fn flash(change: Flash, rubber: Rubber) {
  note = arm_notes[change.arm] * pitch(rubber)
  pan = 0.6 * shape.bearing(F64(change.arm)).sin()
  if not change.is_snap {
    tone(Tone { from: note * 0.6, to: note, seconds: 0.22, volume: 0.16, pan })
    return
  }

  // Eight snaps can sound at once, and together they stay below full volume.
  size = F64(change.released) / F64(rubber.most_energy)
  tone(Tone { from: note * 1.5, to: note * 4, seconds: 0.09, volume: 0.05, pan })
  (from, to) = (240 * pitch(rubber), (100 - 50 * size) * pitch(rubber))
  tone(Tone { from, to, seconds: 0.2 + 0.4 * size, volume: 0.07, pan })
}

fn chime() {
  for index, note in [523.3, 659.3, 784.0, 1046.5] {
    tone(Tone { from: note, to: note, seconds: 1.8, volume: 0.07, delay: 0.13 * F64(index) })
  }
}

fn tone(note: Tone) {
  claim Speaker.play.calls.size == if old @is_on { 1 } else { 0 }

  if @is_on { Speaker.play(note) }
}

// A chime rings for two seconds, and the mute may come from another tab.
task hush_when_muted {
  run while not @is_on

  Speaker.hush()
}
