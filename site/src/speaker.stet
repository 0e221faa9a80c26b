// The browser's audio. It's behind a port, so that a test can hear what the page plays.
import browser

// The pitch slides between two frequencies as the tone dies away.
pub data Tone { from: F64, to: F64, seconds: F64, volume: F64, pan: F64 = 0, delay: F64 = 0 }

pub port Speaker {
  // A browser only lets sound begin during a press or a key, so nothing plays until one calls this.
  wake()

  play(note: Tone)

  // Cuts off every tone that's sounding or waiting to start.
  hush()
}

pub data BrowserSpeaker {}

pub BrowserSpeaker is Speaker {
  fn wake(self) { start_audio() }

  fn play(self, note: Tone) { start_tone(note) }

  fn hush(self) { close_outlet() }
}

var audio: AudioContext? = none

// Every tone goes out through this, so unplugging it silences them all.
var outlet: GainNode? = none

fn start_audio() {
  if @audio is none and window.supports("AudioContext") { @audio = AudioContext() }
  context = @audio else return
  if context.state == :running { return }

  // Starting any source resumes the sound, even one that's connected to nothing.
  silence = OscillatorNode(context)
  silence.start()
  silence.stop(context.current_time + 0.01)
}

fn start_tone(note: Tone) {
  context = @audio else return

  // Tones that were queued while the sound was suspended would all go off together later.
  if context.state != :running { return }
  start = context.current_time + note.delay
  wave = OscillatorNode(context)
  wave.frequency.set_value_at_time(note.from, start)
  wave.frequency.exponential_ramp_to_value_at_time(note.to, start + note.seconds / 4)
  volume = GainNode(context, gain: 0)
  volume.gain.set_value_at_time(0, start)
  volume.gain.linear_ramp_to_value_at_time(note.volume, start + 0.004)
  volume.gain.exponential_ramp_to_value_at_time(0.001, start + note.seconds)
  panner = StereoPannerNode(context, pan: note.pan)
  wave.connect(volume)
  volume.connect(panner)
  panner.connect(open_outlet(context))
  wave.start(start)
  wave.stop(start + note.seconds)
}

fn open_outlet(context: AudioContext) -> GainNode {
  if @outlet is some(outlet) { return outlet }
  opened = GainNode(context)
  opened.connect(context.destination)
  @outlet = opened
  opened
}

fn close_outlet() {
  if @outlet is some(outlet) { outlet.disconnect() }
  @outlet = none
}
