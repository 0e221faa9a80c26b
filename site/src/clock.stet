// Runs the page's ticks as the screen's frames come.
import ./choice
import ./input
import ./pace { Pace }
import ./play
import ./records
import ./sound

var frames = Pace()

pub fn advance_to(milliseconds: F64) {
  for _ in 0..@frames.frame((milliseconds * 1000).round().to_int_clamped()) { tick() }
}

// The choice comes last, so that a glide is entered before its rubber changes.
fn tick() {
  news = play.tick(input.tick(), input.hover_offset)
  sound.announce(news, play.rubber_in_use)
  records.enter(news)
  choice.take_up()
}

// A hidden tab gets no frames, and the gap that it leaves mustn't count as a stall.
task skip_hidden_time {
  loop {
    await Window.wait_for(["visibilitychange"])
    @frames = Pace()
  }
}
