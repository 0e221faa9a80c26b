// Turns the times of a screen's frames into whole ticks. Times here are in microseconds.
import ./arm { tick_seconds }
import ./toy { flare_ticks }

const tick_length = (tick_seconds * 1_000_000).round().to_int_clamped()

// A page that stalls doesn't hurry to catch up.
const longest_frame = 250_000

pub type Pace { last_frame: Int? = none, spare: Int where 0 <= it < tick_length = 0 }

pub fn Pace.new() -> Pace { Pace {} }

// Gives the number of ticks that are due in the frame at `now`.
pub fn Pace.frame(edit self, now: Int) -> Int {
  // No time is lost or gained, however short the frames are, unless one takes over 250 ms.
  spec gap = now - (old @last_frame else now)
  claim result * 10_000 + @spare == old @spare + min(max(gap, 0), 250_000)
  claim @last_frame == now

  // No flash can come and go between two frames.
  claim 0 <= result < flare_ticks

  due = @spare + (now - (@last_frame else now)).clamp(0, longest_frame)
  @last_frame = now
  @spare = due % tick_length
  due / tick_length
}
