// The pop figure, which adds up a pop from rest and any that began before the squid had stopped.
import ./arm { tick_seconds }
import ./cloak { Flash }
import ./rubber { Rubber }
import ./swim { Swim }

// Snaps that follow each other within this many ticks count as one pop.
const pop_ticks = 30

pub data Pop {
  rubber: Rubber = :classic,
  count: Int = 0,
  snaps: Int = 0,
  stored: Int = 0,
  released: Int = 0,
  meters: F64 = 0,
  last_snap_at: Int = 0,
}

// The distance as it's shown, and as it's compared with a best.
pub fn Pop.tenths(self) -> Int { (@meters * 10).round().to_int_clamped() }

// Whether a snap at this time would be part of the latest pop.
pub fn Pop.is_under_way(self, time: Int) -> Bool {
  @snaps > 0 and time - @last_snap_at <= pop_ticks
}

// Takes in one tick's flashes. A snap from rest starts the figure afresh.
pub fn Pop.add_snaps(edit self, flashes: [Flash], now: Int, rubber: Rubber, is_gliding: Bool) {
  proved require every flash in flashes { flash.is_snap or flash.stored == 0 }
  spec earlier = if not is_gliding and flashes.any(flash => flash.is_snap) {
    Pop { rubber }
  } else {
    old self
  }

  claim @rubber == earlier.rubber
  claim @released == earlier.released + flashes.sum(flash => flash.released)
  claim @stored == earlier.stored + flashes.sum(flash => flash.stored)
  claim if old @released <= old @stored { @released <= @stored }

  if not is_gliding and flashes.any(flash => flash.is_snap) { self = Pop { rubber } }
  for flash in flashes {
    if not flash.is_snap { continue }
    if not @is_under_way(now) { @count += 1 }
    @snaps += 1
    @stored += flash.stored
    @released += flash.released
    @last_snap_at = now
  }
}

// Adds the distance that the squid is about to cover in one tick.
pub fn Pop.add_glide(edit self, body: Swim) { @meters += body.meters_per_second() * tick_seconds }
