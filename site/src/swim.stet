// How the squid moves through the water. Its speed is worked out from its kinetic energy, which
// only a snap can add to.
import ./arm { tick_seconds }
import ./cloak { ArmIndex }
import ./geometry { Point, mix, point }
import ./shape

// The sea is measured in radii of the squid's dome.
pub const meters_per_unit = 0.15
const kilograms = 0.65

const radians_per_millijoule = 0.0016

pub type Swim {
  pub readonly energy: Int where it >= 0 = 0,
  pub readonly position: Point = geometry.origin,
  // The angle clockwise from straight up.
  pub readonly heading: F64 = 0,
  // The heading that it's turning toward.
  aim: F64 = 0,
}

pub fn Swim.new() -> Swim { Swim {} }

pub fn Swim.meters_per_second(self) -> F64 { (2 * F64(@energy) / 1000 / kilograms).sqrt() }

pub fn Swim.speed(self) -> F64 { @meters_per_second() / meters_per_unit }

// How much the water narrows and lengthens a squid that's moving fast.
pub fn Swim.streamlining(self) -> Point {
  rush = geometry.ramp(2, 20, @speed())
  point(1 - 0.3 * rush, 1 + 0.15 * rush)
}

pub fn Swim.direction(self) -> Point { geometry.turned(point(0, -1), @heading) }

// Converts a place in the sea to the squid's own frame.
pub fn Swim.to_body(self, at: Point) -> Point { geometry.turned(at - @position, -@heading) }

// A snap works like an oar, so one on the left turns the squid to the right.
pub fn Swim.kick(edit self, index: ArmIndex, energy: Int) {
  require energy >= 0

  @energy += energy
  @aim -= shape.bearing(F64(index)).sin() * F64(energy) * radians_per_millijoule
}

pub fn Swim.tick(edit self) {
  // The water always wins in the end.
  claim @energy < old @energy or @energy == 0

  // `Toy.tick` is slow to prove unless it's told the drag.
  claim @energy == max(old @energy - old @energy / 80 - 2, 0)

  @heading = mix(@heading, @aim, 0.06)
  @position += @direction() * (@speed() * tick_seconds)
  @energy = max(@energy - @energy / 80 - 2, 0)
}
