// Where the gold arrow goes. It circles the squid, and points to the animal that's hiding.
import math { pi }
import ./camera { Lens }
import ./geometry { Point, point }
import ./shape { Shape }
import ./toy { Toy }

const orbit = 2.05
const steps_each_way = 90

// In pixels, from the arrow's middle.
const clearance = 18.0
const margin = 14.0

// On an upright phone, style.css puts the hint along the top. If that moves, this has to follow.
const margin_under_hint = 118.0

// Gives its place on the screen, when it points along the unit vector `toward`. If there's no room
// on that side of the squid, it goes round to the nearest side that has some.
pub fn place(lens: Lens, squid: Toy, toward: Point) -> Point? {
  mouth = lens.to_screen(squid.swim.position)
  outline = Shape(squid.pose)
    .outline(squid.pose)
    .map(
      at => geometry.turned(at.times(squid.swim.streamlining()), squid.swim.heading) * lens.scale
    )
  bob = 0.05 * (squid.pose.seconds * 3).sin()
  for step in 0..=steps_each_way {
    for way in [1.0, -1.0] {
      side = geometry.turned(toward, way * pi * F64(step) / F64(steps_each_way))
      least = clearance + (outline.map(part => part.dot(side)).max() else 0.0)
      distance = max(orbit, least / lens.scale + 0.06) + bob
      at = within_margins(lens, mouth + side * (distance * lens.scale))
      if (at - mouth).dot(side) >= least { return at }
    }
  }

  none
}

fn within_margins(lens: Lens, at: Point) -> Point {
  top = if lens.size.x < lens.size.y { margin_under_hint } else { margin }
  at.min(lens.size - point(margin, margin)).max(point(margin, top))
}
