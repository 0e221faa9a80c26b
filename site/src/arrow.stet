// Where the gold arrow goes. It circles the squid, and points to the animal that's hiding.
import ./camera { Lens }
import ./geometry { Point, point }
import ./toy { Toy }

const orbit = 2.05

// In pixels. An upright phone has its hint along the top.
const margin = 14.0
const margin_under_hint = 118.0

// Gives its place on the screen, when it points along the unit vector `toward`.
pub fn place(lens: Lens, squid: Toy, toward: Point) -> Point? {
  bob = 0.05 * (squid.pose.seconds * 3).sin()
  at = lens.to_screen(squid.swim.position + toward * (orbit + bob))
  top = if lens.size.x < lens.size.y { margin_under_hint } else { margin }
  point(max(min(at.x, lens.size.x - margin), margin), max(at.y, top))
}
