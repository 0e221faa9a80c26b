// Paints the gold arrow, which points to the animal that's hiding.
import browser
import ../animal { Animal }
import ../arrow
import ../camera { Lens }
import ../geometry
import ../toy { Toy }
import ./brush { Pen, rgb, stroke }

pub fn paint(pen: Pen, lens: Lens, animal: Animal, squid: Toy) {
  toward = (animal.position - squid.swim.position).normalize_or_zero()
  at = arrow.place(lens, squid, toward) else return
  pen.save()
  pen.translate(at.x, at.y)
  pen.rotate(toward.y.atan2(toward.x))
  brush.glow(pen, geometry.origin, 34, rgb(255, 214, 130), 0.5)
  stroke(pen, Path2D("M-5 -9 L5 0 L-5 9"), 3, "#ffe2a6")
  pen.restore()
}
