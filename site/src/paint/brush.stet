// Colors, and the few strokes that the picture is made of.
import browser
import math { tau }
import ../geometry { Point, Point3, mix, point3 }
import ../rubber { Rubber }

pub type Pen = CanvasRenderingContext2D

// Red, green and blue from 0 to 255. As a vector, a color can be mixed, dimmed and added to.
pub type Color = Point3

pub fn rgb(red: F64, green: F64, blue: F64) -> Color { point3(red, green, blue) }

pub const sea_glow = rgb(90, 220, 255)

// The skin's shades are all given as Classic's reds. Quick turns them amber, and Tough jade.
pub fn dyed(red: Color, rubber: Rubber) -> Color {
  match rubber {
    :classic => red
    :quick => rgb(red.x * 1.1, mix(red.y, red.x, 0.55), red.z * 0.6)
    :tough => rgb(red.y * 0.7, red.x * 0.8, mix(red.z, red.x, 0.42))
  }
}

pub fn css(color: Color, opacity: F64 = 1) -> Text {
  "rgba({channel(color.x)},{channel(color.y)},{channel(color.z)},{opacity.clamp(0, 1).to_fixed(3)})"
}

fn channel(level: F64) -> Int { level.to_int_clamped(0, 255) }

pub fn disc(pen: Pen, center: Point, radius: F64) {
  pen.begin_path()
  pen.arc(center.x, center.y, radius, 0, tau)
  pen.fill()
}

pub fn ring(pen: Pen, center: Point, radius: F64, width: F64) {
  pen.line_width = width
  pen.begin_path()
  pen.arc(center.x, center.y, radius, 0, tau)
  pen.stroke()
}

pub fn segment(pen: Pen, from: Point, to: Point, width: F64) {
  pen.line_width = width
  pen.begin_path()
  pen.move_to(from.x, from.y)
  pen.line_to(to.x, to.y)
  pen.stroke()
}

// A soft light, which adds to whatever is behind it.
pub fn glow(pen: Pen, center: Point, radius: F64, color: Color, strength: F64) {
  light = pen.create_radial_gradient(center.x, center.y, 0, center.x, center.y, radius)
  light.add_color_stop(0, css(color, opacity: strength))
  light.add_color_stop(0.2, css(color, opacity: strength * 0.42))
  light.add_color_stop(0.55, css(color, opacity: strength * 0.1))
  light.add_color_stop(1, css(color, opacity: 0))
  pen.global_composite_operation = :lighter
  pen.fill_style = light
  pen.fill_rect(center.x - radius, center.y - radius, 2 * radius, 2 * radius)
  pen.global_composite_operation = :source_over
}

// A curved stroke that's as wide as `side` each way at its root, and comes to a point.
pub fn taper(pen: Pen, root: Point, knee: Point, end: Point, side: Point) {
  pen.begin_path()
  pen.move_to(root.x + side.x, root.y + side.y)
  pen.quadratic_curve_to(knee.x + side.x, knee.y + side.y, end.x, end.y)
  pen.quadratic_curve_to(knee.x - side.x, knee.y - side.y, root.x - side.x, root.y - side.y)
  pen.fill()
}

pub fn stroke(pen: Pen, path: Path2D, width: F64, color: Str) {
  pen.line_width = width
  pen.stroke_style = color
  pen.stroke(path)
}
