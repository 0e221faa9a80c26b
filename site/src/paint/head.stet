// Paints the squid's head, with its fins and its eyes.
import browser
import ../geometry { Point, point }
import ../rubber { Rubber }
import ./brush { Pen, css, disc, dyed, glow, rgb, sea_glow }

pub data Face {
  // Where the eyes look, as a vector no longer than 1.
  gaze: Point = geometry.origin,
  // From 0 for wide open to 1 for shut.
  squint: F64 = 0,
  fin_angle: F64 = 0,
}

pub fn paint(pen: Pen, face: Face, rubber: Rubber) {
  for side in [-1.0, 1.0] { fin(pen, side, face.fin_angle, rubber) }
  mantle(pen, rubber)
  freckles(pen, rubber)
  for side in [-1.0, 1.0] {
    eye(pen, side, face, rubber)
    glow(pen, point(0.27 * side, -1.52), 0.17, sea_glow, 0.9)
  }
}

// A soft patch of skin that hides the crease between the head and a dome that's at rest.
pub fn collar(pen: Pen, opacity: F64, rubber: Rubber) {
  color = dyed(rgb(180, 42, 62), rubber)
  pen.save()
  pen.translate(-0.03, -0.06)
  pen.scale(0.52, 0.3)
  skin = pen.create_radial_gradient(0, 0, 0.45, 0, 0, 1)
  skin.add_color_stop(0, css(color, opacity: opacity))
  skin.add_color_stop(1, css(color, opacity: 0))
  pen.fill_style = skin
  disc(pen, geometry.origin, 1)
  pen.restore()
}

fn fin(pen: Pen, side: F64, angle: F64, rubber: Rubber) {
  pen.save()
  pen.scale(side, 1)
  pen.translate(0.33, -1.3)
  pen.rotate(angle - 0.35)
  skin = pen.create_linear_gradient(0, 0.1, 0.7, -0.1)
  skin.add_color_stop(0, css(dyed(rgb(92, 12, 40), rubber)))
  edge = if side < 0 { rgb(236, 102, 112) } else { rgb(176, 58, 92) }
  skin.add_color_stop(1, css(dyed(edge, rubber)))
  pen.fill_style = skin
  pen.begin_path()
  pen.move_to(0, -0.1)
  pen.bezier_curve_to(0.25, -0.26, 0.62, -0.26, 0.74, -0.04)
  pen.bezier_curve_to(0.68, 0.2, 0.3, 0.24, 0, 0.12)
  pen.fill()
  pen.restore()
}

fn mantle(pen: Pen, rubber: Rubber) {
  skin = pen.create_radial_gradient(-0.24, -1.12, 0.02, -0.25, -0.6, 1.25)
  skin.add_color_stop(0, css(dyed(rgb(245, 121, 122), rubber)))
  skin.add_color_stop(0.25, css(dyed(rgb(214, 52, 68), rubber)))
  skin.add_color_stop(0.62, css(dyed(rgb(160, 34, 56), rubber)))
  skin.add_color_stop(1, css(dyed(rgb(72, 16, 46), rubber)))
  pen.fill_style = skin
  pen.begin_path()
  pen.move_to(-0.4, 0)
  pen.bezier_curve_to(-0.56, -0.1, -0.6, -0.4, -0.6, -0.8)
  pen.bezier_curve_to(-0.6, -1.4, -0.34, -1.76, 0, -1.76)
  pen.bezier_curve_to(0.34, -1.76, 0.6, -1.4, 0.6, -0.8)
  pen.bezier_curve_to(0.6, -0.4, 0.56, -0.1, 0.4, 0)
  pen.fill()

  pen.stroke_style = "rgba(255,225,220,0.4)"
  pen.line_width = 0.045
  pen.begin_path()
  pen.move_to(-0.45, -1.06)
  pen.quadratic_curve_to(-0.42, -1.24, -0.36, -1.36)
  pen.stroke()
}

// The golden angle scatters them evenly, as it does a sunflower's seeds.
fn freckles(pen: Pen, rubber: Rubber) {
  pen.fill_style = css(dyed(rgb(255, 196, 180), rubber), opacity: 0.2)
  for index in 1..=34 {
    spot = geometry.turned(point((F64(index) / 34).sqrt(), 0), F64(index) * 2.4)
    disc(pen, point(spot.x * 0.4, spot.y * 0.38 - 1.24), 0.009 + 0.005 * F64(index % 3))
  }
}

fn eye(pen: Pen, side: F64, face: Face, rubber: Rubber) {
  radius = 0.2
  pen.save()
  pen.translate(0.39 * side, -0.72)
  pen.fill_style = css(dyed(rgb(94, 15, 43), rubber))
  disc(pen, point(0, 0.008), radius + 0.035)

  iris = pen.create_radial_gradient(0, 0.08, 0.02, 0, 0, radius)
  iris.add_color_stop(0, "#d2fbff")
  iris.add_color_stop(0.6, "#45bdf5")
  iris.add_color_stop(1, "#154a9e")
  pen.fill_style = iris
  disc(pen, geometry.origin, radius)
  pen.clip()
  pen.fill_style = "#040a20"
  disc(pen, face.gaze * 0.06, 0.112)
  pen.fill_style = "#ffffff"
  disc(pen, face.gaze * 0.03 + point(-0.055, -0.06), 0.04)
  disc(pen, face.gaze * 0.03 + point(0.05, 0.055), 0.016)

  pen.fill_style = css(dyed(rgb(168, 36, 57), rubber))
  disc(pen, point(0, -0.7 + 0.29 * face.squint), 0.5)
  disc(pen, point(0, 0.7 - 0.21 * face.squint), 0.5)
  pen.restore()
}
