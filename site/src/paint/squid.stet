// Paints the whole squid in its own frame, from the farthest piece to the nearest.
import browser
import ../geometry { Point3, mix, point3, ramp }
import ../pose { Pose }
import ../rubber { Rubber }
import ../shape { Shape, flat, strip_count, strips_per_arm, web_rows }
import ./brush { Color, Pen, css, dyed, rgb }
import ./head { Face }
import ./skin

type Piece =
  | patch(strip: Int, row: Int)
  | limb(arm: Int, row: Int)
  | spines(arm: Int, row: Int)
  | tip(arm: Int)
  | head

pub fn paint(pen: Pen, posed: Pose, surface: Shape, face: Face, rubber: Rubber) {
  web = skin.light_web(surface, rubber)
  for (_, piece) in pieces(surface) {
    match piece {
      :patch(strip, row) => {
        next = (strip + 1) % strip_count
        skin.patch(pen, web[strip][row], web[strip][row + 1], web[next][row + 1], web[next][row])
        if row + 1 == web_rows { hem(pen, web[strip][web_rows], web[next][web_rows], rubber) }
      }
      :limb(arm, row) => limb(pen, surface, arm, row, rubber)
      :spines(arm, row) => spines(pen, surface, arm, row, posed)
      :tip(arm) => tip(pen, surface.arms[arm], rubber)
      :head => {
        scale = shape.head_scale(posed)
        pen.save()
        pen.scale(scale.x, scale.y)
        head.paint(pen, face, rubber)
        pen.restore()
      }
    }
  }

  near_lift = [2, 3, 4, 5].sum(arm => max(posed.bend(arm).root, 0.0))
  head.collar(pen, 1 - ramp(0, 0.3, near_lift), rubber)
}

// Whatever lies on the web counts as a little nearer than it is, so that no patch covers it.
fn pieces(surface: Shape) -> List<(F64, Piece)> {
  var found: List<(F64, Piece)> = [(0.0, :head)]
  for strip, line in surface.web {
    next = surface.web[(strip + 1) % strip_count]
    for row in 0..web_rows {
      found.push(((line[row].z + next[row + 1].z) / 2, :patch(strip, row)))
    }
  }

  for arm, line in surface.arms {
    found.push((line[web_rows].z + 0.15, :tip(arm)))
    for row in 1..=web_rows {
      depth = max(line[row - 1].z, line[row].z)
      found.push((depth + 0.1, :limb(arm, row)))
      if 3 <= row < web_rows { found.push((depth + 0.26, :spines(arm, row))) }
    }
  }

  found.sorted_by(((depth, _)) => depth)
}

fn hem(pen: Pen, from: skin.Vertex, to: skin.Vertex, rubber: Rubber) {
  pen.stroke_style = css(flesh(1, from.depth, rubber))
  brush.segment(pen, from.at, to.at, 0.03)
}

fn arm_normal(surface: Shape, arm: Int, row: Int) -> Point3 {
  surface.normal(arm * strips_per_arm, row)
}

// One step of an arm. It shows only on the spiny side of the web.
fn limb(pen: Pen, surface: Shape, arm: Int, row: Int, rubber: Rubber) {
  line = surface.arms[arm]
  facing = shape.tilted(arm_normal(surface, arm, row)).z
  if facing < -0.3 and row > 1 {
    pen.stroke_style = css(flesh(F64(row) / F64(web_rows), line[row].z, rubber))
    brush.segment(pen, flat(line[row - 1]), flat(line[row]), 0.085)
  }
}

fn flesh(along: F64, depth: F64, rubber: Rubber) -> Color {
  rgb(84, 28, 98).mix(dyed(rgb(240, 104, 122), rubber), along * mix(0.4, 1, ramp(-1.2, 1, depth)))
}

// The end of an arm tapers beyond the web, and carries a lamp.
fn tip(pen: Pen, line: [Point3], rubber: Rubber) {
  (root, knee, end) = (flat(line[web_rows]), flat(line[line.size - 2]), flat(line[line.size - 1]))
  side = (knee - root).normalize_or_zero().perpendicular() * 0.042
  pen.fill_style = css(flesh(1, line[web_rows].z, rubber))
  brush.disc(pen, root, 0.042)
  brush.taper(pen, root, knee, end, side)
  brush.glow(pen, end, 0.28, brush.sea_glow, 0.85)
  pen.fill_style = "#e4fcff"
  brush.disc(pen, end, 0.032)
}

// A pair of soft spines, which stand up as the arm turns out.
fn spines(pen: Pen, surface: Shape, arm: Int, row: Int, posed: Pose) {
  inward = arm_normal(surface, arm, row) * -1.0
  bend = posed.bend(arm).root.clamp(0, 1)
  if shape.tilted(inward).z < mix(0.35, -0.5, bend) { return }
  root = surface.arms[arm][row]
  around = shape.bearing(F64(arm))
  sideways = point3(around.cos(), 0, around.sin())
  length = mix(0.12, 0.2, bend) * (0.3 + 0.7 * (F64(row) * 0.22).sin())
  ripple = point3(0, 0.2 * (posed.seconds * 3 - F64(row) * 0.7 + F64(arm)).sin() - 0.3 * bend, 0)
  pen.fill_style =
    css(rgb(128, 70, 150).mix(rgb(255, 204, 210), ramp(-1.5, 0.8, root.z + bend * 0.4)))
  for side in [-1.0, 1.0] {
    base = root + sideways * (0.035 * side)
    spine(pen, base, base + (inward + sideways * (0.65 * side) + ripple) * length, length * 0.17)
  }
}

fn spine(pen: Pen, base: Point3, tip: Point3, radius: F64) {
  (from, to) = (flat(base), flat(tip))
  angle = (to.y - from.y).atan2(to.x - from.x)
  pen.begin_path()
  pen.arc(from.x, from.y, radius, angle + 1.4, angle - 1.4)
  pen.arc(to.x, to.y, radius * 0.5, angle - 1.4, angle + 1.4)
  pen.fill()
}
