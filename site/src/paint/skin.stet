// Lights the web, and paints it one small patch at a time.
import browser
import ../geometry { Point, Point3, point3, ramp }
import ../rubber { Rubber }
import ../shape { Shape, strip_count, web_rows }
import ./brush { Color, Pen, css, dyed, rgb }

const lamp = point3(-0.45, -0.6, 0.66).normalize_or_zero()
const shine_direction = (lamp + point3(0, 0, 1)).normalize_or_zero()

const overlap = 0.013

pub data Vertex { at: Point, depth: F64, outside: Color, inside: Color }

pub fn light_web(surface: Shape, rubber: Rubber) -> List<List<Vertex>> {
  List.filled_by(
    strip_count,
    strip => List.filled_by(web_rows + 1, row => light(surface, strip, row, rubber)),
  )
}

fn light(surface: Shape, strip: Int, row: Int, rubber: Rubber) -> Vertex {
  normal = shape.tilted(surface.normal(strip, row))
  along = F64(row) / F64(web_rows)

  // Rubber turns pale where it's stretched.
  pallor = dyed(rgb(150, 85, 70), rubber) * (surface.strain[strip] * along)
  Vertex {
    at: shape.flat(surface.web[strip][row]),
    depth: surface.web[strip][row].z,
    outside: outside_color(normal, along, rubber) + pallor,
    inside: inside_color(normal * -1.0, along) + pallor,
  }
}

pub fn outside_color(normal: Point3, along: F64, rubber: Rubber) -> Color {
  lit = ramp(-0.5, 1.05, normal.dot(lamp))
  shine = max(normal.dot(shine_direction), 0.0).powi(18)
  dyed(rgb(48, 6, 32).mix(rgb(214, 50, 66), lit * (1 - 0.2 * along)), rubber)
    + rgb(45, 62, 58) * shine
    + rim(normal)
}

fn inside_color(normal: Point3, along: F64) -> Color {
  lit = ramp(-0.9, 1, normal.dot(lamp))
  shine = max(normal.dot(shine_direction), 0.0).powi(12)
  rgb(20, 9, 42).mix(rgb(88, 36, 122), lit * (0.45 + 0.55 * along))
    + rgb(30, 26, 46) * shine
    + rim(normal) * along
}

// The sea's own glow catches whatever is seen edge on.
fn rim(normal: Point3) -> Color { rgb(8, 42, 72) * (1 - normal.z.abs()).powi(2) }

// The corners go down one line of the web and back up the next.
pub fn patch(pen: Pen, a: Vertex, b: Vertex, c: Vertex, d: Vertex) {
  down = (b.at + c.at - a.at - d.at) / 2.0
  across = (c.at + d.at - a.at - b.at) / 2.0
  colors = if down.cross(across) > 0 {
    [a.outside, b.outside, c.outside, d.outside]
  } else {
    [a.inside, b.inside, c.inside, d.inside]
  }

  shade(pen, (a.at + b.at + c.at + d.at) / 4.0, down, across, colors)

  // Patches overlap a little, or the sea would show through the seams.
  (longer, wider) = (down.normalize_or_zero() * overlap, across.normalize_or_zero() * overlap)
  pen.begin_path()
  corner(pen, a.at - longer - wider)
  corner(pen, b.at + longer - wider)
  corner(pen, c.at + longer + wider)
  corner(pen, d.at - longer + wider)
  pen.fill()
}

fn corner(pen: Pen, at: Point) { pen.line_to(at.x, at.y) }

// A canvas can't blend four corners' colors, so this runs a gradient along the direction in which
// the patch brightens fastest.
fn shade(pen: Pen, center: Point, down: Point, across: Point, colors: [Color; 4]) {
  [a, b, c, d] = colors
  mean = (a + b + c + d) / 4.0
  (change_down, change_across) = ((b + c - a - d) / 2.0, (c + d - a - b) / 2.0)
  uphill = (across * brightness(change_down) - down * brightness(change_across)).perpendicular()
  area = down.cross(across)

  // A gradient is slow to paint, and would be wasted on a sliver or on an even color.
  if area.abs() < 0.002 or change_down.length() + change_across.length() < 5 {
    pen.fill_style = css(mean)
    return
  }

  direction = uphill.normalize_or_zero()
  reach = direction * ((direction.dot(down).abs() + direction.dot(across).abs()) / 2)
  change = (change_down * reach.cross(across) + change_across * down.cross(reach)) / area
  (from, to) = (center - reach, center + reach)
  blend = pen.create_linear_gradient(from.x, from.y, to.x, to.y)
  blend.add_color_stop(0, css(mean - change))
  blend.add_color_stop(1, css(mean + change))
  pen.fill_style = blend
}

fn brightness(color: Color) -> F64 { color.x + color.y + color.z }
