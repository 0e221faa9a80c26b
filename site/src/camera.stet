// Maps the sea to the screen.
import ./animal { greeting_offset }
import ./geometry { Point, mix, point, ramp }
import ./rubber { Rubber }
import ./swim { Swim }

const widest_zoom = 0.5
pub const calm_zoom = 0.6

// Tough leaps before the camera can draw back, and Quick's glide is too slow to draw it back far.
fn closest_zoom(rubber: Rubber) -> F64 {
  if rubber == :classic { 1 } else { 0.93 }
}

pub data Lens { size: Point, focus: Point, scale: F64 }

// At a zoom of 1 the squid fits the screen, with room for the words above and below it.
pub fn Lens.new(size: Point, focus: Point, zoom: F64) -> Lens {
  Lens { size, focus, scale: max(min(size.x / 4.2, size.y / 6), 1.0) * zoom }
}

fn Lens.center(self) -> Point { point(@size.x / 2, @size.y * 0.44) }

pub fn Lens.to_screen(self, at: Point) -> Point { (at - @focus) * @scale + @center() }

pub fn Lens.to_sea(self, at: Point) -> Point { (at - @center()) / @scale + @focus }

// Whether any of a disc on the screen is within its edges.
pub fn Lens.shows(self, at: Point, radius: F64) -> Bool {
  -radius < at.x < @size.x + radius and -radius < at.y < @size.y + radius
}

// The camera trails the squid, and draws back as it speeds up, so that a pop looks like a leap.
pub type Camera { focus: Point = geometry.origin, pub readonly zoom: F64 }

pub fn Camera.new(is_calm: Bool = false) -> Camera {
  Camera { zoom: if is_calm { calm_zoom } else { 1 } }
}

pub fn Camera.lens(self, size: Point) -> Lens { Lens(size, @focus, @zoom) }

// A squid that's inside out is all head, so the camera looks farther forward as `bend` rises to 1.
// As `animal_presence` rises to 1, it makes room for the animal. A calm camera keeps one zoom.
pub fn Camera.follow(
  edit self,
  body: Swim,
  rubber: Rubber = :classic,
  bend: F64 = 0,
  animal_presence: F64 = 0,
  is_calm: Bool = false,
) {
  middle = body.position + greeting_offset * (0.45 * animal_presence)
  @focus = @focus.mix(middle + body.direction() * (0.6 * bend), 0.075)
  zoom = mix(closest_zoom(rubber), widest_zoom, max(ramp(3, 14, body.speed()), animal_presence))
  @zoom = if is_calm {
    calm_zoom
  } else {
    mix(@zoom, zoom, if zoom < @zoom { 0.045 } else { 0.016 })
  }

  lead = (middle - @focus).dot(body.direction())
  @focus += body.direction() * max(lead - longest_lead(body, @zoom), 0.0)
}

// The squid may get only as far ahead of the camera as drawing back has made room for. Speed
// lengthens its head, which takes some of that room.
fn longest_lead(body: Swim, zoom: F64) -> F64 { 1.7 / zoom - 1.4 - 3 * (body.streamlining().y - 1) }
