// The cloak's surface in three dimensions. The origin is the mouth, x points right, y points away
// from the head, and z points toward the viewer. The dome's radius is about 1.
import math { pi, tau }
import ./cloak { ArmIndex, arm_count }
import ./geometry { Point, Point3, mix, point, point3, ramp }
import ./hand { Target }
import ./pose { Bend, Pose }

pub const strips_per_arm = 6
pub const strip_count = arm_count * strips_per_arm
pub const web_rows = 11

// An arm carries on past the web for this many more steps.
const tip_rows = 3
const arm_steps = web_rows + tip_rows
const arm_length = 2.5

// A finger feels an arm's tip as a string of beads, and one that just misses an arm still pushes
// it.
const bead_radius = 0.1
const widest_miss = 0.55

// The squid is seen from a little below, so that all eight arms show.
const tilt = 0.27

// Which way an arm runs, at even steps from mouth to tip. It's in degrees, where 0 is away from
// the head and 90 is straight out.
const dome_slopes = [92.0, 82.0, 52.0, 37.0, 24.0, 12.0, 4.0, 16.0, 95.0]
const inside_out_slopes = [72.0, 92.0, 118.0, 148.0, 174.0, 194.0, 204.0, 190.0, 120.0]

pub data Shape {
  // Each of the web's lines runs from the mouth to the rim, and every sixth lies along an arm.
  web: List<List<Point3>>,
  arms: List<List<Point3>>,
  // How far the web is stretched along each line, from 0 to 1.
  strain: List<F64>,
}

pub fn Shape.new(posed: Pose) -> Shape {
  var web = List<List<Point3>>(), arms = List<List<Point3>>(), strain = List<F64>()
  for index in 0..arm_count {
    (own, next) = (posed.bend(index), posed.bend((index + 1) % arm_count))
    arms.push(line(bearing(F64(index)), own, arm_steps))
    twist = min((own.root - next.root).abs(), 1.0)
    for strip in 0..strips_per_arm {
      across = F64(strip) / F64(strips_per_arm)
      share = ramp(-0.2, 1.2, across)
      bend = Bend { root: mix(own.root, next.root, share), tip: mix(own.tip, next.tip, share) }
      slack = (across * pi).sin()

      // The rim draws in where the web is twisted, or spread wide between its two shapes.
      spread = (bend.root.clamp(0, 1) * pi).sin()
      reach = 1 - slack * (0.17 + 0.2 * max(twist, spread))
      around = bearing(F64(index) + across)
      web.push(
        line(
          around,
          if strip == 0 { own } else { bend },
          web_rows,
          reach: reach,
          sag: 0.085 * slack,
        )
      )
      strain.push(twist * slack)
    }
  }

  Shape { web, arms, strain }
}

// The arms go clockwise as seen from above the head, starting just to the right of the far side.
pub fn bearing(arm_position: F64) -> F64 { (arm_position + 0.5) * tau / F64(arm_count) }

fn line(around: F64, bend: Bend, steps: Int, reach: F64 = 1, sag: F64 = 0) -> List<Point3> {
  (right, near) = (around.sin() * (1 - sag), -around.cos() * (1 - sag))
  stride = reach / F64(arm_steps)
  var points: List<Point3> = [point3(0, 0, 0)], radius = 0.0, drop = 0.0
  for step in 0..steps {
    along = (F64(step) + 0.5) * stride
    angle = slope(along, mix(bend.root, bend.tip, along))
    radius += angle.sin() * stride * arm_length
    drop += angle.cos() * stride * arm_length
    points.push(point3(radius * right, drop, radius * near))
  }

  points
}

fn slope(along: F64, bend: F64) -> F64 {
  place = along * F64(dome_slopes.size - 1)
  index = place.floor().to_int_clamped(0, dome_slopes.size - 2)
  share = place - F64(index)
  dome = mix(dome_slopes[index], dome_slopes[index + 1], share)
  inside_out = mix(inside_out_slopes[index], inside_out_slopes[index + 1], share)
  mix(dome, inside_out, bend).to_radians()
}

const tilt_cos = tilt.cos()
const tilt_sin = tilt.sin()

// Tilts a point or a direction, so that x and y lie in the picture and z comes out of it.
pub fn tilted(at: Point3) -> Point3 {
  point3(at.x, at.y * tilt_cos - at.z * tilt_sin, at.y * tilt_sin + at.z * tilt_cos)
}

pub fn flat(at: Point3) -> Point { tilted(at).xy() }

// The direction in which the smooth side of the web faces.
pub fn Shape.normal(self, strip: Int, row: Int) -> Point3 {
  // The lines all meet at the mouth, so that row borrows from the next.
  ring = max(row, 1)
  along = @web[strip][min(ring + 1, web_rows)] - @web[strip][ring - 1]
  (before, after) = ((strip + strip_count - 1) % strip_count, (strip + 1) % strip_count)
  along.cross(@web[after][ring] - @web[before][ring]).normalize_or_zero()
}

// The cloak squeezes the head taller as it turns inside out.
pub fn head_stretch(posed: Pose) -> F64 { 0.92 + 0.2 * ramp(0, 0.7, posed.mean_bend()) }

// The head's width and height, as shares of those that it's drawn with. It narrows as it stretches.
pub fn head_scale(posed: Pose) -> Point {
  stretch = head_stretch(posed)
  point(0.95 / stretch, stretch)
}

// The head and its fins stay within these corners, and their mirror images.
const head_corners = [point(0.8, -1.85), point(1.08, -1.55), point(1.08, -1), point(0.64, -0.4)]

// Points in the picture, such that a string drawn tight around them holds the whole squid.
pub fn Shape.outline(self, posed: Pose) -> List<Point> {
  scale = head_scale(posed)
  var points = List<Point>()
  for side in [-1.0, 1.0] {
    points.extend(head_corners.map(at => at.times(point(side * scale.x, scale.y))))
  }

  for thread in @web { points.extend(thread.map(flat)) }
  for thread in @arms { points.extend(thread.map(flat)) }
  points
}

// What a finger at this place in the picture would push, if it's on the squid or close to it.
pub fn Shape.target_at(self, finger: Point) -> Target? {
  is_on_head = (finger - point(0, -0.85)).over(point(0.75, 0.95)).length() < 1
  match @layers_at(finger).max_by(layer => layer.depth) {
    some(front) if front.depth > 0 or not is_on_head => :arm(front.arm)
    _ if is_on_head => :head
    else => :arm(try @arm_near(finger))
  }
}

type Layer { arm: ArmIndex, depth: F64 }

// Every part of the cloak that's under a finger. The web belongs to the nearer of its two arms.
fn Shape.layers_at(self, finger: Point) -> List<Layer> {
  var layers = List<Layer>()
  for strip, own in @web {
    next = @web[(strip + 1) % strip_count]
    arm = (strip + strips_per_arm / 2) / strips_per_arm % arm_count
    for row in 0..web_rows {
      (a, b, c, d) = (own[row], own[row + 1], next[row + 1], next[row])

      // It takes three triangles to cover a patch that's seen twisted.
      if is_inside(finger, a, b, c) or is_inside(finger, a, c, d) or is_inside(finger, a, b, d) {
        layers.push(Layer { arm, depth: (a.z + c.z) / 2 })
      }
    }
  }

  for arm in 0..arm_count {
    for at in @arms[arm][web_rows..] {
      if (flat(at) - finger).length() < bead_radius { layers.push(Layer { arm, depth: at.z }) }
    }
  }

  layers
}

fn is_inside(finger: Point, a: Point3, b: Point3, c: Point3) -> Bool {
  (to_a, to_b, to_c) = (flat(a) - finger, flat(b) - finger, flat(c) - finger)
  turns = [to_a.cross(to_b), to_b.cross(to_c), to_c.cross(to_a)]
  turns.any(turn => turn > 0) != turns.any(turn => turn < 0)
}

fn Shape.arm_near(self, finger: Point) -> ArmIndex? {
  var nearest: ArmIndex? = none, least = widest_miss
  for index in 0..arm_count {
    for at in @arms[index] {
      distance = (flat(at) - finger).length() - 0.06 * at.z
      if distance < least { (nearest, least) = (index, distance) }
    }
  }

  nearest
}
