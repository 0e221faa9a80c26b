// Small pieces of math that the moving parts share.
import vectors

pub type Point = vectors.Vec2<F64>
pub type Point3 = vectors.Vec3<F64>

pub const origin = point(0, 0)

pub fn point(x: F64, y: F64) -> Point { vectors.vec2(x, y) }

pub fn point3(x: F64, y: F64, z: F64) -> Point3 { vectors.vec3(x, y, z) }

// As on a canvas, y points down, so a positive angle turns clockwise.
pub fn turned(at: Point, angle: F64) -> Point { at.rotate(point(angle.cos(), angle.sin())) }

pub fn mix(from: F64, to: F64, share: F64) -> F64 { from + (to - from) * share }

// Rises smoothly from 0 to 1 as `value` goes from `low` to `high`.
pub fn ramp(low: F64, high: F64, value: F64) -> F64 {
  share = ((value - low) / (high - low)).clamp(0, 1)
  share * share * (3 - 2 * share)
}
