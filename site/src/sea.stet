// The specks that hang in the water, which light up when something disturbs them.
import math { tau }
import random { Rng }
import ./arm { tick_seconds }
import ./camera { Lens }
import ./geometry { Point, mix, point, ramp }
import ./swim { Swim }

// The specks fill a patch that's centered on the squid. One that falls off an edge comes back at
// the other, so the sea has no end.
const patch_size = point(32, 24)
const speck_count = 1900

const wake_radius = 3.6
const widest_glow = point(0.5, 0.5)

pub data Speck {
  position: Point,
  velocity: Point = geometry.origin,
  glow: F64 = 0,
  // A number from 0 to 1 that sets the speck's size, color and twinkle.
  grain: F64,
}

fn Speck.drift(edit self, fade: F64) {
  @position += (@velocity + point(0.1 * (@grain - 0.5), 0.05)) * tick_seconds
  @velocity *= 0.975
  @glow = max(@glow - fade * mix(1.5, 0.7, @grain), 0.0)
}

pub type Sea {
  pub readonly specks: List<Speck>,
  // A vampire squid sheds glowing slime in place of ink. Unlike a speck, it's gone once it fades.
  pub readonly slime: List<Speck> = [],
  rng: Rng,
}

pub fn Sea.new(seed: Int) -> Sea {
  var rng = random.new(seed)
  specks = List.filled_by(speck_count, _ => Speck {
    position: point(rng.float() - 0.5, rng.float() - 0.5).times(patch_size),
    grain: rng.float(),
  })

  Sea { specks, rng }
}

pub fn Sea.tick(edit self, body: Swim) {
  for edit speck in @specks {
    speck.drift(0.0022)
    wrap_around(edit speck, body.position)
  }

  for edit drop in @slime { drop.drift(0.005) }
  @slime.retain(drop => drop.glow > 0)
  if body.energy == 0 { return }
  vigor = ramp(-6, 16, body.speed())
  @stir(body.position, wake_radius * mix(0.6, 1, vigor), vigor)
  if @rng.chance(vigor) { @shed(body) }
}

fn wrap_around(edit speck: Speck, center: Point) {
  (x, y) = (speck.position.x - center.x, speck.position.y - center.y)
  if x.abs() <= patch_size.x / 2 and y.abs() <= patch_size.y / 2 { return }
  speck.position -= point(x, y).over(patch_size).map(share => share.round()).times(patch_size)
  speck.glow = 0
}

// The specks that may show in a window. One that sees past the patch gets copies of it, which are
// unlit so that there's only one wake.
pub fn Sea.specks_in(self, lens: Lens) -> List<Speck> {
  (from, to) = (lens.to_sea(geometry.origin) - widest_glow, lens.to_sea(lens.size) + widest_glow)
  var found = List<Speck>()
  for speck in @specks {
    first = (from - speck.position).over(patch_size).map(share => share.ceil())
    last = (to - speck.position).over(patch_size).map(share => share.floor())
    for across in first.x.to_int_clamped()..=last.x.to_int_clamped() {
      for down in first.y.to_int_clamped()..=last.y.to_int_clamped() {
        position = speck.position + point(F64(across), F64(down)).times(patch_size)
        found.push(Speck {
          ..speck,
          position,
          glow: if across == 0 and down == 0 { speck.glow } else { 0.0 },
        })
      }
    }
  }

  found
}

// Lights the specks near a place, and pushes them away from it.
pub fn Sea.stir(edit self, center: Point, radius: F64, vigor: F64) {
  for edit speck in @specks {
    offset = speck.position - center
    if offset.length_squared() >= radius * radius { continue }
    nearness = 1 - offset.length() / radius
    speck.glow = min(speck.glow + 0.5 * nearness * vigor, 1.0)
    speck.velocity += offset.normalize_or_zero() * (0.11 * nearness * vigor)
  }
}

fn Sea.shed(edit self, body: Swim) {
  for _ in 0..2 {
    spray = geometry.turned(point(@rng.float(), 0), @rng.float() * tau)
    @slime.push(Speck {
      position: body.position - body.direction() * 1.3 + spray * 0.7,
      velocity: spray * 2.2 - body.direction() * 2.0,
      glow: 1,
      grain: @rng.float() * 0.6,
    })
  }
}
