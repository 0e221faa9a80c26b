// Paints one frame.
import browser
import ../camera { Lens }
import ../geometry { Point, point, ramp }
import ../shape { Shape }
import ../toy { Flare, Toy, flare_ticks }
import ../world { World }
import ./animals
import ./arrow
import ./brush { Pen, css, rgb }
import ./head { Face }
import ./squid as squid_picture
import ./water { Lamps }

const white = rgb(255, 255, 255)

pub fn paint(pen: Pen, lens: Lens, lamps: Lamps, shown: World) {
  // Each flare in the list is painted once, in its turn.
  claim flare.calls.size == shown.squid.flares.size
  claim before flare(_, painted, _, now) {
    shown.squid.flares.get(flare.calls.size) == painted and now == shown.squid.ticks
  }

  seconds = shown.squid.pose.seconds
  pen.line_cap = :round
  pen.line_join = :round
  water.backdrop(pen, lens)
  water.specks(pen, lens, lamps, shown.water.specks_in(lens), seconds)
  water.slime(pen, lens, lamps, shown.water.slime)
  water.gloom(pen, lens)
  animals.paint(pen, lens, shown.animal, seconds)
  swimmer(pen, lens, shown.squid, shown.gaze)
  if shown.animal.phase == :hiding and shown.squid.pop.snaps > 0 {
    arrow.paint(pen, lens, shown.animal, shown.squid)
  }
}

fn swimmer(pen: Pen, lens: Lens, squid: Toy, gaze: Point) {
  place = lens.to_screen(squid.swim.position)
  surface = Shape(squid.pose)
  pen.save()
  pen.translate(place.x, place.y)
  pen.scale(lens.scale, lens.scale)
  pen.rotate(squid.swim.heading)
  halo(pen, F64(squid.cloak.stored()) / F64(squid.cloak.most_stored()))
  streamlining = squid.swim.streamlining()
  pen.scale(streamlining.x, streamlining.y)
  squid_picture.paint(pen, squid.pose, surface, face(squid, gaze), squid.cloak.rubber)
  for each_flare in squid.flares { flare(pen, each_flare, surface, squid.ticks) }
  if squid.flash_count == 0 and not squid.is_held() { invitation(pen, squid.pose.seconds) }
  pen.restore()
}

// The halo warms as the rubber stores energy.
fn halo(pen: Pen, charge: F64) {
  color = rgb(40, 110, 220).mix(rgb(255, 70, 190), charge)
  brush.glow(pen, point(0, -0.4), 3.2, color, 0.5 + 0.5 * charge)
}

// It screws up its eyes while it's pushed, and opens them to watch the cloak creep back.
fn face(squid: Toy, gaze: Point) -> Face {
  seconds = squid.pose.seconds
  blink = 1 - ramp(0, 0.12, (seconds.floor_mod(4.3) - 4).abs())
  wince = if squid.is_held() { 0.5 * ramp(0, 0.2, squid.pose.mean_bend()) } else { 0.0 }
  fin_angle = 0.3 * (seconds * 2.6).sin() + 1.1 * ramp(0, 14, squid.swim.speed())
  Face { gaze, squint: max(blink, wince), fin_angle }
}

// A flash is pink when an arm turns out, and blue when it snaps home.
fn flare(pen: Pen, shown: Flare, surface: Shape, now: Int) {
  claim brush.ring.calls.size == 1

  fade = (1 - F64(now - shown.lit_at) / F64(flare_ticks)).powi(2)
  line = surface.arms[shown.flash.arm]
  center = shape.flat(line[line.size - 1])
  color = if shown.flash.is_snap { brush.sea_glow } else { rgb(255, 150, 210) }
  brush.glow(pen, center, 1.1, color, fade)
  brush.glow(pen, center, 0.4, white, 2 * fade)
  pen.stroke_style = css(color, opacity: fade)
  brush.ring(pen, center, 0.1 + 0.5 * (1 - fade), 0.025)
}

// Until the first flip, a ghostly fingertip shows what to do.
fn invitation(pen: Pen, seconds: F64) {
  phase = (seconds / 2.6).floor_mod(1)
  opacity = ramp(0, 0.15, phase) * (1 - ramp(0.7, 0.9, phase))
  at = geometry.turned(point(0.85, 0.95), -1.05 * ramp(0.25, 0.75, phase))
  pen.fill_style = css(white, opacity: 0.3 * opacity)
  brush.disc(pen, at, 0.17)
  pen.stroke_style = css(white, opacity: 0.85 * opacity)
  brush.ring(pen, at, 0.17, 0.018)
}
