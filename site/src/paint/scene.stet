// Paints one frame.
import browser
import math { tau }
import ../camera { Lens }
import ../cloak
import ../geometry { point, ramp }
import ../sea { Sea }
import ../shape { Shape }
import ../stranger { Stranger }
import ../toy { Flare, Toy, flare_ticks }
import ./brush { Pen, css, rgb }
import ./creatures
import ./head { Face }
import ./squid
import ./water { Lamps }

pub fn paint(pen: Pen, lens: Lens, lamps: Lamps, animal: Toy, ocean: Sea, other: Stranger) {
  pen.line_cap = :round
  pen.line_join = :round
  water.backdrop(pen, lens)
  water.specks(pen, lens, lamps, ocean.specks, animal.pose.seconds)
  water.slime(pen, lens, lamps, ocean.slime)
  creatures.paint(pen, lens, other, animal.pose.seconds)
  swimmer(pen, lens, animal)
  if other.phase == :hiding and animal.pop.snaps > 0 {
    creatures.beacon(pen, lens, other, animal.swim, animal.pose.seconds)
  }
}

fn swimmer(pen: Pen, lens: Lens, animal: Toy) {
  place = lens.to_screen(animal.swim.position)
  surface = Shape(animal.pose)
  pen.save()
  pen.translate(place.x, place.y)
  pen.scale(lens.scale, lens.scale)
  pen.rotate(animal.swim.heading)

  // The halo warms as the rubber stores energy.
  charge = F64(animal.cloak.stored()) / F64(cloak.most_stored)
  brush.glow(
    pen,
    point(0, -0.4),
    3.6,
    rgb(40, 110, 220).mix(rgb(255, 70, 190), charge),
    0.5 + 0.5 * charge,
  )

  // The water streamlines a squid that's moving fast.
  rush = ramp(2, 20, animal.swim.speed())
  pen.scale(1 - 0.3 * rush, 1 + 0.15 * rush)
  squid.paint(pen, animal.pose, surface, face(animal))
  for each_flare in animal.flares { flare(pen, each_flare, surface, animal.ticks) }
  pen.restore()
}

fn face(animal: Toy) -> Face {
  seconds = animal.pose.seconds
  blink = 1 - ramp(0, 0.12, (seconds.floor_mod(4.3) - 4).abs())
  Face {
    squint: max(blink, 0.8 * ramp(0, 0.9, animal.pose.mean_bend())),
    fin_angle: 0.3 * (seconds * 2.6).sin() + 1.1 * ramp(0, 14, animal.swim.speed()),
  }
}

// A flash is pink when an arm turns out, and blue when it snaps home.
fn flare(pen: Pen, shown: Flare, surface: Shape, now: Int) {
  age = F64(now - shown.tick) / F64(flare_ticks)
  line = surface.arms[shown.flash.arm]
  center = shape.flat(line[line.size - 1])
  color = if shown.flash.is_snap { brush.sea_glow } else { rgb(255, 150, 210) }
  fade = (1 - age) * (1 - age)
  brush.glow(pen, center, 1.1, color, fade)
  brush.glow(pen, center, 0.4, rgb(255, 255, 255), 2 * fade)
  pen.stroke_style = css(color, opacity: fade)
  pen.line_width = 0.025
  pen.begin_path()
  pen.arc(center.x, center.y, 0.1 + 0.5 * (1 - fade), 0, tau)
  pen.stroke()
}
