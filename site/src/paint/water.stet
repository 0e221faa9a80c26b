// Paints the water, and the specks in it.
import browser
import ../camera { Lens }
import ../geometry { Point, mix, point }
import ../sea { Speck }
import ./brush { Color, Pen, css, rgb }

const lamp_pixels = 64.0

// Small pictures of a point of light, since stamping one is much quicker than a new gradient.
pub type Lamps { stamps: List<OffscreenCanvas> }

pub fn Lamps.new() -> Lamps {
  colors = [
    brush.sea_glow,
    rgb(70, 255, 200),
    rgb(90, 150, 255),
    brush.sea_glow,
    rgb(190, 130, 255),
  ]
  Lamps { stamps: colors.map(color => stamp(color)) }
}

fn stamp(color: Color) -> OffscreenCanvas {
  picture = OffscreenCanvas(lamp_pixels, lamp_pixels)
  pen = picture.get_context("2d") else return picture
  paint_lamp(pen, color)

  // A restart of the browser's graphics wipes every canvas, and gives each back in its own time.
  picture.on_contextrestored(_ => paint_lamp(pen, color))
  picture
}

fn paint_lamp(pen: OffscreenCanvasRenderingContext2D, color: Color) {
  middle = lamp_pixels / 2
  light = pen.create_radial_gradient(middle, middle, 0, middle, middle, middle)
  light.add_color_stop(0.05, "#ffffff")
  light.add_color_stop(0.15, css(color, opacity: 0.85))
  light.add_color_stop(0.34, css(color, opacity: 0.2))
  light.add_color_stop(1, css(color, opacity: 0))
  pen.fill_style = light
  pen.fill_rect(0, 0, lamp_pixels, lamp_pixels)
}

// The place and the radius are in pixels. The tint picks one of the colors.
pub fn Lamps.shine(self, pen: Pen, at: Point, radius: F64, strength: F64, tint: Int) {
  pen.global_alpha = strength.clamp(0, 1)
  pen.draw_image(@stamps[tint % @stamps.size], at.x - radius, at.y - radius, 2 * radius, 2 * radius)
}

pub fn backdrop(pen: Pen, lens: Lens) {
  // Plain bands are quicker to paint than a gradient that fills the window, and look the same.
  bands = 48
  height = (lens.size.y / F64(bands)).ceil()
  for band in 0..bands {
    pen.fill_style = css(rgb(7, 33, 62).mix(rgb(3, 6, 20), F64(band) / F64(bands)))
    pen.fill_rect(0, F64(band) * height, lens.size.x, height + 2)
  }

  snow(pen, lens)
}

// Dims the specks along the bottom, so that the words there can be read.
pub fn gloom(pen: Pen, lens: Lens) {
  height = 220.0
  dark = pen.create_linear_gradient(0, lens.size.y - height, 0, lens.size.y - 50)
  dark.add_color_stop(0, "#03061200")
  dark.add_color_stop(1, "#030612c0")
  pen.fill_style = dark
  pen.fill_rect(0, lens.size.y - height, lens.size.x, height)
}

// Distant flakes slide by more slowly than the specks, which gives the water its depth.
fn snow(pen: Pen, lens: Lens) {
  pen.fill_style = "rgba(140,190,235,0.3)"
  for index in 1..=140 {
    nearness = mix(0.3, 1, scatter(index, 3.7))
    start = point(scatter(index, 12.9), scatter(index, 78.2)).times(lens.size)
    at = start - lens.focus * (24 * nearness)
    pen.fill_rect(
      at.x.floor_mod(lens.size.x),
      at.y.floor_mod(lens.size.y),
      2 * nearness,
      2 * nearness,
    )
  }
}

// A number from 0 to 1 that looks random, and is the same in every frame.
fn scatter(index: Int, salt: F64) -> F64 { ((F64(index) * salt).sin() * 43758.5).floor_mod(1) }

pub fn specks(pen: Pen, lens: Lens, lamps: Lamps, all: [Speck], seconds: F64) {
  pen.save()
  pen.global_composite_operation = :lighter
  for speck in all {
    at = lens.to_screen(speck.position)
    radius = lens.scale * mix(0.05, 0.14, speck.grain * speck.grain) * (1 + 2.2 * speck.glow)
    twinkle = 0.42 + 0.25 * (seconds * (0.6 + speck.grain) + speck.grain * 400).sin()
    lamps.shine(pen, at, radius, twinkle + speck.glow, (speck.grain * 1000).to_int_clamped())
  }

  pen.restore()
}

pub fn slime(pen: Pen, lens: Lens, lamps: Lamps, drops: [Speck]) {
  pen.save()
  pen.global_composite_operation = :lighter
  for drop in drops {
    lamps.shine(
      pen,
      lens.to_screen(drop.position),
      lens.scale * (0.08 + 0.3 * drop.grain),
      drop.glow,
      0,
    )
  }

  pen.restore()
}
