// Paints the animals, which are drawn in specks like constellations.
import browser
import ../animal { Species, Animal }
import ../camera { Lens }
import ../geometry { Point, point }
import ./brush { Color, Pen, css, rgb, stroke }

// These are SVG paths, in a box that's 130 wide and 80 high.
pub table outline(species: Species) -> Str {
  :jelly  => """
    M38 34 C38 -4 92 -4 92 34 Q85 41 78 36 Q72 43 65 37 Q58 43 52 36 Q45 41 38 34
    M52 25 C52 10 78 10 78 25 Q65 30 52 25 M41 38 C30 50 42 58 26 70 M52 39 C44 52 56 62 45 77
    M65 40 C58 54 72 64 64 80 M78 39 C86 52 74 62 85 77 M89 38 C100 50 92 66 108 66 S118 52 126 58
    """
  :angler => """
    M30 28 C44 6 84 10 102 36 L124 22 Q118 42 124 62 L102 48 C86 80 36 82 22 52 L58 47 Z
    M31 30 L34 40 L39 35 L42 44 L47 40 M24 51 L26 41 L32 50 L36 44 L41 49
    M52 15 C46 -4 14 -2 10 18 M74 46 Q90 42 88 58 Q78 56 74 46 M80 18 Q94 10 96 28
    """
  :dumbo  => """
    M44 42 C34 -4 96 -4 86 42 Q90 58 106 62 Q96 72 87 65 Q82 80 72 69 Q65 82 58 69 Q48 80 43 65
    Q34 72 24 62 Q40 58 44 42 M46 19 C26 -2 14 24 43 28 M84 19 C104 -2 116 24 87 28
    M53 50 L46 62 M61 52 L58 66 M69 52 L72 66 M77 50 L84 62
    """
  :gulper => """
    M4 16 C30 2 58 12 76 24 S106 24 116 36 S108 62 100 66 S108 78 124 72
    M4 16 Q30 18 50 32 Q26 42 4 38 C10 76 52 72 64 42 C74 30 106 34 118 43
    M14 48 Q34 56 52 40 M22 57 Q40 62 55 47
    """
  :whale  => """
    M6 22 C6 12 40 14 62 17 Q72 12 76 20 C92 26 102 34 110 24 Q100 16 102 6 Q112 8 115 16
    Q122 12 130 17 Q126 26 117 28 C110 56 76 64 44 56 L14 57 Q12 53 40 49 L10 48 C2 46 4 32 6 22
    M56 52 Q60 70 72 68 Q72 58 66 52
    """
}

pub table lights(species: Species) -> List<Point> {
  :jelly  => [point(45, 30), point(55, 32), point(65, 19), point(75, 32), point(85, 30)]
  :angler => [point(10, 21), point(52, 28)]
  :dumbo  => [point(54, 37), point(76, 37)]
  :gulper => [point(13, 14), point(124, 72)]
  :whale  => [point(48, 42)]
}

pub table tint(species: Species) -> Color {
  :jelly  => rgb(150, 170, 255)
  :angler => rgb(255, 214, 130)
  :dumbo  => rgb(255, 160, 210)
  :gulper => rgb(110, 255, 200)
  :whale  => rgb(120, 220, 255)
}

pub fn paint(pen: Pen, lens: Lens, animal: Animal, seconds: F64) {
  at = lens.to_screen(animal.position)
  if not lens.shows(at, 4 * lens.scale) { return }
  pen.save()
  pen.translate(at.x, at.y)
  pen.rotate(0.06 * (seconds * 1.1).sin())
  pen.scale(lens.scale * 0.052, lens.scale * (0.052 + 0.002 * (seconds * 2).sin()))
  pen.translate(-65, -40)
  pen.global_alpha =
    geometry.mix(if animal.phase == :hiding { 0.15 } else { 0.0 }, 1, animal.presence())
  constellation(pen, animal.species, seconds)
  pen.restore()
}

fn constellation(pen: Pen, species: Species, seconds: F64) {
  path = Path2D(outline(species))
  stroke(pen, path, 3.4, css(tint(species), opacity: 0.1))
  stroke(pen, path, 0.4, css(tint(species), opacity: 0.7))

  // A dash with no length and round ends is a dot.
  pen.set_line_dash([0.0, 3.6])
  pen.line_dash_offset = -3 * seconds
  stroke(pen, path, 2.2, css(tint(species), opacity: 0.4))
  stroke(pen, path, 0.9, "#ffffff")
  for light in lights(species) {
    brush.glow(pen, light, 11, tint(species), 1.3)
    pen.fill_style = "#ffffff"
    brush.disc(pen, light, 1.3)
  }
}
