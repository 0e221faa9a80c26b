// Maps the sea to the screen.
import ./geometry { Point, point }

pub data Lens { size: Point, focus: Point, scale: F64 }

// At a zoom of 1 the squid fits the screen, with room for the words above and below it.
pub fn Lens.new(size: Point, focus: Point, zoom: F64) -> Lens {
  Lens { size, focus, scale: max(min(size.x / 3.8, size.y / 6), 1.0) * zoom }
}

fn Lens.center(self) -> Point { point(@size.x / 2, @size.y * 0.44) }

pub fn Lens.to_screen(self, at: Point) -> Point { (at - @focus) * @scale + @center() }

pub fn Lens.to_sea(self, at: Point) -> Point { (at - @center()) / @scale + @focus }
