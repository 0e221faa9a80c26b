// Keeps the scene that's on the page. Only this file can change it.
import ./animal { Species, Animal }
import ./camera { Camera, Lens }
import ./cloak { Flash, Pushes }
import ./geometry { Point }
import ./hand { Target }
import ./pop { Pop }
import ./rubber { Rubber }
import ./saving
import ./sea { Sea }
import ./shape { Shape }
import ./toy { Toy }
import ./world { World }

pub var scene = World {
  squid: Toy(rubber: saving.book.choice),
  water: Sea(Random.below(1_000_000)),
  animal: Animal(species: saving.book.first_to_find()),
  camera: Camera(is_calm: is_calm()),
}

pub live rubber_in_use = @scene.squid.cloak.rubber

// What happened during one tick.
pub data News { flashes: List<Flash>, met: Species?, ended_glide: Pop? }

// The pointer's place is measured from the squid.
pub fn tick(pushes: Pushes, pointer_offset: Point?) -> News {
  (place, meetings) = (@scene.squid.swim.position, @scene.meetings)
  was_gliding = @scene.squid.swim.energy > 0
  flashes = @scene.tick(pushes, pointer_offset.map(offset => place + offset), is_calm())
  has_stopped = was_gliding and @scene.squid.swim.energy == 0
  News {
    flashes,
    met: if @scene.meetings > meetings { @scene.animal.species } else { none },
    ended_glide: if has_stopped { @scene.squid.pop } else { none },
  }
}

pub fn pop_now() { @scene.squid.hurry() }

// Does nothing unless the squid is at rest.
pub fn change_rubber(rubber: Rubber) { @scene.squid.change_rubber(rubber) }

pub fn stir(place: Point) { @scene.water.stir(place, 0.7, 0.5) }

pub fn lens(size: Point) -> Lens { @scene.camera.lens(size) }

// What a finger at this place in the sea would push.
pub fn target_at(place: Point) -> Target? {
  Shape(@scene.squid.pose).target_at(@scene.squid.swim.to_body(place))
}

fn is_calm() -> Bool { Window.matches_media("(prefers-reduced-motion: reduce)") }
