// One animal is always hiding in the dark, to give the squid somewhere to go.
import json { Json }
import ./geometry { Point, point, ramp }
import ./swim { Swim }

pub table Species | title: Str           | fact: Str {
  jelly           | "An alarm jelly"     | "It flashes when attacked, perhaps to summon something bigger."
  angler          | "An anglerfish"      | "Her lamp is lit by bacteria."
  dumbo           | "A dumbo octopus"    | "It swims by flapping fins that look like ears."
  gulper          | "A gulper eel"       | "It's mostly mouth, with a light on its tail."
  whale           | "A sperm whale calf" | "Luckily, it still prefers milk to squid."
}

pub Species is Json

const meeting_distance = 4.5
const first_distance = 32.0
const hiding_distance = 20.0

// One that's left this far behind hides again in front, so nobody has to turn back for it.
const lost_distance = 36.0

const greeting_ticks = 700

// While it's saying hello, it swims here beside the squid.
pub const greeting_offset = point(0, -4.2)

pub type Phase = hiding | greeting(ticks: Int)
pub type Side = left | ahead | right

pub type Animal {
  pub readonly species: Species,
  pub readonly position: Point,
  pub readonly phase: Phase = :hiding,
}

// The first is dead ahead, so it can be found before anyone has learned to steer.
pub fn Animal.new(species: Species = :jelly) -> Animal {
  Animal { species, position: point(0, -first_distance) }
}

fn hidden(species: Species, body: Swim) -> Animal {
  // They mostly lie toward the surface, so that following them keeps the squid upright.
  veer = if body.direction().x > 0 { -0.6 } else { 0.6 }
  Animal {
    species,
    position: body.position + geometry.turned(body.direction(), veer) * hiding_distance,
  }
}

pub fn Animal.distance(self, body: Swim) -> F64 { (@position - body.position).length() }

// It's ahead if swimming straight on would meet it.
pub fn Animal.side(self, body: Swim) -> Side {
  at = body.to_body(@position)
  if at.y < 0 and at.x.abs() < meeting_distance - 0.5 { return :ahead }
  if at.x < 0 { :left } else { :right }
}

// How brightly it shines, from 0 to 1.
pub fn Animal.presence(self) -> F64 {
  :greeting(ticks) = @phase else return 0
  min(ramp(0, 50, F64(ticks)), ramp(0, 120, F64(greeting_ticks - ticks)))
}

// Returns true at the moment when the squid meets it.
pub fn Animal.tick(edit self, body: Swim) -> Bool {
  match @phase {
    :hiding if @distance(body) < meeting_distance => {
      @phase = :greeting(0)
      return true
    }
    :hiding => if @distance(body) > lost_distance { self = hidden(@species, body) }
    :greeting(ticks) if ticks < greeting_ticks => {
      @phase = :greeting(ticks + 1)
      @position = @position.mix(body.position + greeting_offset, 0.2)
    }
    :greeting(_) => self = hidden(Species.all[(Int(@species) + 1) % Species.all.size], body)
  }

  false
}
