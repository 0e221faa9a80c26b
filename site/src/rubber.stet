// What the squid can be made of.
import json { Json }

// An arm takes its first energy to turn out, in millijoules. Its energy and its memory then grow by
// one for each tick that it's held, and the memory fades as fast once it's let go.
pub table Rubber | title: Str | first_memory: Int | most_memory: Int | first_energy: Int
    | most_energy: Int | extra_stiffness: Int {
  classic | "Classic" | 180 | 480 | 200 | 500 | 0
  quick   | "Quick"   | 100 | 200 | 100 | 200 | 0
  tough   | "Tough"   | 240 | 640 | 400 | 800 | 35
}

pub Rubber is Json

// The one that's chosen after this one.
pub table Rubber.next(self, has_tough: Bool) -> Rubber {
  :classic | _    => :quick
  :quick   | true => :tough
  _        | _    => :classic
}
