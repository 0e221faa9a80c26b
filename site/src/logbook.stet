// What a player has done, over all their visits.
import json { Json }
import ./animal { Species }
import ./rubber { Rubber }

type Tenths = Int where it > 0

pub type Logbook {
  // The longest glide in each rubber, in tenths of a meter.
  bests: Map<Rubber, Tenths> = Map(),
  met: Set<Species> = Set(),
  // The latest choice in any tab, which the next visit starts with.
  pub readonly choice: Rubber = :classic,
}
  // Tough has to be earned. A saved logbook that breaks this can't be read.
  where choice != :tough or Species.all.all(species => met.has(species))
  // Nothing lowers a best or forgets an animal.
  claim every method { @covers(old self) }

pub Logbook is Json { is_saved = true }

pub fn Logbook.new() -> Logbook { Logbook {} }

// This is 0 until there has been a glide.
pub fn Logbook.best(self, rubber: Rubber) -> Int { @bests.get(rubber) else 0 }

pub fn Logbook.has_met(self, species: Species) -> Bool { @met.has(species) }

pub fn Logbook.met_count(self) -> Int { Species.all.count(species => @has_met(species)) }

pub fn Logbook.has_met_all(self) -> Bool {
  claim result == every species: Species { @met.has(species) }

  @met_count() == Species.all.size
}

// The animal that a visit starts with.
pub fn Logbook.first_to_find(self) -> Species {
  Species.all.first_where(species => not @has_met(species)) else :jelly
}

// Whether this has every record that the other has.
pub fn Logbook.covers(self, other: Logbook) -> Bool {
  claim result
    == ((every rubber: Rubber { @best(rubber) >= other.best(rubber) })
      and every species: Species { @met.has(species) or not other.met.has(species) })

  Rubber.all.all(rubber => @best(rubber) >= other.best(rubber))
    and Species.all.all(species => @has_met(species) or not other.has_met(species))
}

// Returns whether the glide is a new best.
pub fn Logbook.record(edit self, rubber: Rubber, tenths: Int) -> Bool {
  claim result == (tenths > old @best(rubber))
  claim every one: Rubber {
    @best(one) == if one == rubber and result { tenths } else { old @best(one) }
  }

  claim @met == old @met and @choice == old @choice

  if tenths <= @best(rubber) { return false }
  @bests[rubber] = tenths
  true
}

// Returns whether this is the meeting that earns Tough.
pub fn Logbook.meet(edit self, species: Species) -> Bool {
  claim result == (@has_met_all() and not old @has_met_all())
  claim every one: Species { @has_met(one) == (one == species or old @has_met(one)) }
  claim @bests == old @bests and @choice == old @choice

  is_new = @met.add(species)
  is_new and @has_met_all()
}

// Returns the rubber that comes after `last`.
pub fn Logbook.choose_after(edit self, last: Rubber) -> Rubber {
  claim @choice == result and @bests == old @bests and @met == old @met
  claim result == match last {
    :classic => Rubber.quick
    :quick => if @has_met_all() { Rubber.tough } else { Rubber.classic }
    :tough => Rubber.classic
  }

  @choice = last.next(@has_met_all())
  @choice
}

// Takes in the other's records, but not its choice.
pub fn Logbook.merge(edit self, other: Logbook) {
  claim every one: Rubber { @best(one) == max(old @best(one), other.best(one)) }
  claim every one: Species { @has_met(one) == (other.has_met(one) or old @has_met(one)) }
  claim @choice == old @choice

  for rubber in Rubber.all { _ = @record(rubber, other.best(rubber)) }
  for species in Species.all {
    if other.has_met(species) { _ = @met.add(species) }
  }
}
