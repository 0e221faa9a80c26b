// The page's state, and the ways in which time changes it.
import widgets/toasts
import ./camera { Camera, Lens }
import ./geometry { Point }
import ./hand { Target }
import ./input
import ./pace { Pace }
import ./saving
import ./sea { Sea }
import ./shape { Shape }
import ./sound
import ./stranger { Stranger }
import ./toy { Toy }
import ./world { World }

pub var scene = World {
  squid: Toy(rubber: saving.book.choice),
  water: Sea(Random.below(1_000_000)),
  other: Stranger(species: saving.book.first_to_find()),
  camera: Camera(is_calm: is_calm()),
}

var frames = Pace()

pub live rubber_in_use = @scene.squid.cloak.rubber

// This tab's latest choice. If it isn't in use, it's waiting for the squid to come to rest.
pub var chosen_rubber = saving.book.choice

// The best that this tab has just set, in tenths of a meter. Another tab may beat it at any time.
var own_best: Int? = none
pub live is_new_best = @own_best == some(saving.book.best(@rubber_in_use))

fn is_calm() -> Bool { Window.matches_media("(prefers-reduced-motion: reduce)") }

pub fn lens(size: Point) -> Lens { @scene.camera.lens(size) }

// What a finger at this place in the sea would push.
pub fn target_at(place: Point) -> Target? {
  Shape(@scene.squid.pose).target_at(@scene.squid.swim.to_body(place))
}

pub fn stir(place: Point) { @scene.water.stir(place, 0.7, 0.5) }

pub fn advance_to(milliseconds: F64) {
  for _ in 0..@frames.frame((milliseconds * 1000).round().to_int_clamped()) { tick() }
}

fn tick() {
  (place, meetings) = (@scene.squid.swim.position, @scene.meetings)
  was_gliding = @scene.squid.swim.energy > 0
  flashes = @scene.tick(input.tick(), input.hover_offset.map(offset => place + offset), is_calm())
  for flash in flashes { sound.flash(flash, @rubber_in_use) }
  if @scene.meetings > meetings { meet() }
  if flashes.any(flash => flash.is_snap) { @own_best = none }
  if was_gliding and @scene.squid.swim.energy == 0 {
    @own_best = if saving.record(@scene.squid.pop) { @scene.squid.pop.tenths() } else { none }
  }

  take_up_choice()
}

fn meet() {
  sound.chime()
  if saving.meet(@scene.other.species) {
    toasts.show("All five met! You've earned Tough rubber.", duration: 8s)
  }
}

pub fn choose_rubber() {
  @chosen_rubber = saving.choose_after(@chosen_rubber)
  take_up_choice()
}

pub fn pop_now() { @scene.squid.hurry() }

fn take_up_choice() {
  // A grip that began since the last tick counts as a push, though the squid hasn't felt it yet.
  if @chosen_rubber == @rubber_in_use or input.has_grip() { return }
  @scene.squid.change_rubber(@chosen_rubber)
  if @rubber_in_use == @chosen_rubber { @own_best = none }
}

// A hidden tab gets no frames, and the gap that it leaves mustn't count as a stall.
task skip_hidden_time {
  loop {
    await Window.wait_for(["visibilitychange"])
    @frames = Pace()
  }
}
