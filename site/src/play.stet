// The page's state, and the ways in which time, fingers and keys change it.
import widgets/shortcuts
import widgets/toasts
import ./arm { hardest_push }
import ./camera { Camera, Lens }
import ./cloak { ArmIndex }
import ./geometry { Point, point }
import ./hand { Hand, Target }
import ./pace { Pace }
import ./saving
import ./sea { Sea }
import ./shape { Shape }
import ./sound
import ./speaker { Speaker }
import ./stranger { Stranger }
import ./toy { Toy }
import ./world { World }

// A drag of about 150 pixels turns a gentle press into the hardest push.
const force_per_pixel = 3.8

// A finger that means to stay still wanders by about this many pixels.
const drag_slack = 10.0

pub var scene = World {
  squid: Toy(rubber: saving.book.choice),
  water: Sea(Random.below(1_000_000)),
  other: Stranger(species: saving.book.first_to_find()),
  camera: Camera(is_calm: is_calm()),
}

var fingers = Hand()
var frames = Pace()

pub live rubber_in_use = @scene.squid.cloak.rubber

// This tab's latest choice. If it isn't in use, it's waiting for the squid to come to rest.
pub var chosen_rubber = saving.book.choice

// The best that this tab has just set, in tenths of a meter. Another tab may beat it at any time.
var own_best: Int? = none
pub live is_new_best = @own_best == some(saving.book.best(@rubber_in_use))

// Whether a pointer had a part in the latest tick's pushes.
pub var can_drag = false

// Where the pointer is, measured from the squid so that it stays true as the squid swims.
var pointer_offset: Point? = none

fn is_calm() -> Bool { Window.matches_media("(prefers-reduced-motion: reduce)") }

pub fn lens(size: Point) -> Lens { @scene.camera.lens(size) }

pub fn advance_to(milliseconds: F64) {
  for _ in 0..@frames.frame((milliseconds * 1000).round().to_int_clamped()) { tick() }
}

fn tick() {
  (place, meetings) = (@scene.squid.swim.position, @scene.meetings)
  was_gliding = @scene.squid.swim.energy > 0
  flashes = @scene.tick(@fingers.tick(), @pointer_offset.map(offset => place + offset), is_calm())
  @can_drag = @fingers.has_pointer()
  for flash in flashes { sound.flash(flash, @rubber_in_use) }
  if @scene.meetings > meetings { meet() }
  if flashes.any(flash => flash.is_snap) { @own_best = none }
  if was_gliding and @scene.squid.swim.energy == 0 {
    @own_best = if saving.record(@scene.squid.pop) { @scene.squid.pop.tenths() } else { none }
  }

  take_up_choice()
}

fn meet() {
  sound.chime()
  if saving.meet(@scene.other.species) {
    toasts.show("All five met! You've earned Tough rubber.", duration: 8s)
  }
}

pub fn choose_rubber() {
  @chosen_rubber = saving.choose_after(@chosen_rubber)
  take_up_choice()
}

pub fn pop_now() { @scene.squid.hurry() }

fn take_up_choice() {
  // A grip that began since the last tick counts as a push, though the squid hasn't felt it yet.
  if @chosen_rubber == @rubber_in_use or @fingers.has_grip() { return }
  @scene.squid.change_rubber(@chosen_rubber)
  if @rubber_in_use == @chosen_rubber { @own_best = none }
}

fn place_of(event: PointerEvent) -> Point {
  lens(point(event.width, event.height)).to_sea(point(event.x, event.y))
}

pub fn target_under(event: PointerEvent) -> Target? {
  Shape(@scene.squid.pose).target_at(@scene.squid.swim.to_body(place_of(event)))
}

// A pointer catches the squid's eye, and lights the specks that it brushes.
pub fn hover(event: PointerEvent) {
  place = place_of(event)
  @pointer_offset = place - @scene.squid.swim.position
  @scene.water.stir(place, 0.7, 0.5)
}

pub fn leave() { @pointer_offset = none }

pub fn press(event: PointerEvent, target: Target) {
  if event.button != 0 { return }
  @fingers.grab(:pointer(event.id), target, start: point(event.client_x, event.client_y))
}

pub fn drag(event: PointerEvent) {
  start = @fingers.start_of(:pointer(event.id)) else return
  pixels = (point(event.client_x, event.client_y) - start).length() - drag_slack
  @fingers.drag(:pointer(event.id), (pixels * force_per_pixel).to_int_clamped(0, hardest_push))
}

pub fn lift(event: PointerEvent, finishes_press: Bool = false) {
  @fingers.release(:pointer(event.id), finishes_press: finishes_press)
}

pub fn cancel(event: PointerEvent) { @fingers.cancel(:pointer(event.id)) }

pub fn tap(target: Target) {
  // A click can come with no key or pointer that the page hears.
  Speaker.wake()
  @fingers.grab(:click, target)
  @fingers.release(:click, finishes_press: true)
}

// This goes by a key's place and not its letter, so that Shift can't change it while it's down.
fn target_of_key(code: Str) -> Target? {
  if code == "Space" { return :head }
  digit = try (code.strip_prefix("Digit") else code.strip_prefix("Numpad"))
  :arm(try ArmIndex.of((try digit.to_int()) - 1))
}

pub fn is_holding(event: KeyEvent) -> Bool { @fingers.is_down(:key(event.code)) }

// A key keeps the grip that it began with, even if it repeats after the focus has moved.
pub fn hold_with_key(event: KeyEvent, target: Target) {
  if event.ctrl or event.meta or event.alt { return }
  event.prevent_default()
  if not is_holding(event) { @fingers.grab(:key(event.code), target) }
}

pub fn key_down(event: KeyEvent) {
  @fingers.is_shift_down = event.shift

  // A Mac reports no key's release while Command is down.
  if event.meta { @fingers.release_keys() }
  if target_of_key(event.code) is some(target) { hold_with_key(event, target) }
  if event.repeat { return }
  if shortcuts.keys_of(event) is some("r" | "shift+r") { choose_rubber() }
  if shortcuts.keys_of(event) is some("p" | "shift+p") { pop_now() }
}

pub fn key_up(event: KeyEvent) {
  @fingers.is_shift_down = event.shift

  // The end of a hold mustn't click the button that has the focus.
  if is_holding(event) { event.prevent_default() }
  @fingers.release(:key(event.code), finishes_press: true)
}

pub fn let_go() { @fingers = Hand() }

// A release that's made away from the page is never reported. Back and Forward keep the page as it
// was, and like a phone that's locked, they may leave it with no blur.
task let_go_on_leaving {
  loop {
    await Window.wait_for(["blur", "pagehide", "visibilitychange"])
    let_go()
  }
}

// A hidden tab gets no frames, and the gap that it leaves mustn't count as a stall.
task skip_hidden_time {
  loop {
    await Window.wait_for(["visibilitychange"])
    @frames = Pace()
  }
}
