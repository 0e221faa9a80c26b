// What the keys do.
part of input

import widgets/shortcuts
import ./choice
import ./cloak { ArmIndex }

// A key is heard by the button that has the focus, if there is one, and then by what's around it.
pub type Listener = dial_button(Target) | any_button | page

// This is all that Space does as it goes down. It holds a dial button that has the focus, is left
// to click any other, and with no button in the way it pushes the head. Once it has a grip it keeps
// that one, so a later listener changes nothing.
pub fn hear_space(event: KeyEvent, listener: Listener) {
  if event.code != "Space" { return }
  match listener {
    :dial_button(target) => hold(event, target)
    :any_button => if not is_holding(event) { event.stop_propagation() }
    :page => hold(event, :head)
  }
}

pub fn key_down(event: KeyEvent) {
  @hand.is_shift_down = event.shift

  // A Mac reports no key's release while Command is down.
  if event.meta { @hand.release_keys() }
  hear_space(event, :page)
  if arm_of_key(event.code) is some(index) { hold(event, :arm(index)) }
  if event.repeat { return }
  if shortcuts.keys_of(event) is some("r" | "shift+r") { choice.choose_next() }
  if shortcuts.keys_of(event) is some("p" | "shift+p") { play.pop_now() }
}

pub fn key_up(event: KeyEvent) {
  @hand.is_shift_down = event.shift

  // The end of a hold mustn't click the button that has the focus.
  if is_holding(event) { event.prevent_default() }
  @hand.release(:key(event.code), finishes_press: true)
}

// This goes by a key's place and not its letter, so that Shift can't change it while it's down.
fn arm_of_key(code: Str) -> ArmIndex? {
  digit = try (code.strip_prefix("Digit") else code.strip_prefix("Numpad"))
  ArmIndex.of((try digit.to_int()) - 1)
}

fn is_holding(event: KeyEvent) -> Bool { @hand.is_down(:key(event.code)) }

// A key keeps the grip that it began with, even if it repeats after the focus has moved.
fn hold(event: KeyEvent, target: Target) {
  if event.ctrl or event.meta or event.alt { return }
  event.prevent_default()
  if not is_holding(event) { @hand.grab(:key(event.code), target) }
}
