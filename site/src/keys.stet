// What the keys do.
part of input

import widgets/shortcuts
import ./cloak { ArmIndex }

// This goes by a key's place and not its letter, so that Shift can't change it while it's down.
fn target_of_key(code: Str) -> Target? {
  if code == "Space" { return :head }
  digit = try (code.strip_prefix("Digit") else code.strip_prefix("Numpad"))
  :arm(try ArmIndex.of((try digit.to_int()) - 1))
}

pub fn is_holding(event: KeyEvent) -> Bool { @hand.is_down(:key(event.code)) }

// A key keeps the grip that it began with, even if it repeats after the focus has moved.
pub fn hold_with_key(event: KeyEvent, target: Target) {
  if event.ctrl or event.meta or event.alt { return }
  event.prevent_default()
  if not is_holding(event) { @hand.grab(:key(event.code), target) }
}

pub fn key_down(event: KeyEvent) {
  @hand.is_shift_down = event.shift

  // A Mac reports no key's release while Command is down.
  if event.meta { @hand.release_keys() }
  if target_of_key(event.code) is some(target) { hold_with_key(event, target) }
  if event.repeat { return }
  if shortcuts.keys_of(event) is some("r" | "shift+r") { play.choose_rubber() }
  if shortcuts.keys_of(event) is some("p" | "shift+p") { play.pop_now() }
}

pub fn key_up(event: KeyEvent) {
  @hand.is_shift_down = event.shift

  // The end of a hold mustn't click the button that has the focus.
  if is_holding(event) { event.prevent_default() }
  @hand.release(:key(event.code), finishes_press: true)
}
