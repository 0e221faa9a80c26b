// Keeps the player's hand on the squid. Its two parts turn the page's events into grips.
import ./cloak { Pushes }
import ./hand { Hand, Target }
import ./speaker { Speaker }

part keys, pointers

var hand = Hand()

// Whether a pointer had a part in the latest tick's pushes.
pub var can_drag = false

pub fn has_grip() -> Bool { @hand.has_grip() }

// Moves on by one tick, and gives the pushes during it.
pub fn tick() -> Pushes {
  pushes = @hand.tick()
  @can_drag = @hand.has_pointer()
  pushes
}

pub fn tap(target: Target) {
  // A click can come with no key or pointer that the page hears.
  Speaker.wake()
  @hand.grab(:click, target)
  @hand.release(:click, finishes_press: true)
}

pub fn let_go() { @hand = Hand() }

// A release that's made away from the page is never reported. Back and Forward keep the page as it
// was, and like a phone that's locked, they may leave it with no blur.
task let_go_on_leaving_page {
  loop {
    await Window.wait_for(["blur", "pagehide", "visibilitychange"])
    let_go()
  }
}
