// What a mouse, a pen or a finger does.
part of input

import ./arm { hardest_push }
import ./geometry { Point, point }
import ./play

// A drag of about 150 pixels turns a gentle press into the hardest push.
const force_per_pixel = 3.8

// A finger that means to stay still wanders by about this many pixels.
const drag_slack = 10.0

// Where a pointer is over the canvas, measured from the squid so that it stays true in a glide.
pub var hover_offset: Point? = none

// The event has to be the canvas's.
fn place_in_sea(event: PointerEvent) -> Point {
  play.lens(point(event.width, event.height)).to_sea(point(event.x, event.y))
}

fn place_in_window(event: PointerEvent) -> Point { point(event.client_x, event.client_y) }

pub fn target_under(event: PointerEvent) -> Target? { play.target_at(place_in_sea(event)) }

// A pointer catches the squid's eye, and lights the specks that it brushes.
pub fn hover(event: PointerEvent) {
  place = place_in_sea(event)
  @hover_offset = place - play.scene.squid.swim.position
  play.stir(place)
}

pub fn end_hover() { @hover_offset = none }

pub fn press(event: PointerEvent, target: Target) {
  if event.button != 0 { return }
  @hand.grab(:pointer(event.id), target, start: place_in_window(event))
}

pub fn drag(event: PointerEvent) {
  start = @hand.start_of(:pointer(event.id)) else return
  pixels = (place_in_window(event) - start).length() - drag_slack
  @hand.drag(:pointer(event.id), (pixels * force_per_pixel).to_int_clamped(0, hardest_push))
}

pub fn lift(event: PointerEvent, finishes_press: Bool = false) {
  @hand.release(:pointer(event.id), finishes_press: finishes_press)
}

pub fn cancel(event: PointerEvent) { @hand.cancel(:pointer(event.id)) }
