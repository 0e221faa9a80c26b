// The canvas, which fills the window.
import browser
import ./clock
import ./geometry { point }
import ./input
import ./paint/scene
import ./paint/water { Lamps }
import ./play

// A larger canvas than this costs frames, and is hardly any sharper.
const most_pixels = 4_000_000.0

fn animate(canvas: HTMLCanvasElement) {
  pen = canvas.get_context("2d", alpha: false) else return
  lamps = Lamps()
  loop {
    clock.advance_to(await Window.next_frame())
    draw(canvas, pen, lamps)
  }
}

fn draw(canvas: HTMLCanvasElement, pen: CanvasRenderingContext2D, lamps: Lamps) {
  size = point(F64(max(canvas.client_width, 1)), F64(max(canvas.client_height, 1)))
  ratio = min(window.device_pixel_ratio, (most_pixels / (size.x * size.y)).sqrt())
  (width, height) = ((size.x * ratio).to_int_clamped(), (size.y * ratio).to_int_clamped())
  if canvas.width != width or canvas.height != height {
    canvas.width = width
    canvas.height = height
  }

  pen.set_transform(ratio, 0, 0, ratio, 0, 0)
  scene.paint(pen, play.lens(size), lamps, play.scene)
}

pub view Stage() {
  var is_over_squid = false

  <canvas
    role="img"
    aria-label="A vampire squid, with {play.scene.squid.cloak.flipped_count()} of its 8 arms inside out"
    class.over-squid={@is_over_squid}
    on.mount={await animate(element)}
    on.pointerdown={if input.target_under(event) is some(target) { input.press(event, target) }}
    on.pointermove={
      @is_over_squid = input.target_under(event) is not none
      input.drag(event)
      input.hover(event)
    }
    on.pointerleave={input.end_hover()}
    on.pointerup={input.lift(event)}
    on.pointercancel={input.cancel(event)}
    on.contextmenu={event.prevent_default()}
  ></canvas>
}
