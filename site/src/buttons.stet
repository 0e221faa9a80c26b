// Buttons that share the keyboard and the fingers with the squid.
import ./hand { Target }
import ./input

// Every button outside a dialog goes in here, so that Space can click the one that has the focus.
// A mouse mustn't leave the focus on one, or Space would stop pushing the head.
pub view Buttons(children: view()) {
  <div on.keydown={input.hear_space(event, :any_button)} on.mousedown={event.prevent_default()}>
    children()
  </div>
}

// A pointer or Space can hold this down. Any other click, as from Enter or a screen reader, is a
// tap.
pub view PushButton(target: Target, children: view(), ...button) {
  <Button
    class="plain"
    is_holdable={true}
    on.tap={input.tap(target)}
    on.pointerdown={input.press(event, target)}
    on.pointermove={input.drag(event)}
    on.pointerup={input.lift(event, finishes_press: true)}
    on.pointercancel={input.cancel(event)}
    on.keydown={input.hear_space(event, :dial_button(target))}
    on.contextmenu={event.prevent_default()}
    ...
  >
    children()
  </Button>
}

// A finger makes no click while another is holding the squid, so its lifting has to count as a tap.
// The click that follows that, or follows a pointer's hold, is dropped.
pub view Button(on.tap, children: view(), is_holdable: Bool = false, ...button) {
  var drops_click = false

  <button
    type="button"
    on.pointerdown={if is_holdable { @drops_click = true }}
    on.pointerup={
      if is_holdable { return }
      is_on_button = 0 <= event.x <= event.width and 0 <= event.y <= event.height
      @drops_click = event.touch and is_on_button
      if @drops_click { on.tap() }
    }
    on.click={
      has_no_pointer = event.click_count == 0
      if has_no_pointer or not @drops_click { on.tap() }
      @drops_click = false
    }
    ...
  >
    children()
  </button>
}
