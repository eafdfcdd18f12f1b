// Keeps the second half of a double tap or click on a button from acting on anything else. Stet
// drops such a click by itself, but a slider, a field or a menu acts before there's a click.
import browser

const double_press_time = 500ms

// How many pixels a second press may land from the first.
const most_drift = 30.0

data ButtonPress { button: Element, x: F64, y: F64 }

// The latest press on a button, for as long as another could be its second half.
var first_half: ButtonPress? = none

// If the latest press was such a second half, this is the button that it may still press.
var repeated: Element? = none
var is_by_mouse = false

// Whether this event comes from a second half that has landed on something else.
pub fn is_stray(event: Event) -> Bool {
  @repeated is some(button) and not button.contains(event.target_element)
}

// These listeners capture, so they hear a press before any control does, even in a dialog.
pub fn drop_stray_presses() {
  window.on_pointerdown(event => note_press(event), capture: true)
  window.on_mousedown(event => hear_mouse_down(event), capture: true)
  window.on_click(event => hear_click(event), capture: true)
}

fn note_press(event: browser.PointerEvent) {
  @is_by_mouse = event.pointer_type == "mouse"
  @repeated = none
  first = @first_half else return
  drift = (event.client_x - first.x).hypot(event.client_y - first.y)
  if drift <= most_drift { @repeated = first.button }
}

fn hear_mouse_down(event: MouseEvent) {
  // The system counts a mouse's clicks in a row, at the speed that its owner has chosen.
  if @is_by_mouse and event.detail < 2 { @repeated = none }
  if is_stray(event) { event.prevent_default() }
}

fn hear_click(event: MouseEvent) {
  is_by_key = event.detail == 0
  if is_by_key { return }
  if is_stray(event) {
    event.prevent_default()
    event.stop_propagation()
  } else if event.target_element?.closest("button") is some(button) {
    remember(ButtonPress { button, x: event.client_x, y: event.client_y })
  }
}

action remember(press: ButtonPress) {
  restart if running

  @first_half = press
  await sleep(double_press_time)
  @first_half = none
}
